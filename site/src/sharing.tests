import test_tabs { css }
import ./link { bad_links, link_over_the_bend }
import ./page_helpers {
  across_the_blank, all_stored, dive_after, draw, finished, ground_at, is_done, listed, not_begun,
  open_elsewhere, open_game, open_row, over_the_bend, par, press, share, shows_route_at, start,
  status, tally, try_a_copy, use_brush, visit, won_copy_of_first_bend,
}

with test_tabs

const refused = "That link isn't a cave that can be dived."

test "a link opens the cave with its par and no route, as one entry that can't be edited" {
  set_time_limit(120s)
  maker = open_game()
  try_a_copy(maker)
  draw(maker, over_the_bend)
  dive_after(maker, [1, 3])
  at_par_2 = share(maker)
  maker.click("Rig it again")
  dive_after(maker, [1])
  at_par_1 = share(maker)
  expect maker.is_visible("Edit")

  tab = open_elsewhere(at_par_1)
  expect tab.texts(css("h2")) == ["First Bend"] and ground_at(tab, 142, 105) == :slot
  expect (status(tab), tally(tab), par(tab)) == (not_begun, "2 ties left, 0 placed", "Par 1")
  expect not shows_route_at(tab, 119, 59) and not is_done(tab) and not tab.is_visible("Edit")
  expect share(tab) == at_par_1 and tab.address() == "/"
  draw(tab, over_the_bend)
  dive_after(tab, [1, 3])
  expect tab.is_visible("You used 2 ties. It can be done with 1.")

  visit(tab, at_par_1)
  expect listed(tab) == ["First Bend From a link · Par 1 Done"]
  expect status(tab) == finished and tally(tab) == "0 ties left, 2 placed"

  visit(tab, at_par_2)
  draw(tab, over_the_bend)
  dive_after(tab, [3])
  expect tab.is_visible("You used 1 tie, which beats par!") and par(tab) == "Par 2"
  tab.reload()
  expect par(tab) == "Par 2" and is_done(tab)
  expect listed(tab)
    == ["First Bend From a link · Par 2 Done", "First Bend From a link · Par 1 Done"]

  try_a_copy(tab)
  expect (status(tab), par(tab)) == (not_begun, "No par yet") and tab.is_visible("Edit")
}

test "a link still opens the cave as it was, after that has been repainted" {
  set_time_limit(120s)
  tab = won_copy_of_first_bend()
  link = share(tab)
  press(tab, ["Edit"])
  use_brush(tab, "Water", 3, [(32, 122), (252, 118)])
  press(tab, ["Try it", "Clear"])
  draw(tab, [(32, 122), (252, 118)])
  dive_after(tab, [])
  expect status(tab) == "You followed 22 m of line out, by touch alone." and par(tab) == "Par 0"

  visit(tab, link)
  expect par(tab) == "Par 1" and ground_at(tab, 142, 120) == :slot
  open_row(tab, 2)
  expect par(tab) == "Par 0" and is_done(tab)
}

test "a bad link is refused, and changes nothing" {
  set_time_limit(120s)
  tab = open_game()
  draw(tab, over_the_bend)
  dive_after(tab, [3])
  stored = all_stored(tab)
  for i, link in bad_links() + ["%E0%A4%A", "#"] {
    visit(tab, "/#{link}")
    expect status(tab) == refused and all_stored(tab) == stored
    press(tab, [if i % 2 == 0 { "The Colonnade" } else { "Two Ways" }])
    expect status(tab) == not_begun
  }

  press(tab, ["First Bend, done at par"])
  expect listed(tab).is_empty() and status(tab) == finished and tally(tab) == "1 tie left, 1 placed"
  expect status(open_elsewhere("/#{bad_links()[0]}")) == refused
}

test "a received cave whose stored dive no longer gets out isn't opened" {
  set_time_limit(120s)
  link = "/#{link_over_the_bend([2])}"
  tab = open_elsewhere(link)
  [key] = tab.stored_keys(:local) else panic("only the cave is stored")
  tab.store(:local, key, tab.stored(:local, key)?.replace(`"ties":[2]`, `"ties":[]`))
  tab.reload()
  open_row(tab, 1)
  expect tab.is_visible("That cave is damaged, and can't be opened.")
    and not tab.is_visible("Share")
  press(tab, ["Close"])
  visit(tab, link)
  expect listed(tab) == ["First Bend From a link · Par 1"]
}

test "with the browser's storage full, a cave can be made, won and shared until a reload" {
  set_time_limit(120s)
  tab = open_game()
  tab.set_storage_full(true)
  start(tab, "Blank cave")
  press(tab, ["Try it"])
  draw(tab, across_the_blank)
  dive_after(tab, [])
  expect tab.is_visible("Not saved. It lasts until you reload.")
  expect par(open_elsewhere(share(tab))) == "Par 0"
  press(tab, ["The Meander"])
  expect listed(tab) == ["New cave Made by you · Par 0 Done"]
  open_row(tab, 1)
  expect status(tab) == finished and is_done(tab)
  tab.reload()
  expect listed(tab).is_empty() and tab.texts(css("h2")) == ["First Bend"]
}
