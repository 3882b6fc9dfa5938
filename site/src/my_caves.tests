import test_tabs { BrowserTab, css, wait }
import ./page_helpers {
  delete_row, dive_after, draw, finished, ground_at, is_done, listed, my_caves_button, not_begun,
  not_won, open_game, open_row, over_the_bend, par, press, status, tally, try_a_copy, won,
  won_copy_of_first_bend,
}

with test_tabs

test "a copy has the same map, and its par is the fewest ties that have got her out" {
  set_time_limit(120s)
  tab = open_game()
  expect listed(tab).is_empty()
  try_a_copy(tab)
  expect ground_at(tab, 142, 40) == :water and ground_at(tab, 142, 105) == :slot
  expect par(tab) == "No par yet" and tally(tab) == "2 ties left, 0 placed"
  draw(tab, over_the_bend)
  dive_after(tab, [])
  expect status(tab).starts_with("You lost the line") and par(tab) == "No par yet"
  expect not is_done(tab) and tab.is_disabled("Share")

  dive_after(tab, [1, 3])
  expect status(tab) == "You followed 30 m of line out, by touch alone." and par(tab) == "Par 2"
  expect tab.is_enabled("Share")
  tab.click("Rig it again")
  dive_after(tab, [1])
  expect status(tab) == "You followed 29 m of line out, by touch alone." and par(tab) == "Par 1"
  tab.click("Rig it again")
  dive_after(tab, [1])
  expect par(tab) == "Par 1" and is_done(tab) and listed(tab) == [won]

  expect tab.count(css(".caves .standing-not_done")) == 8
  tab.click(css(".caves [aria-label='First Bend']"))
  expect status(tab) == not_begun and not is_done(tab)
}

test "a win offers the list, a reload comes back, and a copy starts with no plan or record" {
  set_time_limit(120s)
  tab = won_copy_of_first_bend()
  expect not tab.is_visible("Next cave")
  press(tab, [css(".result button", text: "My caves")])
  expect tab.texts(css(".entries li")) == [won]
  tab.reload()
  expect (status(tab), tally(tab), par(tab)) == (finished, "1 tie left, 1 placed", "Par 1")
  expect is_done(tab)

  try_a_copy(tab)
  expect (status(tab), par(tab)) == (not_begun, "No par yet") and listed(tab) == [not_won, won]
  open_row(tab, 2)
  expect (status(tab), par(tab)) == (finished, "Par 1")
  press(tab, ["The Meander"])
  tab.reload()
  expect tab.is_visible("A slot: the line fits, you don't")
}

test "a cave is deleted only after confirming, and takes all that was stored for it" {
  set_time_limit(120s)
  tab = won_copy_of_first_bend()
  press(tab, [my_caves_button, "Delete First Bend", "Cancel", "Close"])
  expect listed(tab) == [won] and is_done(tab)
  delete_row(tab, 1)
  expect listed(tab).is_empty() and status(tab) == not_begun and not is_done(tab)
  expect tab.stored_keys(:local).is_empty() and tab.stored_keys(:session).is_empty()
}

fn key_of(tab: BrowserTab, part: Str) -> Text {
  tab.stored_keys(:local).first_where(it => it.starts_with("mine/{part}/")) else panic("not stored")
}

test "damage costs an entry only the part that it's in, and costs no other entry anything" {
  set_time_limit(120s)
  tab = won_copy_of_first_bend()
  part = each("plan", "record", "cave")
  key = key_of(tab, part)
  sound = tab.stored(:local, key) else panic("it's stored")
  try_a_copy(tab)
  open_row(tab, 2)

  // The second can still be read, but breaks a rule.
  broken = if part == "cave" {
    sound.replace(`"ties":2`, `"ties":7`)
  } else {
    sound.replace(`"x":320`, `"x":321`)
  }

  for text in [sound.first_bytes(sound.size / 2), broken] {
    tab.store(:local, key, text)
    tab.reload()
    match part {
      "plan" => expect status(tab) == not_begun and is_done(tab) and listed(tab) == [not_won, won]
      "record" => {
        expect status(tab) == finished and par(tab) == "No par yet"
        expect listed(tab) == [not_won, not_won]
      }
      else => expect status(tab) == not_begun and not is_done(tab) and listed(tab) == [not_won]
    }
  }
}

test "a worse win in another tab keeps the record, and rigging there doesn't undo a deletion" {
  set_time_limit(120s)
  tab = open_game()
  try_a_copy(tab)
  draw(tab, over_the_bend)
  other = open_game()
  open_row(other, 1)
  dive_after(tab, [3])
  dive_after(other, [1, 3])
  tab.reload()
  expect par(other) == "Par 1" and par(tab) == "Par 1" and tally(tab) == "0 ties left, 2 placed"

  press(other, ["Rig it again", my_caves_button])
  delete_row(tab, 1)
  expect other.count(css(".entries li")) == 0
  press(other, ["Close"])
  dive_after(other, [1])
  expect tab.stored_keys(:local).is_empty()
}

test "a double click that makes a cave draws nothing in it" {
  set_time_limit(120s)
  tab = open_game()
  press(tab, [my_caves_button])
  tab.double_click("Blank cave")
  wait(600ms)
  expect tab.is_disabled("Undo") and listed(tab) == ["New cave Made by you · No par yet"]
}

test "an entry that couldn't be stored is stored whole by its next change, once there's room" {
  set_time_limit(120s)
  tab = open_game()
  tab.set_storage_full(true)
  try_a_copy(tab)
  draw(tab, over_the_bend)
  dive_after(tab, [3])
  tab.set_storage_full(false)
  press(tab, ["Rig it again", "Knob 1"])
  tab.reload()
  expect listed(tab) == [won]
  open_row(tab, 1)
  expect tally(tab) == "0 ties left, 2 placed"
}
