// Keeps texts in the browser, each under its own key. One that the browser won't store lasts in
// this tab.
//
// This is all that the page stores. The first four go through this file, and the bookmark alone is
// in session storage.
//
//   Key              Kept by       What it holds
//   mine/cave/ID     kept_caves    An own cave's name and layout, and any dive that came with it
//   mine/plan/ID     kept_caves    The plan that was left in that cave
//   mine/record/ID   kept_caves    Its record, which is the player's best dive there
//   plan/NAME        kept_levels   The plan that was left in one of the eight
//   logbook          kept_levels   The player's fewest ties in each of the eight
//   sound            sound         Whether the sound is on
//   bookmark         kept_caves    Which own cave this tab is in, and whether it's being edited

// A text that the browser wouldn't store. It stands in for the text that was there at the time,
// until another tab stores a later one.
data Unstored { text: Text?, in_place_of: Text? }

var unstored = Map<Text, Unstored>()

// Removes the key if `text` is none.
pub fn set(key: Str, text: Text?) {
  if Storage.set(:local, key, text) { _ = @unstored.swap_remove(key) } else { hold(key, text) }
}

// Keeps a text in this tab alone, until `store_held` stores it.
pub fn hold(key: Str, text: Text?) {
  @unstored[key] = Unstored { text, in_place_of: Storage.get(:local, key) }
}

pub fn get(key: Str) -> Text? {
  text = Storage.get(:local, key)
  if @unstored.get(key) is some(held) and held.in_place_of == text { held.text } else { text }
}

pub fn store_held(key: Str) {
  if @unstored.has(key) { set(key, get(key)) }
}

pub fn is_unstored(key: Str) -> Bool { @unstored.has(key) }

pub fn keys() -> Set<Text> { Set.of(Storage.keys(:local) + @unstored.keys()) }
