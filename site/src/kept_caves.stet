// Keeps the player's own caves in the browser. An entry's cave, plan and record each have a key, so
// that rigging in one tab can't undo an edit in another, and a damaged plan doesn't cost the cave.
// Whatever returns an entry has first caught it up with any better record that another tab stored.
import codec
import json { Json }
import sha256
import ./dive { Dive }
import ./kept
import ./layout { Layout, Name }
import ./own_cave { OwnCave }
import ./own_plan { OwnPlan, empty_rig, plan_of, rig_from }
import ./plan { Plan }
import ./rig { Rig }

pub data Entry { id: Text, own: OwnCave }

// What the list shows of an entry. `best` is the player's own fewest ties.
pub data Row { key id: Text, name: Text, is_received: Bool, par: Int?, best: Int?, added: Moment }

data StoredCave { added: Moment, name: Name, layout: Layout, sent: Plan? = none }
StoredCave is Json { is_saved = true }

// The seal binds a dive to the very layout that it got out of, so the list needn't dive it again.
data StoredRecord { plan: Plan, seal: Text }
StoredRecord is Json { is_saved = true }

// Which entry this tab is in.
pub data Bookmark { id: Text, is_editing: Bool }
pub Bookmark is Json { is_saved = true }

pub const prefix = "mine/"

type Part = cave | plan | record

fn key_of(id: Str, part: Part) -> Text { "{prefix}{part.name}/{id}" }

// The newest comes first.
pub fn rows() -> List<Row> {
  var found = List<Row>()
  for key in kept.keys() {
    id = key.strip_prefix(key_of("", :cave)) else continue
    stored = stored_cave(id) else continue
    best: Int? = stored_record(id, stored.layout)?.ties.size
    par = if stored.sent is some(sent) { some(Int(sent.ties.size)) } else { best }
    is_received = stored.sent is not none
    found.push(Row { id, name: stored.name, is_received, par, best, added: stored.added })
  }

  found.sorted_by(row => (-row.added.ms(), row.id[..]))
}

pub fn open(id: Str) -> Entry? {
  stored = try stored_cave(id)
  own = if stored.sent is some(plan) {
    try OwnCave.received(stored.name, stored.layout, plan)
  } else {
    OwnCave(stored.name, stored.layout)
  }

  with_stored_record(Entry { id, own })
}

pub fn open_plan(entry: Entry) -> Rig {
  plan = json.try_decode<OwnPlan>(kept.get(key_of(entry.id, :plan)) else "")
  rig_from(entry.own, plan else return empty_rig(entry.own))
}

// Takes up the stored record, if it's better than this tab's and does get out.
pub fn with_stored_record(take entry: Entry) -> Entry {
  plan = stored_record(entry.id, entry.own.layout) else return entry
  if entry.own.best is some(best) and best.laying.tie_points.size <= plan.ties.size { return entry }
  var updated = entry
  if updated.own.win_by(plan) is some(dive) { updated.own.record(dive) }
  updated
}

pub fn is_unstored(entry: Entry) -> Bool {
  Part.all.any(it => kept.is_unstored(key_of(entry.id, it)))
}

// An entry that's there already keeps its plan, its record and its place in the list.
pub fn add(take entry: Entry) -> Entry {
  change_cave(entry, stored => stored = StoredCave {
    ..stored_form(entry.own),
    added: stored.added,
  })

  with_stored_record(entry)
}

pub fn keep_name(entry: Entry) { change_cave(entry, stored => stored.name = entry.own.name) }

// A cave that another tab has deleted stays deleted.
pub fn keep_plan(entry: Entry, rig: Rig) {
  if stored_cave(entry.id) is none { return }
  keep_part(entry.id, :plan, json.encode(plan_of(entry.own, rig)))
}

// Stores the layout, record and plan that an edit or its Undo has left.
pub fn keep_edit(take edited: Entry, rig: Rig) -> Entry {
  is_new = stored_cave(edited.id)?.layout != edited.own.layout
  change_cave(edited, stored => stored.layout = edited.own.layout)
  var entry = edited
  if is_new {
    // The old layout's record goes with it, so that no later edit can come upon it.
    keep_part(entry.id, :record, none)
  } else {
    // Another tab has stored this very layout, and may have got out of it with fewer ties.
    entry = with_stored_record(entry)
  }

  keep_record(entry)
  keep_plan(entry, rig)
  entry
}

pub fn keep_win(take entry: Entry, dive: Dive) -> Entry {
  var won = with_stored_record(entry)
  won.own.record(dive)
  keep_record(won)
  won
}

pub fn delete(id: Str) {
  for part in Part.all { kept.set(key_of(id, part), none) }
}

pub fn bookmark() -> Bookmark? {
  json.try_decode<Bookmark>(try Storage.get(:session, "bookmark"))
}

// If this can't be stored, a reload goes to one of the eight, and not to some earlier entry.
pub fn set_bookmark(entry: Entry?, is_editing: Bool) {
  _ = Storage.set(:session, "bookmark", none)
  place = Bookmark { id: entry?.id else return, is_editing }
  _ = Storage.set(:session, "bookmark", json.encode(place))
}

fn change_cave(entry: Entry, change: fn(edit StoredCave)) {
  var stored = stored_cave(entry.id) else stored_form(entry.own)
  change(edit stored)
  keep_part(entry.id, :cave, json.encode(stored))
}

// A dive is stored only if the stored cave is still the one that it got out of.
fn keep_record(entry: Entry) {
  (layout, best) = (entry.own.layout, entry.own.best else return)
  if stored_cave(entry.id)?.layout != layout { return }
  plan = Plan.of(best.laying.rig)
  keep_part(entry.id, :record, json.encode(StoredRecord { plan, seal: seal(layout, plan) }))
}

// Any change tries to store all that's held of the entry, since the browser may have room again.
fn keep_part(id: Str, part: Part, text: Text?) {
  kept.hold(key_of(id, part), text)
  kept.store_held(key_of(id, :cave))
  kept.store_held(key_of(id, :plan))

  // If the browser is left with an older cave, that cave mustn't lose its own record.
  if not kept.is_unstored(key_of(id, :cave)) { kept.store_held(key_of(id, :record)) }
}

fn stored_form(own: OwnCave) -> StoredCave {
  sent = own.sent.map(dive => Plan.of(dive.laying.rig))
  StoredCave { added: Clock.now(), name: own.name, layout: own.layout, sent }
}

fn stored_cave(id: Str) -> StoredCave? {
  json.try_decode<StoredCave>(try kept.get(key_of(id, :cave)))
}

fn stored_record(id: Str, layout: Layout) -> Plan? {
  record = try json.try_decode<StoredRecord>(try kept.get(key_of(id, :record)))
  if record.seal == seal(layout, record.plan) { record.plan } else { none }
}

fn seal(layout: Layout, plan: Plan) -> Text {
  codec.hex(sha256.sha256(json.encode(layout) + json.encode(plan)))
}
