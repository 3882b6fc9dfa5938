import ./carve { Ground, Paint, Sketch }
import ./layout { blank }
import ./levels { levels }
import ./rule_helpers {
  copy_of, daubed, dived, first_bend, paint, painted, plan_over_the_bend, point, rig_in_copy,
  scraping,
}
import ./steer { strokes_between }
import ./touch_up { edited }

// What a link holds, with none of its limits.
data ForgedPaint { ground: Ground, width: Int, path: List<Point> }

data ForgedLayout {
  base: Sketch,
  paints: List<ForgedPaint> = [],
  entrance: Point,
  chamber: Point,
  knobs: List<Point>,
  ties: Int,
}

data Forged { name: Text, layout: ForgedLayout, east: List<i8>, south: List<i8>, ties: List<Int> }
Forged is Bytes

// A link to a copy of First Bend with this dive, and whatever is then done to it.
fn forged(plan: Plan, change: fn(edit Forged)) -> Text {
  (real, route) = (copy_of(0), plan.route)
  var link = Forged {
    name: "First Bend",
    layout: ForgedLayout {
      base: real.base,
      entrance: real.entrance,
      chamber: real.chamber,
      knobs: real.knobs,
      ties: real.ties,
    },
    east: List.filled_by(route.size - 1, i => i8(route[i + 1].x - route[i].x)),
    south: List.filled_by(route.size - 1, i => i8(route[i + 1].y - route[i].y)),
    ties: plan.ties,
  }

  change(edit link)
  sealed(bytes.encode(link))
}

pub fn link_over_the_bend(knobs: [Int]) -> Text {
  forged(plan_over_the_bend(knobs), _ => {})
}

// These sit by Knob 3, where there's room to tie them.
fn more_knobs(count: Int) -> List<Point> { List.filled_by(count, i => point(1421 + i, 260)) }

// Each is sound but for one thing.
pub fn bad_links() -> List<Text> {
  (good, plan) = (link_over_the_bend([2]), plan_over_the_bend([2]))
  (entrance, chamber) = (plan.route[0], copy_of(0).chamber)
  [
    good.first_bytes(good.size / 2),
    link_over_the_bend([]),
    forged(Plan { route: straight_route(entrance, chamber), ties: [] }, _ => {}),
    forged(Plan { ..plan, route: plan.route[..plan.route.size - 1] }, _ => {}),
    forged(plan, it => it.layout.ties = 0),
    forged(plan, it => it.layout.entrance = point(300, 150)),
    forged(plan, it => it.layout.knobs += more_knobs(12)),
  ]
}

fn straight_route(from: Point, to: Point) -> List<Point> {
  var route: List<Point> = [from]
  route + strokes_between(from, to)
}

test "a link opens the same cave, with that dive's ties as par and no record" {
  var own =
    OwnCave("Émile’s 洞窟", painted(copy_of(0), [paint(:rock, 2, [(1420, 1100), (900, 1200)])]))
  expect write_link(own) is none
  own.record(dived(rig_in_copy(own, [2, 0])))
  link = write_link(own) else panic("it has been won")
  opened = read_link(link) else panic("it was refused")
  expect (opened.name, opened.layout, opened.cave) == (own.name, own.layout, own.cave)
  expect opened.par() == 2 and opened.best is none and write_link(opened) == link
}

// The knobs that make par, by the routes in rule_helpers.tests.
const ties_at_par: List<List<Int>> = [
  [1],
  [2, 5],
  [4],
  [6, 9],
  [0, 2, 6],
  [3, 5, 6],
  [2, 4, 6, 8],
  [1, 9],
]

test "a won copy of any of the eight has a link of at most 2,000 characters" {
  set_time_limit(120s)
  number = each(0..levels.size)
  var own = OwnCave(levels[number].name, copy_of(number))
  own.record(dived(rig_in_copy(own, ties_at_par[number], level: number)))
  link = write_link(own) else panic("it has been won")

  // That leaves room for the site's address, and for a less tidy hand.
  expect link.size <= 1600 and read_link(link)?.par() == levels[number].par
}

test "after any run of random paint, a par that's kept has a link that opens with it" {
  set_time_limit(120s)
  number = each(0..levels.size)
  var own = OwnCave(levels[number].name, copy_of(number)), kept = 0, lost = 0
  own.record(dived(rig_in_copy(own, ties_at_par[number], level: number)))
  for seed in 0..40 {
    after = edited(own, daubed(own.layout, 100 * number + seed, 1)) else continue
    if write_link(after) is some(link) {
      opened = read_link(link) else panic("it was refused")
      expect opened.cave == after.cave and opened.par() == levels[number].par
      (own, kept) = (after, kept + 1)
    } else {
      lost += 1
    }
  }

  expect kept >= 5 and lost >= 5
}

test "a dive that any paint has shifted is the one in the link, which opens with its par" {
  set_time_limit(120s)
  var shifted = 0
  for seed in 0..150 {
    var own = first_bend(), rig = scraping(own, 0, seed)
    for knob in copy rig.tied_knobs { rig.untie(knob) }
    rig.tie(2) catch _ { continue }
    if not rig.is_complete() { continue }
    own.record(dived(rig))
    after = edited(own, daubed(own.layout, seed, 1)) else continue
    route = (after.best else continue).laying.rig.route
    opened = read_link(write_link(after) else panic("it has a par")) else panic("it was refused")
    expect opened.par() == 1 and opened.sent?.laying.rig.route == route
    if route != rig.route { shifted += 1 }
  }

  expect shifted >= 3
}

test "each of the eight keeps its par without its spare knobs and ties" {
  set_time_limit(120s)
  number = each(0..levels.size)
  var own = OwnCave(levels[number].name, copy_of(number))
  own.record(dived(rig_in_copy(own, ties_at_par[number], level: number)))
  knobs = ties_at_par[number].map(knob => own.layout.knobs[knob])
  bare = edited(own, Layout { ..own.layout, knobs, ties: knobs.size }) else panic("it has changed")
  expect read_link(write_link(bare) else panic("it lost its par"))?.par() == levels[number].par
}

test "a link is refused if its cave is unfit or its dive doesn't get out" {
  expect read_link(link_over_the_bend([2]))?.par() == 1
  for link in bad_links() { expect read_link(link) is none }
  for ties in [[2, 2].list(), [2, 5].list(), [2, -1].list(), [0, 2, 4].list()] {
    expect read_link(link_over_the_bend(ties)) is none
  }

  // This dive does get out, of a cave that has a knob in its slot.
  plan = plan_over_the_bend([2])
  expect read_link(forged(plan, it => it.layout.knobs.push(point(1400, 1320)))) is none
  expect read_link(forged(plan, it => it.east.push(0))) is none
  expect read_link(forged(plan, it => it.east.fill(127))) is none
}

fn dabs(count: Int, width: Int = 1) -> ForgedPaint {
  ForgedPaint { ground: :rock, width, path: List.filled(count, point(100, 100)) }
}

test "a link opens at each limit, and not beyond it" {
  set_time_limit(120s)
  (plan, over) = (plan_over_the_bend([2]), each(0, 1))
  links = [
    forged(plan, it => it.layout.knobs += more_knobs(11 + over)),
    forged(plan, it => it.layout.knobs.push(point(1420, 261 - over))),
    forged(plan, it => it.layout.ties = 6 + over),
    forged(plan, it => it.name = "é".repeat(30 + over)),
    forged(plan, it => it.name = "a".repeat(1 - over)),
    forged(plan, it => it.layout.paints = [dabs(1000), dabs(2000 + over)]),
    forged(plan, it => it.layout.paints = [dabs(1 - over)]),
    forged(plan, it => it.layout.paints = [dabs(1, width: 3 + over)]),
    forged(plan, it => it.layout.base.pillars = [List.filled(83 + over, (0, 0, 1))]),
    forged(plan, it => it.layout.base.pillars = [List.filled(1 - over, (0, 0, 1))]),
    forged(plan, it => it.layout.base.pillars = [[(288 + over, 0, 1)]]),
    forged(plan, it => it.layout.base.pillars = [[(0, 0, 50 + over)]]),
  ]

  for link in links { expect (read_link(link) is none) == (over == 1) }
}

test "a link that's cut short, or has any one character changed, is refused" {
  link = link_over_the_bend([2])
  for at in 0..link.size {
    expect read_link(link[..at]) is none
    other = if link[at] == 'A' { "B" } else { "A" }
    expect read_link(link[..at] + other + link[at + 1..]) is none
  }
}

test "no bytes behind a good checksum can crash it" {
  set_time_limit(120s)
  content = unsealed(link_over_the_bend([2])) else panic("it's sound")
  for at in 0..content.size {
    var changed = copy content
    changed[at] = changed[at] ^ (u8(1) << (at % 8))
    if read_link(sealed(changed)) is some(own) { expect own.fault is none and own.par() == 1 }
  }
}

// Swims by these places, and ends at the chamber.
fn plan_by(layout: Layout, places: [Point]) -> Plan {
  var route: List<Point> = [layout.entrance]
  for place in places.list() + [layout.chamber] {
    route += strokes_between(route[route.size - 1], place)
  }

  Plan { route, ties: [] }
}

// The most work that a link can ask for: all the paint in strokes right across the map, walls all
// over it, and nearly all her air spent on laps of a long pillar. A slot may stop her at the very
// end.
fn heaviest_link(is_barred: Bool) -> Text {
  zigzag = List.filled_by(2880, i => if i % 2 == 0 { (0, 0) } else { (2880, 1620) })
  var paints: List<Paint> = [paint(:water, 3, zigzag)]
  for i in 0..11 {
    paints.push(paint(:water, 3, [(0, i * 170), (2880, i * 170)]))
  }

  for y in [170, 320, 1160, 1310, 1460] {
    for x in 160..2800 by 150 { paints.push(paint(:rock, 1, [(x, y)])) }
  }

  paints.push(paint(:rock, 1, [(900, 810), (2200, 810)]))
  if is_barred { paints.push(paint(:slot, 2, [(550, 700), (550, 1100)])) }
  layout = Layout { ..blank, paints, entrance: point(300, 950), chamber: point(2600, 810) }
  var places: List<Point> = [point(300, 520), point(760, 520)]
  for _ in 0..7 {
    places += [point(2330, 680), point(2330, 940), point(770, 940), point(770, 680)]
  }

  route = plan_by(layout, places + [point(2330, 680)]).route
  sealed(bytes.encode(Shared {
    name: "Heavy",
    layout,
    east: List.filled_by(route.size - 1, i => i8(route[i + 1].x - route[i].x)),
    south: List.filled_by(route.size - 1, i => i8(route[i + 1].y - route[i].y)),
    ties: [],
  }))
}

test "the heaviest link is dived to its end" {
  set_time_limit(120s)
  expect read_link(heaviest_link(false))?.par() == 0 and read_link(heaviest_link(true)) is none
}

test "the heaviest dive outlasts a touch-up" {
  set_time_limit(120s)
  sent = read_link(heaviest_link(false)) else panic("it was refused")
  var own = OwnCave(sent.name, sent.layout)
  own.record(sent.sent else panic("it came with a dive"))
  expect edited(own, Layout { ..own.layout, ties: 0 })?.par() == 0
}

// Links are out of reach once they're sent, so neither their format nor the carving may drift.
const sent_long_ago =
  "VgYdS4VdI98wb3I-tifo7BhW_P38_Pz9_Pz9_Pz8_fz8_P38_P38_Pz9_Pz9_Pz8_fz8_P38_P38_Pz9_AQDBAQEAw"
    + "QEAwQEBAMEBAQDBAQDBAQEAwQEAwQEBAMEBAQDBAQDBAQEAwRES2VwdFhWFxgXFxcYFxcXGBcXFxgXFxcYFxcXGBcX"
    + "FxgXFxcYFxcXGBcXFxgXFxcYFxcYFxcXGBcXFxgXFxcYFxcXGBcXFxgXFxcYFxcXGBcXFxgXFxcYFxcXGBeGFlnwkA"
    + "Spft0n6Az8gout-LIZiAkZKgOjA99bscmY-8CvcKECi634shmgBRkqAwHA5DeiAout-LIZhAMZ6AMZbAcZGgQCwNbT"
    + "oQKLrfiyGaAFGTACA4RTXn7d2PQR_GBgYGFiYxgsGFEYGWMY9BhRGBlgAoKLrfiyGbgBGSoDQA"

test "a link from the first release opens the very same cave" {
  own = read_link(sent_long_ago) else panic("it was refused")
  expect own.par() == 0 and own.cave.barriers.sum(it => it.from.x * it.to.y) == 195656209
}
