// The text in a link, which holds a whole cave and a dive that gets out of it.
import bytes { Bytes }
import codec
import crc
import sha256
import ./fitness { is_fit }
import ./geometry { Centimeters, Point }
import ./layout { Layout, Name }
import ./own_cave { OwnCave, is_win_in }
import ./plan { Plan }

// The route is given by how far each stroke goes east and south, which takes two bytes.
data Shared { name: Name, layout: Layout, east: List<i8>, south: List<i8>, ties: List<Int> }
Shared is Bytes

// There's no link until someone has got out of the cave.
pub fn write_link(own: OwnCave) -> Text? {
  claim (result is none) == (own.par() is none)

  rig = (try own.dive_to_share()).laying.rig
  route = rig.route
  sealed(bytes.encode(Shared {
    name: own.name,
    layout: own.layout,
    east: List.filled_by(route.size - 1, i => i8(route[i + 1].x - route[i].x)),
    south: List.filled_by(route.size - 1, i => i8(route[i + 1].y - route[i].y)),
    ties: rig.tied_knobs,
  }))
}

pub fn read_link(text: Str) -> OwnCave? {
  // Whatever the text, a cave that opens is fit, isn't done, and can be got out of with its par.
  claim if result is some(own) {
    is_fit(own.cave)
      and own.best is none
      and own.sent is some(dive)
      and is_win_in(dive, own.cave, own.layout.ties)
      and own.par() == dive.laying.tie_points.size
  }

  shared = try bytes.try_decode<Shared>(try unsealed(text))
  OwnCave.received(shared.name, shared.layout, Plan {
    route: try route_in(shared),
    ties: shared.ties,
  })
}

// The same for the same link. Nobody can make another link that has it, to overwrite this one's
// cave.
pub fn id_of_link(text: Str) -> Text { codec.hex(sha256.sha256(text)[..16]) }

fn route_in(shared: Shared) -> List<Point>? {
  if shared.east.size != shared.south.size { return none }
  var route: List<Point> = [shared.layout.entrance]
  for i, east in shared.east {
    (x, y) = (route[i].x + Int(east), route[i].y + Int(shared.south[i]))
    route.push(Point { x: try Centimeters.of(x), y: try Centimeters.of(y) })
  }

  route
}

// Without a checksum, a damaged link could still be read, as some other cave.
fn sealed(content: [u8]) -> Text {
  var whole = List<u8>()
  whole.put_be32(crc.crc32(0, content))
  whole.extend(content)
  codec.base64_url(whole)
}

fn unsealed(text: Str) -> List<u8>? {
  whole = try codec.from_base64_exact(text, codec.base64_url_safe)
  if (try whole.be32(0)) != crc.crc32(0, whole[4..]) { return none }
  whole[4..].list()
}
