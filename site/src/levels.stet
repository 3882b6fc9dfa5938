// The caves that can be dived, from the easiest to the hardest.
import ./carve { Sketch }

// `par` is the fewest ties that are known to get the diver out.
pub data Level { name: Text, advice: Text, ties: Size, par: Size, sketch: Sketch }

pub const levels: List<Level> = [first_bend]

const first_bend = Level {
  name: "First Bend",
  advice: "A taut line cuts corners, and this corner is a slot.",
  ties: 2,
  par: 1,
  sketch: Sketch {
    passages: [
      [
        (32, 122, 20), (62, 118, 14), (96, 76, 17), (142, 34, 19), (190, 74, 17), (222, 116, 13),
        (252, 118, 26),
      ],
    ],
    slots: [[(70, 116), (142, 48), (214, 114), (176, 132), (138, 126), (104, 134)]],
    knobs: [(60, 132), (88, 64), (142, 26), (200, 64), (220, 128)],
  },
}
