// The caves that can be dived, from the easiest to the hardest.
import ./carve { Sketch }
import ./geometry { Point }

// Words on the map, which name things for a newcomer. A knob's sign stands just above its ring.
pub data Sign { at: Point, text: Text, is_of_knob: Bool = false }

// `par` is the fewest ties that are known to get the diver out.
pub data Level {
  name: Text,
  advice: Text,
  starting_ties: Size,
  par: Size,
  sketch: Sketch,
  signs: List<Sign> = [],
}

pub const levels: List<Level> = [
  first_bend,
  meander,
  colonnade,
  two_ways,
  hairpins,
  bedding_plane,
  ammonite,
  last_sump,
]

const first_bend = Level {
  name: "First Bend",
  advice: "A taut line cuts corners, and this corner is a slot.",
  starting_ties: 2,
  par: 1,
  sketch: Sketch {
    passages: [
      [
        (32, 122, 20), (62, 118, 14), (96, 76, 17), (142, 34, 19), (190, 74, 17), (222, 116, 13),
        (252, 118, 26),
      ],
      [(100, 70, 12), (74, 56, 10), (52, 58, 6), (34, 44, 4)],
    ],
    slots: [[(70, 116), (142, 48), (214, 114), (176, 132), (138, 126), (104, 134)]],
    knobs: [(60, 132), (104, 46), (142, 26), (200, 64), (220, 128)],
  },
  signs: [
    Sign { at: Point { x: 1420, y: 1040 }, text: "A slot: the line fits, you don't" },
    Sign { at: Point { x: 1416, y: 274 }, text: "Knob", is_of_knob: true },
  ],
}

const meander = Level {
  name: "The Meander",
  advice: "Solid rock holds a line as well as a tie does. Not every bend needs one.",
  starting_ties: 3,
  par: 2,
  sketch: Sketch {
    passages: [
      [
        (26, 34, 19), (62, 26, 13), (74, 76, 14), (100, 142, 16), (134, 92, 14), (146, 40, 14),
        (180, 16, 15), (204, 62, 14), (208, 126, 14), (236, 140, 13), (260, 112, 22),
      ],
      [(80, 110, 11), (54, 122, 12), (36, 112, 8), (22, 124, 5)],
      [(204, 50, 10), (228, 40, 8), (246, 24, 5)],
    ],
    slots: [
      [(82, 88), (100, 128), (126, 92), (106, 84)],
      [(146, 66), (154, 40), (178, 30), (198, 64), (172, 72)],
    ],
    knobs: [
      (70, 26), (62, 76), (100, 140), (140, 104), (138, 42), (176, 14), (218, 76), (206, 134),
    ],
  },
}

const colonnade = Level {
  name: "The Colonnade",
  advice: "The line stays on the side of a pillar that you swam. Let the pillars do some work.",
  starting_ties: 1,
  par: 1,
  sketch: Sketch {
    passages: [
      [
        (24, 130, 18), (44, 104, 15), (58, 52, 27), (100, 36, 29), (130, 66, 22), (150, 108, 14),
        (196, 146, 16), (236, 100, 14), (260, 44, 22),
      ],
      [(134, 52, 12), (166, 36, 9), (184, 42, 7), (204, 26, 4)],
    ],
    slots: [
      [(44, 120), (66, 56), (104, 48), (140, 104), (96, 124)],
      [(152, 96), (196, 132), (240, 84), (198, 78)],
    ],
    pillars: [[(62, 52, 6), (66, 48, 6)], [(88, 38, 5), (90, 38, 5)], [(114, 46, 6), (118, 52, 6)]],
    knobs: [(38, 52), (92, 14), (156, 80), (146, 120), (196, 146), (244, 106)],
  },
}

const two_ways = Level {
  name: "Two Ways",
  advice: "The short way isn't always the cheap way.",
  starting_ties: 3,
  par: 2,
  sketch: Sketch {
    passages: [
      [
        (24, 60, 18), (56, 60, 14), (84, 14, 14), (116, 76, 14), (150, 12, 14), (184, 78, 14),
        (218, 22, 14), (260, 52, 22),
      ],
      [
        (40, 62, 13), (44, 104, 13), (70, 142, 14), (116, 118, 13), (160, 146, 14), (200, 112, 13),
        (250, 150, 15), (266, 104, 13), (260, 60, 14),
      ],
    ],
    slots: [
      [(62, 56), (84, 30), (106, 60), (84, 66)],
      [(96, 32), (116, 60), (140, 30), (118, 26)],
      [(128, 60), (150, 30), (174, 60), (150, 68)],
      [(162, 32), (184, 62), (208, 34), (184, 26)],
      [(216, 120), (246, 136), (260, 104), (234, 98)],
      [(56, 96), (72, 126), (104, 112), (82, 100)],
    ],
    knobs: [
      (84, 20), (116, 72), (150, 18), (184, 74), (222, 22), (28, 100), (62, 140), (160, 148),
      (200, 110), (256, 144),
    ],
  },
}

const hairpins = Level {
  name: "The Hairpins",
  advice: "A slot needn't be wide to stop you. It only has to lie across the line.",
  starting_ties: 4,
  par: 3,
  sketch: Sketch {
    passages: [
      [
        (28, 32, 19), (90, 26, 13), (170, 30, 13), (222, 15, 13), (248, 50, 15), (214, 72, 13),
        (140, 66, 13), (74, 70, 13), (36, 84, 14), (48, 120, 15), (110, 108, 13), (170, 114, 13),
        (210, 136, 13), (254, 126, 24),
      ],
    ],
    slots: [
      [(150, 34), (166, 34), (176, 64), (160, 64)],
      [(108, 70), (122, 70), (134, 108), (120, 108)],
      [(200, 30), (232, 36), (228, 62), (204, 64)],
      [(54, 84), (76, 74), (80, 108), (54, 108)],
    ],
    knobs: [
      (120, 18), (190, 18), (252, 46), (196, 80), (140, 56), (90, 58), (32, 100), (92, 122),
      (160, 100),
    ],
  },
}

const bedding_plane = Level {
  name: "The Bedding Plane",
  advice: "Here the roof is low everywhere but the channel. A pillar deep in a slot is no friend.",
  starting_ties: 4,
  par: 3,
  sketch: Sketch {
    passages: [
      [
        (22, 82, 17), (48, 76, 13), (72, 22, 13), (108, 40, 13), (104, 110, 13), (138, 146, 13),
        (166, 100, 13), (168, 36, 13), (210, 20, 13), (224, 80, 13), (236, 128, 13), (262, 124, 20),
      ],
    ],
    slots: [
      [
        (44, 60), (54, 24), (120, 18), (200, 16), (244, 34), (246, 100), (224, 142), (140, 146),
        (70, 138), (44, 108),
      ],
    ],
    pillars: [
      [(72, 16, 7), (66, 20, 7)],
      [(90, 46, 5), (90, 50, 5)],
      [(122, 52, 6), (122, 60, 6)],
      [(90, 112, 6), (94, 120, 6)],
      [(138, 150, 7), (130, 150, 7)],
      [(134, 100, 6), (136, 104, 6)],
      [(182, 92, 6), (180, 100, 6)],
      [(154, 40, 6), (158, 32, 6)],
      [(216, 18, 7), (222, 26, 7)],
      [(194, 58, 6), (196, 62, 6)],
      [(210, 88, 6), (212, 96, 6)],
      [(66, 100, 7), (72, 92, 7)],
    ],
    knobs: [
      (74, 28), (114, 54), (100, 110), (136, 140), (174, 94), (164, 38), (220, 34), (218, 88),
    ],
  },
}

const ammonite = Level {
  name: "The Ammonite",
  advice: "Every turn pulls the same way. Make each tie last as long as you can.",
  starting_ties: 5,
  par: 4,
  sketch: Sketch {
    passages: [
      [
        (22, 26, 17), (90, 18, 13), (190, 18, 13), (262, 34, 14), (270, 110, 14), (216, 146, 14),
        (110, 146, 13), (40, 132, 14), (34, 76, 13), (90, 56, 13), (170, 56, 13), (222, 66, 13),
        (220, 104, 13), (170, 106, 12), (118, 102, 19),
      ],
    ],
    slots: [
      [(196, 26), (254, 42), (258, 104), (214, 136), (206, 108), (228, 84), (204, 56)],
      [(48, 80), (84, 64), (80, 100), (100, 138), (52, 126)],
    ],
    knobs: [
      (130, 10), (214, 12), (258, 30), (278, 74), (256, 130), (204, 154), (76, 150), (34, 120),
      (30, 78), (76, 48), (226, 60), (184, 117),
    ],
  },
}

const last_sump = Level {
  name: "The Last Sump",
  advice: "There are many ways in. Find the one that will let you out.",
  starting_ties: 3,
  par: 2,
  sketch: Sketch {
    passages: [
      [
        (22, 136, 17), (58, 140, 13), (70, 96, 13), (104, 74, 14), (128, 128, 14), (166, 146, 13),
        (182, 92, 14), (214, 76, 13), (240, 138, 14), (272, 100, 13), (260, 30, 22),
      ],
      [(24, 130, 13), (20, 70, 13), (44, 18, 15), (92, 34, 13), (104, 76, 13)],
      [(92, 36, 13), (128, 14, 13), (160, 56, 20), (196, 16, 14), (222, 50, 13), (208, 82, 13)],
      [(160, 50, 13), (180, 92, 13)],
    ],
    slots: [
      [(30, 80), (46, 30), (88, 42), (92, 74), (66, 100), (40, 124)],
      [(112, 82), (132, 122), (164, 134), (176, 96), (148, 92)],
      [(108, 36), (128, 26), (150, 52), (118, 64)],
      [(172, 50), (196, 28), (212, 52), (200, 74), (182, 80)],
      [(222, 84), (242, 124), (262, 98), (254, 56), (236, 60)],
      [(76, 104), (100, 86), (118, 120), (92, 128)],
      [(186, 104), (210, 88), (226, 122), (200, 130)],
    ],
    pillars: [[(157, 46, 5), (160, 50, 5)]],
    knobs: [
      (14, 70), (40, 20), (66, 142), (78, 14), (126, 136), (168, 146), (128, 16), (196, 18),
      (226, 36), (244, 136), (276, 96),
    ],
  },
}
