// Surveys that the tests share, and helpers for making more.
import math { pi }
import ./loading { Loading }
import ./masonry { Masonry }
import ./skyline { Skyline }
import ./statics { Structure }
import ./survey {
  Force, Load, Metres, MovableLoad, MovablePoint, PointLoad, Position, Pressure, SpreadLoad, Stone,
  Survey,
}

pub fn metres(mm: Int) -> Position { Position(Metres.units(mm)) }

pub fn nearest_mm(mm: F64) -> Int { mm.round().to_int() else panic("it's finite") }

// The example in README.md.
pub const passage_json: Str = embed "../examples/passage.json"

pub fn passage() -> Survey { survey.parse(passage_json) }

// Two blocks that lean together over a 4 m span, simple enough to work by hand.
pub fn gable() -> Survey {
  Survey {
    width: 1,
    stone: Stone { unit_weight: 20, friction: 1 },
    inner: [(0, 0), (2, 2), (4, 0)],
    outer: [(-1, 0), (2, 3), (5, 0)],
    joints: [(1, 1), (2, 2), (3, 3)],
  }
}

// The gable as a surveyor would write it, with a post proposed.
pub const gable_json = """
  \{
    "width": 1,
    "stone": \{ "unit_weight": 20, "friction": 1 },
    "inner": [[0, 0], [2, 2], [4, 0]],
    "outer": [[-1, 0], [2, 3], [5, 0]],
    "proposed_loads": [\{ "kind": "point", "name": "post", "x": 1, "force": 10 }],
    "joints": [[1, 1], [2, 2], [3, 3]]
  }
  """

pub fn half_gable_json() -> Text {
  gable_json
    .replace(", [4, 0]", "")
    .replace(", [5, 0]", "")
    .replace(", [3, 3]", "")
    .replace(`"width"`, `"centre_line": 2, "width"`)
}

// An arch that bulges out beyond its springings.
pub fn horseshoe() -> Survey {
  Survey {
    ..gable(),
    inner: [(0, 0), (-1, 2), (2, 3), (5, 2), (4, 0)],
    outer: [(-1, 0), (-2, 2), (2, 4), (6, 2), (5, 0)],
    joints: [(1, 1), (2, 2), (3, 3), (4, 4), (5, 5)],
  }
}

// A level lintel on two upright legs.
pub fn portal() -> Survey {
  Survey {
    ..gable(),
    inner: [(0, 0), (0, 2), (4, 2), (4, 0)],
    outer: [(-1, 0), (-1, 3), (5, 3), (5, 0)],
    joints: [(1, 1), (2, 2), (3, 3), (4, 4)],
  }
}

pub fn post(x: Position, force: Force) -> Load { :point(PointLoad { name: "post", x, force }) }

pub fn floor(from: Position, to: Position, pressure: Pressure) -> Load {
  :spread(SpreadLoad { name: "floor", from, to, pressure })
}

pub fn structure_of(survey: Survey) -> Structure {
  masonry = Masonry(survey)
  Structure(masonry.faces(), Loading(survey, masonry, Skyline(masonry)), survey.stone.friction)
}

// Two level blocks, wedged between upright abutments.
pub fn flat() -> Survey {
  Survey { ..gable(), inner: [(0, 0), (2, 0), (4, 0)], outer: [(0, 1), (2, 1), (4, 1)] }
}

// A round arch about the origin. `radius` is to the middle of the ring.
pub fn semicircle(radius: F64, thickness: F64, blocks: Size) -> Survey {
  Survey {
    ..gable(),
    inner: arc(radius - thickness / 2, blocks),
    outer: arc(radius + thickness / 2, blocks),
    joints: List.filled_by(blocks + 1, i => (i + 1, i + 1)),
  }
}

fn arc(radius: F64, steps: Size) -> List<(Position, Position)> {
  radius_mm = 1000 * radius
  List.filled_by(steps + 1, step => {
    angle = pi * F64(step) / F64(steps)
    (metres(nearest_mm(-radius_mm * angle.cos())), metres(nearest_mm(radius_mm * angle.sin())))
  })
}

pub fn bath(from: Position, to: Position, force: Force) -> MovableLoad {
  :point(MovablePoint { name: "bath", from, to, force })
}

pub fn guests(from: Position, to: Position, pressure: Pressure) -> MovableLoad {
  :spread(SpreadLoad { name: "guests", from, to, pressure })
}
