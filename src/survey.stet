// The survey file, as the surveyor writes it. Each number's range is checked here as it's read. The
// ranges are far beyond any building's, and are there to keep the arithmetic exact.
import json { Json }
import ./geometry { Coordinate, Point, Span }

pub type Metres = Decimal(3)
pub type Position = Metres where -10_000 <= it <= 10_000
pub type Width = Metres where 0 < it <= 1000
pub type KilonewtonsPerCubicMetre = Decimal(3)
pub type UnitWeight = KilonewtonsPerCubicMetre where 0 < it <= 1000
pub type Kilonewtons = Decimal(3)
pub type Force = Kilonewtons where 0 < it <= 1_000_000
pub type Kilopascals = Decimal(3)
pub type Pressure = Kilopascals where 0 < it <= 1_000_000
pub type Ratio = Decimal(3)
pub type Friction = Ratio where 0 < it <= 1000

pub data Survey is Json {
  width: Width,  // how much of the passage's length is analysed
  stone: Stone,

  // The x of a symmetric arch's axis. With it, the survey gives only the left half.
  centre_line: Position? = none,

  // Both outlines run from the left springing to the right.
  inner: List<(Position, Position)>,
  outer: List<(Position, Position)>,

  // Each joint names a point of the inner outline and one of the outer, counting from 1.
  joints: List<(Int, Int)>,

  // A pier's bed joints, from its foot up. With none, that side springs from solid ground.
  left_pier: List<Bed> = [],
  right_pier: List<Bed> = [],

  fill: Fill? = none,
  existing_loads: List<Load> = [],
  proposed_loads: List<Load> = [],
  movable_loads: List<MovableLoad> = [],
}

// `friction` is the most shear that a joint can carry, for each unit of compression.
pub data Stone { unit_weight: UnitWeight, friction: Friction }

// Rubble over the arch and the tops of its piers, up to a level.
pub data Fill { level: Position, unit_weight: UnitWeight }

// A level joint across a pier. `inner` and `outer` are the x of its two ends.
pub data Bed { level: Position, inner: Position, outer: Position }

// `outward` is the way in x that leads away from the passage.
pub table Side | outward: Int {
  left         | -1
  right        | 1
}

// Each part numbers its own joints and blocks, from 1.
pub type Part = arch | pier(Side)

pub fn Part.title(self) -> Text {
  match self {
    :arch => "arch"
    :pier(side) => "{side.name} pier"
  }
}

pub fn Part.joint_name(self, number: Int) -> Text { "{@title()} joint {number}" }

pub type Load = point(PointLoad) | spread(SpreadLoad)
pub Load is Json { tag = :member("kind") }

pub data PointLoad { name: Text, x: Position, force: Force }

pub data SpreadLoad { name: Text, from: Position, to: Position, pressure: Pressure }
  where from < to, "must have from less than to"

pub fn Load.title(self) -> Str {
  match self {
    :point(load) => load.name
    :spread(load) => load.name
  }
}

pub spec fn Load.place(self) -> Span {
  match self {
    :point(load) => Span { from: load.x.units, to: load.x.units }
    :spread(load) => Span { from: load.from.units, to: load.to.units }
  }
}

// A point that may stand anywhere in its range, or a spread that may cover any one stretch of it.
pub type MovableLoad = point(MovablePoint) | spread(SpreadLoad)
pub MovableLoad is Json { tag = :member("kind") }

pub data MovablePoint { name: Text, from: Position, to: Position, force: Force }
  where from < to, "must have from less than to"

// Its name, with a space for each control character.
pub fn MovableLoad.title(self) -> Text {
  name = match self {
    :point(load) => load.name
    :spread(load) => load.name
  }

  var title = ""
  for letter in name.chars {
    title.push_char(if Int(letter) is 0..=0x1f | 0x7f..=0x9f { ' ' } else { letter })
  }

  title
}

pub fn MovableLoad.range(self) -> Span {
  match self {
    :point(load) => Span { from: millimetres(load.from), to: millimetres(load.to) }
    :spread(load) => Span { from: millimetres(load.from), to: millimetres(load.to) }
  }
}

// The ordinary load is of the same kind, and has the same force or pressure.
pub spec fn MovableLoad.matches(self, placed: Load) -> Bool {
  match self {
    :point(load) => placed is :point(point) and point.force == load.force
    :spread(load) => placed is :spread(spread) and spread.pressure == load.pressure
  }
}

// The ordinary load is this one, at one of the places that it's allowed.
pub spec fn MovableLoad.allows(self, placed: Load) -> Bool {
  @matches(placed) and match self {
    :point(load) => placed is :point(point) and load.from <= point.x <= load.to
    :spread(load) => placed is :spread(spread) and load.from <= spread.from and spread.to <= load.to
  }
}

// The ordinary load that it is at one of its places.
pub fn MovableLoad.at(self, place: Span) -> Load {
  claim @matches(result)
    and (result.place() == place or (self is :point(_) and place.from < place.to))

  (from, to) = (Position(Metres.units(place.from)), Position(Metres.units(place.to)))
  match self {
    :point(load) => :point(PointLoad { name: @title(), x: from, force: load.force })
    :spread(load) => :spread(SpreadLoad { name: @title(), from, to, pressure: load.pressure })
  }
}

pub fn parse(source: [u8]) -> Survey { json.decode_strict<Survey>(source) }

// Whether it begins as a survey does, after any byte-order mark. It may be unfinished or wrong.
pub fn looks_like_one(source: [u8]) -> Bool {
  (source.strip_prefix("\u{feff}") else source).trim_start().starts_with("\{")
}

pub fn millimetres(position: Position) -> Coordinate { position.units }

pub fn point(x: Position, y: Position) -> Point { Point { x: millimetres(x), y: millimetres(y) } }

pub spec fn is_at(corner: Point, x: Position, y: Position) -> Bool {
  corner.x == x.units and corner.y == y.units
}

// A point as the surveyor would write it.
pub fn point_text(at: Point) -> Text { "({Metres.units(at.x)}, {Metres.units(at.y)})" }
