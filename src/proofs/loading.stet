// How placing one load changes each block's weights.
part of loading

// Each block has gained its share of the load, from these strips.
spec fn gained(
  after: [Weight],
  before: [Weight],
  load: Load,
  width: Width,
  strips: [Strip],
  skyline: Skyline,
) -> Bool {
  after.size == before.size and every block in 0..after.size {
    after[block].force == before[block].force + share(block, load, width, strips, skyline).force
      and after[block].moment
        == before[block].moment + share(block, load, width, strips, skyline).moment
  }
}

spec fn whole_piece(load: PointLoad) -> Piece {
  force = load.force.units * 1_000_000
  Piece { force, moment: force * load.x.units }
}

proof fn only_one_strip_bears(
  load: PointLoad,
  width: Width,
  skyline: Skyline,
  at: Int,
  block: Int,
) {
  require 0 <= at < skyline.strips.size

  spec (strips, x) = (skyline.strips, load.x.units)

  require strips[at].from <= x <= strips[at].to, x < strips[at].to or at == strips.size - 1

  claim share(block, :point(load), width, strips, skyline)
    == if block == strips[at].block { whole_piece(load) } else { Piece { force: 0, moment: 0 } }

  strips_are_in_order(skyline)
  prove every i, strip in strips {
    i == at or piece(:point(load), width, strip, skyline) == Piece { force: 0, moment: 0 }
  }

  prove share(block, :point(load), width, strips[..at], skyline) == Piece { force: 0, moment: 0 }
  prove share(block, :point(load), width, strips[at + 1..], skyline)
    == Piece { force: 0, moment: 0 }
  prove strips == strips[..at] + [strips[at]] + strips[at + 1..]
}
