// Works out what each block weighs, and what rests on it.
part proofs/loading

import ./geometry { Span }
import ./masonry { Masonry }
import ./refusal { Refusal }
import ./skyline { Skyline, Strip, strips_are_in_order }
import ./survey { Load, MovableLoad, PointLoad, SpreadLoad, Survey, Width, millimetres }
import ./weight {
  Weight, point_force, specks_per_micronewton, specks_per_newton, spread_force_per_mm, total_force,
}

// Each list has a weight for every block.
pub data Loading {
  stone: List<Weight>,
  fill: List<Weight>,
  existing: List<Weight>,
  proposed: List<Weight>,
}

pub spec fn Loading.covers(self, block_count: Int) -> Bool {
  @stone.size == block_count
    and @fill.size == block_count
    and @existing.size == block_count
    and @proposed.size == block_count
}

// No load is lost or counted twice. Each block has just the pieces of the loads that stand over it,
// acting where they stand.
pub spec fn Loading.has_loads_of(self, survey: Survey, skyline: Skyline) -> Bool {
  total_force(@existing) == survey.existing_loads.sum(load => whole_force(load, survey.width))
    and total_force(@proposed) == survey.proposed_loads.sum(load => whole_force(load, survey.width))
    and are_placed(@existing, survey.existing_loads, survey.width, skyline)
    and are_placed(@proposed, survey.proposed_loads, survey.width, skyline)
}

pub fn Loading.new(survey: Survey, masonry: Masonry, skyline: Skyline) -> Loading {
  claim if succeeds {
    result.covers(masonry.block_count()) and result.has_loads_of(survey, skyline)
  }

  // Loads are refused if they reach beyond the masonry, and for no other reason.
  claim succeeds
    == (lie_over(survey.existing_loads, skyline) and lie_over(survey.proposed_loads, skyline))

  block_count = masonry.block_count()
  Loading {
    stone: List.filled_by(block_count, block => {
      Weight.of_slab(masonry.corners(block), survey.width, survey.stone.unit_weight)
    }),
    fill: weigh_fill(survey, skyline, block_count),
    existing: assign_all(survey.existing_loads, survey.width, skyline, block_count),
    proposed: assign_all(survey.proposed_loads, survey.width, skyline, block_count),
  }
}

// All that a block brings to the arch today.
pub fn Loading.permanent(self, block: Size) -> Weight {
  @stone[block].plus(@fill[block]).plus(@existing[block])
}

fn weigh_fill(survey: Survey, skyline: Skyline, block_count: Size) -> List<Weight> {
  claim result.size == block_count

  var weights = List.filled(block_count, Weight {})
  fill = survey.fill else return weights
  for strip in skyline.strips {
    corners = strip.space_below(millimetres(fill.level))
    edit weight = weights[strip.block]
    weight = weight.plus(Weight.of_slab(corners, survey.width, fill.unit_weight))
  }

  weights
}

// A load's force as the surveyor gave it, in specks. The claims convert it for themselves, so that
// they check the conversions in weight.stet.
spec fn whole_force(load: Load, width: Width) -> Int {
  match load {
    :point(point) => point.force.units * specks_per_newton
    :spread(spread) => exact_force_per_mm(spread, width) * (spread.to.units - spread.from.units)
  }
}

pub spec fn exact_force_per_mm(spread: SpreadLoad, width: Width) -> Int {
  spread.pressure.units * width.units * specks_per_micronewton
}

spec fn lie_over(loads: [Load], skyline: Skyline) -> Bool {
  every load in loads {
    match load {
      :point(point) => skyline.left() <= point.x.units <= skyline.right()
      :spread(spread) => skyline.left() <= spread.from.units and spread.to.units <= skyline.right()
    }
  }
}

pub spec data Piece { force: Int, moment: Int }

pub spec fn as_pieces(weights: [Weight]) -> [Piece] {
  weights.map(weight => Piece { force: weight.force, moment: weight.moment })
}

// The part of a load that stands over one strip. A point load that's on the line between two
// belongs to the one on the right. A spread load's piece acts at its middle.
spec fn piece(load: Load, width: Width, strip: Strip, skyline: Skyline) -> Piece {
  match load {
    :point(point) => {
      x = point.x.units
      is_over = strip.from <= x < strip.to or (x == strip.to and x == skyline.right())
      force = if is_over { whole_force(load, width) } else { 0 }
      Piece { force, moment: force * x }
    }
    :spread(spread) => {
      (start, end) = (max(spread.from.units, strip.from), min(spread.to.units, strip.to))
      if start >= end { return Piece { force: 0, moment: 0 } }
      force = exact_force_per_mm(spread, width) * (end - start)
      Piece { force, moment: force * (start + end) / 2 }
    }
  }
}

// Halving never rounds a piece's moment, so it acts at exactly its middle.
pub proof fn piece_is_centred(spread: SpreadLoad, width: Width, strip: Strip, skyline: Skyline) {
  spec part = piece(:spread(spread), width, strip, skyline)
  claim 2 * part.moment
    == part.force * (max(spread.from.units, strip.from) + min(spread.to.units, strip.to))
}

// The pieces of a load over those of these strips that the block is on top in.
spec fn share(block: Int, load: Load, width: Width, strips: [Strip], skyline: Skyline) -> Piece {
  own = strips.filter(strip => strip.block == block)
  Piece {
    force: own.sum(strip => piece(load, width, strip, skyline).force),
    moment: own.sum(strip => piece(load, width, strip, skyline).moment),
  }
}

// What an ordinary load puts on each block.
pub spec fn shares(load: Load, width: Width, skyline: Skyline, block_count: Int) -> [Piece] {
  range_list(0, block_count).map(block => share(block, load, width, skyline.strips, skyline))
}

spec fn are_placed(weights: [Weight], loads: [Load], width: Width, skyline: Skyline) -> Bool {
  every block, weight in weights {
    weight.force == loads.sum(load => share(block, load, width, skyline.strips, skyline).force)
      and weight.moment
        == loads.sum(load => share(block, load, width, skyline.strips, skyline).moment)
  }
}

pub fn assign_all(
  loads: [Load],
  width: Width,
  skyline: Skyline,
  block_count: Size,
) -> List<Weight> {
  claim if succeeds {
    total_force(result) == loads.sum(load => whole_force(load, width))
  }

  claim if succeeds {
    result.size == block_count and are_placed(result, loads, width, skyline)
  }

  claim succeeds == lie_over(loads, skyline)

  var weights = List.filled(block_count, Weight {})
  for done, load in loads {
    invariant weights.size == block_count and are_placed(weights, loads[..done], width, skyline)

    is_placed = match load {
      :point(point) => assign_point(point, skyline, edit weights)
      :spread(spread) => assign_spread(spread, width, skyline, edit weights)
    }

    if not is_placed {
      fail Refusal.load_off_masonry(load.title(), skyline.left(), skyline.right())
    }
  }

  weights
}

// Returns false if the load isn't over the masonry. One that's right over a joint goes to the block
// on the joint's right.
fn assign_point(load: PointLoad, skyline: Skyline, edit weights: List<Weight>) -> Bool {
  // One block takes all of it, and that block is on top where the load stands.
  claim if result {
    any strip in skyline.strips {
      strip.from <= load.x.units <= strip.to
        and strip.block < weights.size
        and weights[strip.block].force
          == (old weights)[strip.block].force + load.force.units * specks_per_newton
        and every block in 0..weights.size {
          block == strip.block or weights[block] == (old weights)[block]
        }
    }
  }

  claim if result {
    total_force(weights) == total_force(old weights) + load.force.units * specks_per_newton
  }

  claim every width: Width {
    if result {
      gained(weights, old weights, :point(load), width, skyline.strips, skyline)
    }
  }

  claim result == (skyline.left() <= load.x.units <= skyline.right())

  x = millimetres(load.x)
  at = skyline.strips.find_last_where(each => each.from <= x <= each.to) else return false
  strip = skyline.strips[at]
  prove every width: Width {
    every block: Int {
      share(block, :point(load), width, skyline.strips, skyline)
        == if block == strip.block { whole_piece(load) } else { Piece { force: 0, moment: 0 } }
    }
  } by {
    only_one_strip_bears(load, width, skyline, at, block)
  }

  force = point_force(load.force)
  weights[strip.block] = weights[strip.block].plus(Weight { force, moment: force * x })
  true
}

// Cuts the load at the edges of the strips, and gives each piece to the one block under it. Returns
// false if any of it isn't over the masonry.
fn assign_spread(
  load: SpreadLoad,
  width: Width,
  skyline: Skyline,
  edit weights: List<Weight>,
) -> Bool {
  claim if result {
    total_force(weights) == total_force(old weights) + whole_force(:spread(load), width)
  }

  claim if result {
    gained(weights, old weights, :spread(load), width, skyline.strips, skyline)
  }

  claim result == (skyline.left() <= load.from.units and load.to.units <= skyline.right())

  (from, to) = (millimetres(load.from), millimetres(load.to))
  if from < skyline.left() or to > skyline.right() { return false }

  force_per_mm = spread_force_per_mm(load.pressure, width)
  var start = from
  for at, strip in skyline.strips {
    invariant start == if at == 0 { from } else { skyline.strips[at - 1].to.clamp(from, to) }
    invariant total_force(weights) == total_force(old weights) + force_per_mm * (start - from)
    invariant gained(weights, old weights, :spread(load), width, skyline.strips[..at], skyline)

    end = strip.to.clamp(from, to)
    force = force_per_mm * (end - start)
    prove start == strip.from.clamp(from, to)
    prove piece(:spread(load), width, strip, skyline)
      == Piece { force, moment: force * (start + end) / 2 }
    weights[strip.block] =
      weights[strip.block].plus(Weight { force, moment: force * (start + end) / 2 })
    start = end
  }

  true
}
