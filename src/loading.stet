// Works out what each block weighs, and what rests on it.
import ./masonry { Masonry }
import ./refusal { Refusal }
import ./skyline { Skyline }
import ./survey { Load, PointLoad, SpreadLoad, Survey, Width, millimetres }
import ./weight { Weight, total_force }

// Each list has a weight for every block.
pub data Loading {
  stone: List<Weight>,
  fill: List<Weight>,
  existing: List<Weight>,
  proposed: List<Weight>,
}

pub spec fn Loading.covers(self, block_count: Int) -> Bool {
  @stone.size == block_count
    and @fill.size == block_count
    and @existing.size == block_count
    and @proposed.size == block_count
}

pub fn Loading.new(survey: Survey, masonry: Masonry, skyline: Skyline) -> Loading {
  claim if succeeds { result.covers(masonry.block_count()) }

  // No load is lost, or counted twice.
  claim if succeeds {
    total_force(result.existing)
        == survey.existing_loads.sum(load => whole_force(load, survey.width))
      and total_force(result.proposed)
        == survey.proposed_loads.sum(load => whole_force(load, survey.width))
  }

  block_count = masonry.block_count()
  Loading {
    stone: List.filled_by(block_count, block => {
      Weight.of_slab(masonry.corners(block), survey.width, survey.stone.unit_weight)
    }),
    fill: weigh_fill(survey, skyline, block_count),
    existing: assign_all(survey.existing_loads, survey.width, skyline, block_count),
    proposed: assign_all(survey.proposed_loads, survey.width, skyline, block_count),
  }
}

// All that a block brings to the arch today.
pub fn Loading.permanent(self, block: Size) -> Weight {
  @stone[block].plus(@fill[block]).plus(@existing[block])
}

fn weigh_fill(survey: Survey, skyline: Skyline, block_count: Size) -> List<Weight> {
  var weights = List.filled(block_count, Weight {})
  fill = survey.fill else return weights
  for strip in skyline.strips {
    corners = strip.space_below(millimetres(fill.level))
    edit weight = weights[strip.block]
    weight = weight.plus(Weight.of_slab(corners, survey.width, fill.unit_weight))
  }

  weights
}

// A load's force as the surveyor gave it, in micronewtons.
spec fn whole_force(load: Load, width: Width) -> Int {
  match load {
    :point(point) => point.force.units * 1_000_000
    :spread(spread) => spread.pressure.units * width.units * (spread.to.units - spread.from.units)
  }
}

fn assign_all(loads: [Load], width: Width, skyline: Skyline, block_count: Size) -> List<Weight> {
  claim if succeeds {
    total_force(result) == loads.sum(load => whole_force(load, width))
  }

  var weights = List.filled(block_count, Weight {})
  for load in loads {
    is_placed = match load {
      :point(point) => assign_point(point, skyline, edit weights)
      :spread(spread) => assign_spread(spread, width, skyline, edit weights)
    }

    if not is_placed {
      fail Refusal.load_off_masonry(load.title(), skyline.left(), skyline.right())
    }
  }

  weights
}

// Returns false if the load isn't over the masonry. One that's right over a joint goes to the block
// on the joint's right.
fn assign_point(load: PointLoad, skyline: Skyline, edit weights: List<Weight>) -> Bool {
  // One block takes all of it, and that block is on top where the load stands.
  claim if result {
    any strip in skyline.strips {
      strip.from <= load.x.units <= strip.to
        and strip.block < weights.size
        and weights[strip.block].force
          == (old weights)[strip.block].force + load.force.units * 1_000_000
        and every block in 0..weights.size {
          block == strip.block or weights[block] == (old weights)[block]
        }
    }
  }

  claim if result {
    total_force(weights) == total_force(old weights) + load.force.units * 1_000_000
  }

  x = millimetres(load.x)
  strip = skyline.strips.last_where(each => each.from <= x <= each.to) else return false
  force = i128(load.force.units) * 1_000_000
  weights[strip.block] = weights[strip.block].plus(Weight { force, moment: force * x })
  true
}

// Cuts the load at the edges of the strips, and gives each piece to the one block under it. Returns
// false if any of it isn't over the masonry.
fn assign_spread(
  load: SpreadLoad,
  width: Width,
  skyline: Skyline,
  edit weights: List<Weight>,
) -> Bool {
  claim if result {
    total_force(weights) == total_force(old weights) + whole_force(:spread(load), width)
  }

  (from, to) = (millimetres(load.from), millimetres(load.to))
  if from < skyline.left() or to > skyline.right() { return false }

  force_per_mm = i128(load.pressure.units) * width.units
  var start = from
  for at, strip in skyline.strips {
    invariant start == if at == 0 { from } else { skyline.strips[at - 1].to.clamp(from, to) }
    invariant total_force(weights) == total_force(old weights) + force_per_mm * (start - from)

    end = strip.to.clamp(from, to)
    force = force_per_mm * (end - start)
    weights[strip.block] =
      weights[strip.block].plus(Weight { force, moment: force * (start + end) / 2 })
    start = end
  }

  true
}
