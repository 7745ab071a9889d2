// Tries one movable load on the arch, either at one place or over a whole region of them at once.
//
// If the arch can carry each of several loads, it can carry any blend of them. Whatever rests on a
// block's back is a blend of point loads at that back's two ends. So a few such probes, which are
// heavy enough, show a factor that's safe for every place.
import ./collapse { find_factor }
import ./factor { Factor }
import ./geometry { Coordinate, Span }
import ./loading
import ./region { End, Ends, Region }
import ./skyline { Skyline }
import ./statics { Structure }
import ./survey { MovableLoad, Width }
import ./weight { Weight }

// The structure stands with its proposed loads, and the load's range is over the masonry.
pub data Trial { structure: read Structure, skyline: read Skyline, width: Width, load: MovableLoad }

// The arch with its proposed loads built, and the movable load to grow at this place.
pub fn Trial.structure_at(self, place: Span) -> Structure {
  @structure.built_with(@weights_at(place))
}

fn Trial.weights_at(self, place: Span) -> List<Weight> {
  loading.assign_all([@load.at(place)], @width, @skyline, @block_count()) catch _ {
    panic("its range is over the masonry")
  }
}

fn Trial.block_count(self) -> Size { @structure.sections.size - 1 }

// No place in the region has a collapse factor below `floor`. To raise that, split it by `end`.
pub data Estimate { region: Region, floor: Factor, end: End = :left }

// The floor gets closer as the region gets smaller, and is exact for a single place.
pub fn Trial.estimate(self, region: Region, edit tight: List<Size>) -> Estimate {
  if region.is_one_place() {
    return Estimate { region, floor: find_factor(@structure_at(region.first()), edit tight) }
  }

  nothing = Core { weights: List.filled(@block_count(), Weight {}), factor: Factor.unlimited() }
  match region {
    :points(span) => Estimate { region, floor: @floor_with_point(nothing, span, edit tight) }
    :stretches(span) => Estimate { region, floor: @floor_with_spread(nothing, span, 1, edit tight) }
    :between(ends) => @estimate_between(ends, edit tight)
  }
}

// What every place in a region puts on the blocks, and a factor that's safe for that alone.
type Core { weights: List<Weight>, factor: Factor }

// Every stretch here covers the part between its ends' ranges, and adds something in each of them.
// That's an even blend of two loads which each add twice as much, in just one of the ranges.
fn Trial.estimate_between(self, ends: Ends, edit tight: List<Size>) -> Estimate {
  region = Region.between(ends)
  weights = @weights_at(region.first())
  core = Core { factor: @factor_for(weights, edit tight), weights }
  left = @floor_with_spread(core, ends.left, 2, edit tight)
  right = @floor_with_spread(core, ends.right, 2, edit tight)

  // Halving an end that makes no difference would only double the work. On a tie, take the longer.
  is_left_weaker = (left.compare(right), ends.right.length()) < (0, ends.left.length())
  end: End = if is_left_weaker { :left } else { :right }
  Estimate { region, floor: left.together(right).times(2), end }
}

// A safe factor for the core together with the point load, anywhere in the span.
fn Trial.floor_with_point(self, core: Core, span: Span, edit tight: List<Size>) -> Factor {
  var floor = core.factor
  for block, slot in @skyline.backs_in(span, @block_count()) {
    back = slot else continue
    floor = floor.lesser(@probe(core, block, back, @unit_force(), edit tight))
  }

  floor
}

// A safe factor for the core together with `times` the spread load, on any part of the span. Over n
// blocks, that's an even blend of n loads which each add n times as much, on just one block.
fn Trial.floor_with_spread(
  self,
  core: Core,
  span: Span,
  times: Size,
  edit tight: List<Size>,
) -> Factor {
  backs = @skyline.backs_in(span, @block_count())
  count = backs.count(slot => slot is not none)
  force_per_mm = @unit_force() * times * count
  var floor = Factor.unlimited()
  for block, slot in backs {
    back = slot else continue
    floor = floor.together(@probe(core, block, back, force_per_mm * back.length(), edit tight))
  }

  floor.times(count)
}

// A safe factor for the core together with up to `force`, anywhere on this part of a block's back.
fn Trial.probe(
  self,
  core: Core,
  block: Size,
  back: Span,
  force: i128,
  edit tight: List<Size>,
) -> Factor {
  left = @factor_for(with_point(core.weights, block, force, back.from), edit tight)
  right = @factor_for(with_point(core.weights, block, force, back.to), edit tight)
  core.factor.lesser(left).lesser(right)
}

fn with_point(take weights: List<Weight>, block: Size, force: i128, x: Coordinate) -> List<Weight> {
  weights[block] = weights[block].plus(Weight { force, moment: force * x })
  weights
}

fn Trial.factor_for(self, weights: [Weight], edit tight: List<Size>) -> Factor {
  find_factor(@structure.built_with(weights), edit tight)
}

// A point's force, or a spread's on each millimetre, in micronewtons.
fn Trial.unit_force(self) -> i128 {
  match @load {
    :point(point) => i128(point.force.units) * 1_000_000
    :spread(spread) => i128(spread.pressure.units) * @width.units
  }
}
