// Tries one movable load on the arch, either at one place or over a whole region of them at once.
//
// If the arch can carry each of several loads, it can carry any blend of them. Whatever rests on a
// block's back is a blend of point loads at that back's two ends. So a few such probes, which are
// heavy enough, show a factor that's safe for every place.
part proofs/trial

import ./carrying { carries_added, carries_proposed, mix, point_at, with_piece }
import ./collapse { find_factor }
import ./factor { Factor, Multiple }
import ./geometry { Coordinate, Span }
import ./loading { Cover, Piece, as_pieces, has_grown }
import ./region { End, Ends, Region, Stretch }
import ./skyline { Skyline }
import ./statics { Structure }
import ./survey { Load, Metres, MovableLoad, SpreadLoad, Width }
import ./weight { Weight, point_force, specks_per_newton, spread_force_per_mm }

// The structure carries its proposed loads, and the load's range is over the masonry.
pub data Trial { structure: read Structure, skyline: read Skyline, width: Width, load: MovableLoad }

pub spec fn Trial.shares(self, placed: Load) -> [Piece] {
  loading.shares(placed, @width, @skyline, @structure.sections.size - 1)
}

// The arch carries this multiple of an ordinary load, on top of the existing and proposed ones.
pub spec fn Trial.carries(self, placed: Load, multiple: Multiple) -> Bool {
  carries_added(@structure, @shares(placed), multiple)
}

// The arch with its proposed loads built, and the movable load to grow at this place.
pub fn Trial.structure_at(self, place: Span) -> Structure {
  claim every placed: Load {
    if @load.matches(placed) and placed.place() == place {
      result.is_built_with(@structure, @shares(placed))
    }
  }

  @structure.built_with(@weights_at(place))
}

fn Trial.weights_at(self, place: Span) -> List<Weight> {
  claim every placed: Load {
    if @load.matches(placed) and placed.place() == place { as_pieces(result) == @shares(placed) }
  }

  alone = [@load.at(place)]
  weights = loading.assign_all(alone, @width, @skyline, @block_count()) catch _ {
    panic("its range is over the masonry")
  }

  prove as_pieces(weights) == @shares(alone[0])
  prove every placed: Load {
    if @load.matches(placed) and placed.place() == place { @shares(placed) == @shares(alone[0]) }
  } by {
    loading.name_is_ignored(@load, placed, alone[0], @width, @skyline, @structure.sections.size - 1)
  }

  weights
}

fn Trial.block_count(self) -> Size { @structure.sections.size - 1 }

// No place in the region has a collapse factor below `floor`. To raise that, split it by `end`.
pub data Estimate { region: Region, floor: Factor, end: End = :left }

pub spec fn Trial.is_safe(self, region: Region, multiple: Multiple) -> Bool {
  every placed: Load {
    if @load.matches(placed) and region.has(placed.place()) { @carries(placed, multiple) }
  }
}

// The floor gets closer as the region gets smaller, and is exact for a single place.
pub fn Trial.estimate(self, region: Region, edit tight: List<Size>) -> Estimate {
  proved require carries_proposed(@structure)
  claim result.region == region and @is_safe(region, result.floor.value())

  if region.is_one_place() {
    return Estimate { region, floor: @factor_for(@weights_at(region.first()), edit tight) }
  }

  match region {
    :points(span) => Estimate { region, floor: @floor_of_points(span, edit tight) }
    :stretches(span) => Estimate { region, floor: @floor_of_stretches(span, edit tight) }
    :between(ends) => @estimate_between(ends, edit tight)
  }
}

// What every place in a region puts on the blocks, and a factor that's safe for that alone.
type Core { weights: List<Weight>, factor: Factor }

spec fn Trial.carries_core(self, core: Core) -> Bool {
  carries_proposed(@structure)
    and carries_added(@structure, as_pieces(core.weights), core.factor.value())
}

fn Trial.nothing(self) -> Core {
  proved require carries_proposed(@structure)
  claim @carries_core(result) and every weight in result.weights { weight == Weight {} }

  core = Core { weights: List.filled(@block_count(), Weight {}), factor: Factor.unlimited() }
  proof carrying.carries_nothing(@structure, as_pieces(core.weights), core.factor.value())
  core
}

fn Trial.floor_of_points(self, span: Span, edit tight: List<Size>) -> Factor {
  proved require carries_proposed(@structure)
  claim @is_safe(:points(span), result.value())

  (nothing, force) = (@nothing(), @unit_force())
  backs = @skyline.backs_in(span, @block_count())
  var floor = Factor.unlimited()
  for block, slot in backs {
    back = slot else continue
    probed = @probe(nothing, block, back, force, edit tight)
    spec before = floor.value()
    floor = floor.lesser(probed)
    proof room_for_less(self, as_pieces(nothing.weights), force, before, floor.value())
  }

  prove every placed: Load {
    if @load.matches(placed) and Region.points(span).has(placed.place()) {
      @carries(placed, floor.value())
    }
  } by {
    point_is_carried(self, as_pieces(nothing.weights), span, backs, placed, floor.value())
  }

  floor
}

fn Trial.floor_of_stretches(self, span: Stretch, edit tight: List<Size>) -> Factor {
  proved require carries_proposed(@structure)
  claim @is_safe(:stretches(span), result.value())

  nothing = @nothing()
  floor = @floor_with_spread(nothing, span, 1, edit tight)
  prove every placed: Load {
    if @load.matches(placed) and Region.stretches(span).has(placed.place()) {
      @carries(placed, floor.value())
    }
  } by {
    stretch_is_carried(self, as_pieces(nothing.weights), span, placed, floor.value())
  }

  floor
}

// Every stretch here covers the part between its ends' ranges, and adds something in each of them.
// That's an even blend of two loads which each add twice as much, in just one of the ranges.
fn Trial.estimate_between(self, ends: Ends, edit tight: List<Size>) -> Estimate {
  proved require carries_proposed(@structure)
  claim result.region == :between(ends) and @is_safe(result.region, result.floor.value())

  region = Region.between(ends)
  weights = @weights_at(region.first())
  core = Core { factor: @factor_for(weights, edit tight), weights }
  left = @floor_with_spread(core, ends.left, 2, edit tight)
  right = @floor_with_spread(core, ends.right, 2, edit tight)
  floor = left.together(right).times(2)
  prove every placed: Load {
    if @load.matches(placed) and region.has(placed.place()) { @carries(placed, floor.value()) }
  } by {
    ends_are_carried(self, as_pieces(core.weights), ends, placed, left.value(), right.value())
  }

  // Halving an end that makes no difference would only double the work. On a tie, take the longer.
  is_left_weaker = (left.compare(right), ends.right.length()) < (0, ends.left.length())
  end: End = if is_left_weaker { :left } else { :right }
  Estimate { region, floor, end }
}

// A safe factor for the core together with `times` the spread load, on any part of the span. Over n
// blocks, that's an even blend of n loads which each add n times as much, on just one block.
fn Trial.floor_with_spread(
  self,
  core: Core,
  span: Span,
  times: Size,
  edit tight: List<Size>,
) -> Factor {
  proved require @carries_core(core) and times > 0
  claim @can_grow(as_pieces(core.weights), span, times, result.value())

  backs = @skyline.backs_in(span, @block_count())
  count = backs.count(slot => slot is not none)
  force_per_mm = @unit_force() * times * count
  var floor = Factor.unlimited()
  spec tally = Tally { core: as_pieces(core.weights), span, backs, times: times * count }
  proof tally_starts(self, tally, floor.value())
  for block, slot in backs {
    // The floor is safe for the sum of the loads that have been probed so far.
    invariant tally.is_carried(self, block, floor.value())

    proof tally_skips(self, tally, block, floor.value())
    back = slot else continue
    probed = @probe(core, block, back, force_per_mm * back.length(), edit tight)
    proof tally_grows(self, tally, block, back, floor.value(), probed.value())
    floor = floor.together(probed)
  }

  proof tally_ends(self, tally, times, count, floor.value())
  floor.times(count)
}

// A safe factor for the core together with up to `force`, anywhere on this part of a block's back.
fn Trial.probe(
  self,
  core: Core,
  block: Size,
  back: Span,
  force: i128,
  edit tight: List<Size>,
) -> Factor {
  proved require @carries_core(core)
  claim @has_room(as_pieces(core.weights), block, back, force, result.value())

  left = @factor_for(with_point(core.weights, block, force, back.from), edit tight)
  right = @factor_for(with_point(core.weights, block, force, back.to), edit tight)
  least = core.factor.lesser(left).lesser(right)
  spec (load, safe) = (as_pieces(core.weights), least.value())
  proof carrying.carries_less(@structure, load, core.factor.value(), safe)
  proof probes_show_room(self, load, block, back, force, safe)
  least
}

fn with_point(take weights: List<Weight>, block: Size, force: i128, x: Coordinate) -> List<Weight> {
  claim block < result.size == (old weights).size
  claim as_pieces(result) == with_piece(as_pieces(old weights), block, point_at(x, force))

  weights[block] = weights[block].plus(Weight { force, moment: force * x })
  weights
}

fn Trial.factor_for(self, weights: [Weight], edit tight: List<Size>) -> Factor {
  claim carries_added(@structure, as_pieces(weights), result.value())

  built = @structure.built_with(weights)
  found = find_factor(built, edit tight)
  proof carrying.same_as_built(@structure, as_pieces(weights), built, found.value())
  found
}

// A point's force, or a spread's on each millimetre, in specks.
fn Trial.unit_force(self) -> i128 {
  claim result == @exact_unit_force()

  match @load {
    :point(point) => point_force(point.force)
    :spread(spread) => spread_force_per_mm(spread.pressure, @width)
  }
}
