// Tries one movable load on the arch, either at one place or over a whole region of them at once.
//
// If the arch can carry each of several loads, it can carry any blend of them. Wherever a load is
// within a span, it's a blend of point loads on the ends of the blocks' backs there. So a few such
// probes, each at least as heavy as the load, show a factor that's safe for every place.
import ./collapse { find_factor }
import ./factor { Factor }
import ./geometry { Coordinate, Span }
import ./loading
import ./region { End, Ends, Region }
import ./skyline { Skyline }
import ./statics { Structure }
import ./survey { MovableLoad, Width }
import ./weight { Weight }

// The structure stands with its proposed loads, and the load's range is over the masonry.
pub data Trial { structure: read Structure, skyline: read Skyline, width: Width, load: MovableLoad }

// The arch with its proposed loads built, and the movable load to grow at this place.
pub fn Trial.structure_at(self, place: Span) -> Structure {
  @structure.built_with(@burdens_at(place))
}

fn Trial.burdens_at(self, place: Span) -> List<Weight> {
  loading.burdens(@load.at(place), @width, @skyline, @structure.sections.size - 1) catch _ {
    panic("its range is over the masonry")
  }
}

// No place in the region has a collapse factor below `floor`. To raise that, split it by `end`.
pub data Estimate { region: Region, floor: Factor, end: End = :left }

// The floor gets closer as the region gets smaller, and is exact for a single place.
pub fn Trial.estimate(self, region: Region, edit tight: List<Size>) -> Estimate {
  if region.is_one_place() {
    return Estimate { region, floor: find_factor(@structure_at(region.first()), edit tight) }
  }

  match region {
    :points(span) => Estimate { region, floor: @floor_within(span, edit tight) }
    :stretches(span) => Estimate { region, floor: @floor_within(span, edit tight) }
    :between(ends) => @estimate_between(ends, edit tight)
  }
}

fn Trial.floor_within(self, span: Span, edit tight: List<Size>) -> Factor {
  nothing = List.filled(@structure.sections.size, Weight {})
  @probe(nothing, span, @most_force(span), edit tight)
}

// Every stretch here covers the part between its ends' ranges, and adds something in each of them.
// That's an even blend of two loads which each add twice as much, in just one of the ranges.
fn Trial.estimate_between(self, ends: Ends, edit tight: List<Size>) -> Estimate {
  region = Region.between(ends)
  core = @burdens_at(region.first())
  var floor = find_factor(@structure.built_with(core), edit tight)
  var weaker: End = if ends.left.length() >= ends.right.length() { :left } else { :right }
  for (end, span) in [(End.left, ends.left), (End.right, ends.right)] {
    if span.length() == 0 { continue }
    probed = @probe(core, span, 2 * @most_force(span), edit tight)
    if probed.compare(floor) < 0 {
      floor = probed
      weaker = end
    }
  }

  Estimate { region, floor, end: weaker }
}

// The most that the load can put within a span, in micronewtons.
fn Trial.most_force(self, span: Span) -> i128 {
  match @load {
    :point(point) => i128(point.force.units) * 1_000_000
    :spread(spread) => i128(spread.pressure.units) * @width.units * span.length()
  }
}

// The least factor for `core` and a point load together, as the point moves over the span.
fn Trial.probe(self, core: [Weight], span: Span, force: i128, edit tight: List<Size>) -> Factor {
  var least = Factor.unlimited()
  for back in @skyline.backs_in(span) {
    for x in [back.span.from, back.span.to] {
      found = find_factor(@structure.built_with(with_point(core, force, back.block, x)), edit tight)
      if found.compare(least) < 0 { least = found }
    }
  }

  least
}

fn with_point(core: [Weight], force: i128, block: Size, x: Coordinate) -> List<Weight> {
  point = Weight { force, moment: force * x }
  List.filled_by(core.size, joint => if block < joint {
    core[joint].plus(point)
  } else {
    core[joint]
  })
}
