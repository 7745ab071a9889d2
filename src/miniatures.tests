// Arches a few centimetres across, where a movable load has so few places that a test can write a
// survey for each one.
import ./collapse { Collapse }
import ./factor { Factor }
import ./geometry { Span }
import ./samples { bath, floor, guests, metres, post, semicircle, structure_of }
import ./survey {
  Bed, Fill, Kilopascals, Load, MovableLoad, PointLoad, Ratio, SpreadLoad, Stone, Survey,
}

pub type Shape = round | on_piers | horseshoe | flat | gable
type Blocks = Int where 3 <= it <= 7
type Thickness = Int where 3 <= it <= 5
type Grip = Int where 250 <= it <= 1200
type Percent = Int where 0 <= it <= 100

pub data Miniature {
  shape: Shape,
  blocks: Blocks,
  thickness: Thickness,
  friction: Grip,
  has_fill: Bool,
  has_loads: Bool,
  is_point: Bool,
  is_faint: Bool,  // One micronewton on each millimetre, which is the least that can be entered.
  range: (Percent, Percent)?,
}

// Each metre becomes 4 mm.
pub fn shrunk(survey: Survey) -> Survey {
  Survey {
    ..survey,
    inner: survey.inner.map(((x, y)) => (metres(x.units / 250), metres(y.units / 250))),
    outer: survey.outer.map(((x, y)) => (metres(x.units / 250), metres(y.units / 250))),
  }
}

fn Miniature.masonry(self) -> Survey {
  ring = Survey {
    ..semicircle(0.012 + F64(@thickness) / 2000, F64(@thickness) / 1000, 2 * @blocks),
    joints: List.filled_by(@blocks + 1, i => (2 * i + 1, 2 * i + 1)),
  }

  match @shape {
    :round => ring
    :on_piers => Survey {
      ..ring,
      left_pier: [Bed { level: -0.008, inner: -0.012, outer: -0.019 }],
      right_pier: [Bed { level: -0.005, inner: 0.012, outer: 0.018 }],
    }
    :horseshoe => shrunk(samples.horseshoe())
    :flat => shrunk(samples.flat())
    :gable => shrunk(samples.gable())
  }
}

// It has one movable load.
pub fn Miniature.survey(self) -> Survey {
  arch = @masonry()
  beds = arch.left_pier + arch.right_pier
  back = (arch.outer.map(((x, _)) => x.units) + beds.map(bed => bed.outer.units)).sorted()
  room = back[back.size - 1] - back[0] - 1
  (a, b) = @range else (0, 100)
  from = metres(back[0] + room * min(a, b) / 100)
  to = metres(back[0] + room * max(a, b) / 100 + 1)
  pressure = Kilopascals.units(if @is_faint { 1 } else { 300 })
  Survey {
    ..arch,
    width: if @is_faint { 0.001 } else { 20 },
    stone: Stone { unit_weight: 20, friction: Ratio.units(@friction) },
    fill: if @has_fill { Fill { level: 0.016, unit_weight: 18 } } else { none },
    existing_loads: if @has_loads { [floor(0.001, 0.012, 0.011)] } else { [] },
    proposed_loads: if @has_loads { [floor(0, 0.005, 0.031)] } else { [] },
    movable_loads: [if @is_point { bath(from, to, 0.05) } else { guests(from, to, pressure) }],
  }
}

// Every place for a load, with the shortest first, and then the leftmost.
pub fn all_places(load: MovableLoad) -> List<Span> {
  var places = List<Span>()
  match load {
    :point(point) => for x in point.from.units..=point.to.units {
      places.push(Span { from: x, to: x })
    }
    :spread(spread) => for length in 1..=spread.to.units - spread.from.units {
      for x in spread.from.units..=spread.to.units - length {
        places.push(Span { from: x, to: x + length })
      }
    }
  }

  places
}

// The survey that one would write by hand, to try a load at one place.
pub fn by_hand(survey: Survey, load: MovableLoad, place: Span) -> Survey {
  (from, to) = (metres(place.from), metres(place.to))
  placed: Load = match load {
    :point(point) => :point(PointLoad { name: point.name, x: from, force: point.force })
    :spread(spread) => :spread(SpreadLoad { ..spread, from, to })
  }

  Survey {
    ..survey,
    existing_loads: survey.existing_loads + survey.proposed_loads,
    proposed_loads: [placed],
    movable_loads: [],
  }
}

pub fn factor_by_hand(survey: Survey, load: MovableLoad, place: Span) -> Factor {
  match Collapse.find(structure_of(by_hand(survey, load, place))) {
    :at(line, _) => Factor.carried_by(line)
    :out_of_reach => Factor.unlimited()
    :already => panic("the arch stands without it")
  }
}
