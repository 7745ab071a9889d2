// Why the search ends at the worst place, and what its verdict says of the others.
part of movable

spec fn is_place_for(load: MovableLoad, place: Span) -> Bool {
  match load {
    :point(point) => place.from == place.to and point.from.units <= place.from <= point.to.units
    :spread(spread) => spread.from.units <= place.from < place.to <= spread.to.units
  }
}

// Its floor is safe, and its places are all allowed.
spec fn is_sound(trial: Trial, estimate: Estimate) -> Bool {
  trial.is_safe(estimate.region, estimate.floor.value()) and every place: Span {
    if estimate.region.has(place) { is_place_for(trial.load, place) }
  }
}

spec fn is_waiting(place: Span, waiting: [Estimate]) -> Bool {
  any estimate in waiting { estimate.region.has(place) }
}

// A place with this multiple is no worse than `first` is with `least`.
spec fn follows(place: Span, multiple: Multiple, first: Span, least: Multiple) -> Bool {
  least.is_at_most(multiple) and not (multiple.is_at_most(least) and wins_tie(place, first))
}

spec fn is_behind(estimate: Estimate, first: Span, least: Multiple) -> Bool {
  every place: Span {
    if estimate.region.has(place) { follows(place, estimate.floor.value(), first, least) }
  }
}

spec fn trails(
  trial: Trial,
  placed: Load,
  multiple: Multiple,
  first: Span,
  least: Multiple,
) -> Bool {
  trial.carries(placed, multiple) and follows(placed.place(), multiple, first, least)
}

spec fn leads(trial: Trial, first: Span, least: Multiple) -> Bool {
  every placed: Load {
    if trial.load.allows(placed) {
      any multiple: Multiple { trails(trial, placed, multiple, first, least) }
    }
  }
}

proof fn weakest_leads(trial: Trial, estimates: [Estimate], first: Span, least: Multiple) {
  require every each in estimates { is_sound(trial, each) and is_behind(each, first, least) }
  require every place: Span {
    if is_place_for(trial.load, place) { is_waiting(place, estimates) }
  }

  claim leads(trial, first, least)

  prove every placed: Load {
    if trial.load.allows(placed) {
      any multiple: Multiple { trails(trial, placed, multiple, first, least) }
    }
  } by {
    prove is_waiting(placed.place(), estimates)
  }
}

proof fn none_collapses(trial: Trial, first: Span, least: Multiple) {
  require carries_proposed(trial.structure), leads(trial, first, least), least.denominator == 0
  claim Worst.out_of_reach.is_right(trial)

  prove every placed: Load {
    every multiple: Multiple {
      every known: Multiple {
        if trails(trial, placed, known, first, least) { trial.carries(placed, multiple) }
      }
    }
  } by {
    carrying.carries_less(trial.structure, trial.shares(placed), known, multiple)
  }
}

proof fn none_is_worse(trial: Trial, place: Span, least: Multiple, line: Vector) {
  require leads(trial, place, least), line.d.value() >= 0, line.scale.value() > 0

  spec found = Multiple { numerator: line.d.value(), denominator: line.scale.value() }

  require found.is_at_most(least)

  claim is_worst(trial, place, line)
}

proof fn place_is_allowed(
  trial: Trial,
  place: Span,
  built: Structure,
  line: Vector,
  failures: List<Failure>,
) {
  require is_place_for(trial.load, place), Collapse.at(line, failures).is_right(built)
  require every placed: Load {
    if trial.load.matches(placed) and placed.place() == place {
      built.is_built_with(trial.structure, trial.shares(placed))
    }
  }

  claim collapses_at(trial, place, line, failures)

  (from, to) = (survey.Metres.units(place.from), survey.Metres.units(place.to))
  there: Load = match trial.load {
    :point(point) => :point(survey.PointLoad { name: "", x: from, force: point.force })
    :spread(spread) => :spread(survey.SpreadLoad { ..spread, from, to })
  }

  prove trial.load.allows(there) and there.place() == place
  prove built.is_built_with(trial.structure, trial.shares(there))
}

// STANDS is true of every place, and FALLS is true of one.
pub proof fn verdict_is_true_everywhere(worst: Worst, trial: Trial) {
  require carries_proposed(trial.structure), worst.is_right(trial)
  claim worst.stands() == is_carried_everywhere(trial)

  :at(place, line, failures) = worst else return
  once = Multiple { numerator: 1, denominator: 1 }
  found = Multiple { numerator: line.d.value(), denominator: line.scale.value() }
  if once.is_at_most(found) {
    prove every placed: Load {
      every known: Multiple {
        if trial.carries(placed, known) and found.is_at_most(known) { trial.carries(placed, once) }
      }
    } by {
      carrying.carries_less(trial.structure, trial.shares(placed), known, once)
    }
  } else {
    prove every placed: Load {
      every built: Structure {
        if built.is_built_with(trial.structure, trial.shares(placed))
            and Collapse.at(line, failures).is_right(built) {
          not trial.carries(placed, once)
        }
      }
    } by {
      prove every thrust: Thrust { not built.is_safe(thrust.carrying(once)) }
      carrying.same_as_built(trial.structure, trial.shares(placed), built, once)
    }
  }
}
