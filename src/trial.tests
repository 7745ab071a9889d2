import ./assessment { Assessment }
import ./miniatures { Miniature, all_places, factor_by_hand }

// Returns the least factor in the region, and checks each estimate on the way down to it.
fn check_region(trial: Trial, region: Region, factors: Map<Span, Factor>) -> Factor {
  var tight = List<Size>()
  estimate = trial.estimate(region, edit tight)
  var least = factors.get(region.first()) else panic("it's an allowed place")
  if region.is_one_place() {
    expect estimate.floor.compare(least) == 0
    return least
  }

  for part in region.split(estimate.end) {
    found = check_region(trial, part, factors)
    if found.compare(least) < 0 { least = found }
  }

  expect estimate.floor.compare(least) <= 0
  least
}

test "no place in a region collapses below its floor, which is exact for one place" (
  miniature: Miniature,
) {
  set_time_limit(120s)
  survey = miniature.survey()
  found = Assessment(survey)
  if not found.stands() { return }

  load = survey.movable_loads[0]
  trial = Trial { structure: found.structure, skyline: found.skyline, width: survey.width, load }
  factors = Map.of(all_places(load), place => (place, factor_by_hand(survey, load, place)))
  _ = check_region(trial, Region.of(load), factors)
}
