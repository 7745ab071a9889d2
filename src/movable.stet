// Finds the worst place for a movable load.
part proofs/movable

import ./carrying { carries_proposed }
import ./collapse { Collapse, Thrust }
import ./factor { Factor, Multiple }
import ./geometry { Span }
import ./linear { Vector }
import ./refusal { Refusal }
import ./region { Region, wins_tie }
import ./skyline { Skyline }
import ./statics { Failure, Structure }
import ./survey { Load, MovableLoad }
import ./trial { Estimate, Trial }

pub type Worst =
  | falls_without_it
  | at(place: Span, line: Vector, failures: List<Failure>)
  | out_of_reach  // No multiple of it makes the arch hinge or slide, at any place.

pub spec fn Worst.is_right(self, trial: Trial) -> Bool {
  match self {
    :falls_without_it => false
    :at(place, line, failures) =>
      collapses_at(trial, place, line, failures) and is_worst(trial, place, line)
    :out_of_reach => every placed: Load {
      every multiple: Multiple {
        if trial.load.allows(placed) { trial.carries(placed, multiple) }
      }
    }
  }
}

// The place is allowed. With the proposed loads built, and an ordinary load proposed there instead,
// this is the collapse.
spec fn collapses_at(trial: Trial, place: Span, line: Vector, failures: List<Failure>) -> Bool {
  any placed: Load {
    trial.load.allows(placed) and placed.place() == place and any built: Structure {
      built.is_built_with(trial.structure, trial.shares(placed))
        and Collapse.at(line, failures).is_right(built)
    }
  }
}

// Every allowed place carries as much as the line does, and one that would win a tie carries more.
spec fn is_worst(trial: Trial, place: Span, line: Vector) -> Bool {
  every placed: Load {
    if trial.load.allows(placed) { is_no_worse(trial, placed, place, line) }
  }
}

spec fn is_no_worse(trial: Trial, placed: Load, place: Span, line: Vector) -> Bool {
  any multiple: Multiple {
    spare = multiple.numerator * line.scale.value() - line.d.value() * multiple.denominator
    trial.carries(placed, multiple)
      and (spare > 0 or (spare == 0 and not wins_tie(placed.place(), place)))
  }
}

// Wherever the load is put, a safe line carries it.
pub spec fn is_carried_everywhere(trial: Trial) -> Bool {
  every placed: Load {
    if trial.load.allows(placed) {
      trial.carries(placed, Multiple { numerator: 1, denominator: 1 })
    }
  }
}

// Whether the arch carries the load as it was entered, wherever it's put.
pub fn Worst.stands(self) -> Bool {
  match self {
    :falls_without_it => false
    :at(_, line, _) => line.d.compare(line.scale) >= 0
    :out_of_reach => true
  }
}

pub fn check_ranges(loads: [MovableLoad], skyline: Skyline) {
  claim succeeds == every load in loads {
    skyline.left() <= load.range().from and load.range().to <= skyline.right()
  }

  for load in loads {
    if load.range().from < skyline.left() or load.range().to > skyline.right() {
      fail Refusal.load_off_masonry(load.title(), skyline.left(), skyline.right())
    }
  }
}

pub fn Worst.find(trial: Trial) -> Worst {
  proved require carries_proposed(trial.structure)
  claim result.is_right(trial)

  weakest = search(trial)
  if weakest.floor.is_unlimited() {
    proof none_collapses(trial, weakest.region.first(), weakest.floor.value())
    return :out_of_reach
  }

  place = weakest.region.first()
  built = trial.structure_at(place)
  match Collapse.find(built) {
    :at(line, failures) if Factor.carried_by(line).compare(weakest.floor) == 0 => {
      proof place_is_allowed(trial, place, built, line, failures)
      proof none_is_worse(trial, place, weakest.floor.value(), line)
      :at(place, line, failures)
    }
    else => panic("a single place's floor is its collapse factor")
  }
}

// Keeps splitting the region that may hold the worst place, until that's a single place or can't
// collapse. No place is ever dropped, and the other regions just wait behind it.
fn search(trial: Trial) -> Estimate {
  proved require carries_proposed(trial.structure)
  claim is_place_for(trial.load, result.region.first())
  claim leads(trial, result.region.first(), result.floor.value())

  var tight = List<Size>(), waiting = Heap<Estimate>()
  var weakest = trial.estimate(Region.of(trial.load), edit tight)
  while not (weakest.region.is_one_place() or weakest.floor.is_unlimited()) {
    invariant is_sound(trial, weakest) and every each in waiting.items() { is_sound(trial, each) }
    invariant every place: Span {
      if is_place_for(trial.load, place) {
        weakest.region.has(place) or is_waiting(place, waiting.items())
      }
    }

    parts = weakest.region.split(weakest.end)
    for done, part in parts {
      invariant every each in waiting.items() { is_sound(trial, each) }
      invariant every place: Span {
        if is_place_for(trial.load, place) {
          is_waiting(place, waiting.items()) or any later in parts[done..] { later.has(place) }
        }
      }

      waiting.push(trial.estimate(part, edit tight), comes_before)
    }

    weakest = waiting.pop(comes_before) else panic("a region has parts")
  }

  if waiting.unordered().any(other => comes_before(other, weakest)) {
    panic("the weakest comes first")
  }

  proof weakest_leads(
    trial,
    waiting.items() + [weakest],
    weakest.region.first(),
    weakest.floor.value(),
  )
  weakest
}

// The least factor comes first, then the shortest stretch, and then the leftmost place.
fn comes_before(one: Estimate, other: Estimate) -> Bool {
  claim if not result { is_behind(one, other.region.first(), other.floor.value()) }

  (a, b) = (one.region.first(), other.region.first())
  (one.floor.compare(other.floor), a.length(), a.from) < (0, b.length(), b.from)
}
