// Finds the worst place for a movable load.
import ./carrying { stands }
import ./collapse { Collapse }
import ./factor { Factor }
import ./geometry { Span }
import ./linear { Vector }
import ./refusal { Refusal }
import ./region { Region }
import ./skyline { Skyline }
import ./statics { Failure }
import ./survey { MovableLoad }
import ./trial { Estimate, Trial }

pub type Worst =
  | falls_without_it
  | at(place: Span, line: Vector, failures: List<Failure>)
  | out_of_reach  // No multiple of it makes the arch hinge or slide, at any place.

// Whether the arch carries the load as it was entered, wherever it's put.
pub fn Worst.stands(self) -> Bool {
  match self {
    :falls_without_it => false
    :at(_, line, _) => line.d.compare(line.scale) >= 0
    :out_of_reach => true
  }
}

pub fn check_ranges(loads: [MovableLoad], skyline: Skyline) {
  for load in loads {
    if load.range().from < skyline.left() or load.range().to > skyline.right() {
      fail Refusal.load_off_masonry(load.title(), skyline.left(), skyline.right())
    }
  }
}

pub fn Worst.find(trial: Trial) -> Worst {
  proved require stands(trial.structure)

  weakest = search(trial)
  if weakest.floor.is_unlimited() { return :out_of_reach }

  place = weakest.region.first()
  match Collapse.find(trial.structure_at(place)) {
    :at(line, failures) if Factor.carried_by(line).compare(weakest.floor) == 0 =>
      :at(place, line, failures)
    else => panic("a single place's floor is its collapse factor")
  }
}

// Keeps splitting the region that may hold the worst place, until that's a single place or can't
// collapse. No place is ever dropped, and the other regions just wait behind it.
fn search(trial: Trial) -> Estimate {
  proved require stands(trial.structure)

  var tight = List<Size>(), waiting = Heap<Estimate>()
  var weakest = trial.estimate(Region.of(trial.load), edit tight)
  while not (weakest.region.is_one_place() or weakest.floor.is_unlimited()) {
    for part in weakest.region.split(weakest.end) {
      waiting.push(trial.estimate(part, edit tight), comes_before)
    }

    weakest = waiting.pop(comes_before) else panic("a region has parts")
  }

  weakest
}

// The least factor comes first, then the shortest stretch, and then the leftmost place.
fn comes_before(one: Estimate, other: Estimate) -> Bool {
  (a, b) = (one.region.first(), other.region.first())
  (one.floor.compare(other.floor), a.length(), a.from) < (0, b.length(), b.from)
}
