// Finds the worst place for a movable load.
import ./refusal { Refusal }
import ./skyline { Skyline }
import ./survey { MovableLoad }

pub fn check_ranges(loads: [MovableLoad], skyline: Skyline) {
  for load in loads {
    if load.range().from < skyline.left() or load.range().to > skyline.right() {
      fail Refusal.load_off_masonry(load.title(), skyline.left(), skyline.right())
    }
  }
}
