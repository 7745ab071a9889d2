// Surveys that the tests share.
import ./survey { Survey }

// Two blocks that lean together over a 4 m span, simple enough to work by hand.
pub fn gable() -> Survey {
  Survey {
    inner: [(0, 0), (2, 2), (4, 0)],
    outer: [(-1, 0), (2, 3), (5, 0)],
    joints: [(1, 1), (2, 2), (3, 3)],
  }
}
