import ./samples { flat, semicircle }
import ./survey { Survey }

fn warnings_for(survey: Survey) -> List<Warning> { find_all(Assessment(survey)) }

test "a semicircle needs more than five blocks" {
  expect warnings_for(semicircle(2, 0.3, 7)) == []
  expect warnings_for(semicircle(2, 0.3, 5)) == List.filled_by(5, i => Warning.sharp_turn(i + 1))
}

test "a block that turns right round is warned of, though its joints are in line" {
  expect warnings_for(Survey { ..semicircle(2, 0.3, 7), joints: [(1, 1), (8, 8)] })
    == [:sharp_turn(1)]
}

test "a leaning joint turns one block each way" {
  expect warnings_for(flat()) == []
  expect warnings_for(Survey { ..flat(), outer: [(0, 1), (each(1.4, 2.6), 1), (4, 1)] })
    == [:sharp_turn(1), :sharp_turn(2)]
}
