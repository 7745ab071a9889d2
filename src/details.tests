import ./samples { bath, gable, semicircle }
import ./survey { Survey }

test "the tables give each block's weights, and each line's path" {
  // The feet use 12.22 / 50 and 43.33 / 50 of their friction.
  expect text(Assessment(gable())).lines().first_items(9).join("\n") == """
    Weights in kN   stone  fill  existing  proposed
    arch block 1    50.00  0.00      0.00      0.00
    arch block 2    50.00  0.00      0.00      0.00
    total          100.00  0.00      0.00      0.00

    Thrust lines  today least  today most
    arch joint 1      0%  24%   100%  87%
    arch joint 2    100%   0%     0%   0%
    arch joint 3      0%  24%   100%  87%
    """
}

test "a movable load leaves the tables as they are" {
  arch = semicircle(2, 0.3, 12)
  expect text(Assessment(Survey { ..arch, movable_loads: [bath(-2, 2, 1)] }))
    == text(Assessment(arch))
}
