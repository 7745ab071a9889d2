import ./samples { flat, gable, post }
import ./survey { Stone, Survey }

fn overloaded_gable() -> Survey {
  Survey {
    ..gable(),
    stone: Stone { unit_weight: 20, friction: 0.4 },
    proposed_loads: [post(1.5, 100), post(2.5, 100)],
  }
}

test "the report gives each verdict, the pushes and the collapse load" {
  report = text(Assessment(overloaded_gable()))
  expect report.starts_with("""
    Today, the arch STANDS.
      Least outward push:    12.22 kN
      Greatest outward push: 20.00 kN

    With the proposed 200.00 kN, the arch FALLS. One way that it can give:
    """)
  expect report.contains("""
    Collapse load: 155.55 kN, which is 0.777 times the proposed loads.
      arch joint 1  hinges on its inner edge, at (0.000, 0.000)
      arch joint 1  slides
      arch joint 2  hinges on its outer edge, at (2.000, 3.000)
      arch joint 3  hinges on its inner edge, at (4.000, 0.000)
      arch joint 3  slides
      Caution: an arch that fails by sliding may give way under less than this.
    """)
}

test "the report says why a figure is missing" {
  expect text(Assessment(gable())).contains("No loads are proposed")

  wedged = text(Assessment(Survey { ..flat(), proposed_loads: [post(1, 1)] }))
  expect wedged.contains("Greatest outward push: no limit short of crushing")
  expect wedged.contains("Collapse load: no multiple of the proposed loads")

  slippery = Survey { ..overloaded_gable(), stone: Stone { unit_weight: 20, friction: 0.1 } }
  expect text(Assessment(slippery)).contains("Collapse load: none can be given")
}
