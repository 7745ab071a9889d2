import ./samples { flat, gable, post, semicircle, structure_of }
import ./sites { Site }
import ./survey { Bed, Stone, Survey }
import ./weight { specks_per_newton }

fn today(survey: Survey) -> Verdict { judge(structure_of(survey), :today) }

fn newtons(extreme: Extreme) -> Int? {
  if not extreme.is_limit { return none }
  (try extreme.line.a.div_rounded(
    extreme.line.scale.mul_int(specks_per_newton),
    :half_even,
  )).to_int()
}

fn pushes(verdict: Verdict) -> (Int?, Int?) {
  :stands(least, greatest) = verdict else panic("it should stand")
  (newtons(least), newtons(greatest))
}

test "the gable's pushes match moments taken by hand" {
  // 50 kN × 0.7333 m / 3 m, and 50 kN × 1.7333 m / 2 m.
  expect pushes(today(gable())) == (12_222, 43_333)

  // Each half also carries 15 kN, at 1 m from its inner foot.
  loaded = structure_of(Survey { ..gable(), proposed_loads: [post(1, 15), post(3, 15)] })
  expect pushes(judge(loaded, :proposed)) == (17_222, 58_333)
  expect pushes(judge(loaded, :today)) == (12_222, 43_333)
}

test "friction caps the push, and with too little the feet slide" {
  expect pushes(today(Survey { ..gable(), stone: Stone { unit_weight: 20, friction: 0.245 } }))
    == (12_222, 12_250)

  // As a foot slides out, the halves tip on their inner edges and the crown drops.
  expect today(Survey { ..gable(), stone: Stone { unit_weight: 20, friction: 0.244 } }) == :falls([
    Failure { joint: 0, mode: :hinges_inner },
    Failure { joint: 1, mode: :hinges_outer },
    Failure { joint: 2, mode: :hinges_inner },
    Failure { joint: 2, mode: :slides },
  ])
}

test "a flat arch has no greatest push" {
  // The least is W L / 8 d, which is 80 kN × 4 m / 8 m.
  expect pushes(today(flat())) == (40_000, none)
}

test "a column that's wedged between its springings has no least push either" {
  // It can be pressed without limit, and friction then holds a push of any size either way.
  column = Survey {
    ..gable(),
    inner: [(0, 0), (0.1, 2)],
    outer: [(-1, 0), (-0.9, 2)],
    joints: [(1, 1), (2, 2)],
  }

  expect pushes(today(column)) == (none, none)
}

test "a semicircle needs Milankovitch's thickness, 0.1075 of its radius" {
  expect today(semicircle(100, 10.76, 180)) is :stands(_, _)
  expect today(semicircle(100, 10.73, 180)) is :falls(_)
}

test "a sound arch falls if its pier is too tall to take the push" {
  // About its outer foot, a pier of height h resists 50 × 1.733 + 10 h, and the crown can give the
  // least push a lever of 3 + h. So it overturns when h is over 22.5 m.
  expect today(Survey {
    ..gable(),
    left_pier: [Bed { level: -22.4, inner: 0, outer: -1 }],
    right_pier: [Bed { level: -22.4, inner: 4, outer: 5 }],
  }) is :stands(_, _)

  expect today(Survey {
    ..gable(),
    left_pier: [Bed { level: -22.6, inner: 0, outer: -1 }],
    right_pier: [Bed { level: -22.6, inner: 4, outer: 5 }],
  }) is :falls(_)
}

test "a thin ring falls today on four hinges, whatever is proposed for it" {
  ring = Survey { ..semicircle(2.05, 0.1, 12), stone: Stone { unit_weight: 22, friction: 0.6 } }
  :falls(failures) =
    today(Survey { ..ring, proposed_loads: [post(0, 10)] }) else panic("it's too thin to stand")
  expect failures.size == 4
  expect today(ring) == :falls(failures)
}

test "what's found for today doesn't depend on what's proposed" (site: Site) {
  survey = site.survey()
  expect today(survey) == today(Survey { ..survey, proposed_loads: [] })
}
