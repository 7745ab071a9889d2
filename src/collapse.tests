import ./samples { flat, gable, post, semicircle, structure_of }
import ./statics { Mode }
import ./survey { Kilonewtons, Metres, Stone, Survey }

fn collapse_of(survey: Survey) -> Collapse { Collapse.find(structure_of(survey)) }

fn Collapse.factor(self) -> F64? {
  :at(line, _) = self else return none
  line.d.divide_to_float(line.scale)
}

fn Collapse.modes(self) -> List<Mode> {
  :at(_, failures) = self else return []
  failures.map(failure => failure.mode)
}

test "loads near the gable's crown push its feet out" {
  // The least push is (36.67 + 1.5 P) / 3, and the feet can hold 0.4 (50 + P).
  collapse = collapse_of(Survey {
    ..gable(),
    stone: Stone { unit_weight: 20, friction: 0.4 },
    proposed_loads: [post(1.5, 1), post(2.5, 1)],
  })

  expect collapse.factor()?.to_fixed(4) == "77.7778"
  expect collapse.modes() == [:hinges_inner, :slides, :hinges_outer, :hinges_inner, :slides]
}

test "a load over the crown's joint is all on one block, so it shears that joint" {
  collapse = collapse_of(Survey {
    ..gable(),
    stone: Stone { unit_weight: 20, friction: 0.5 },
    proposed_loads: [post(2, 1)],
  })

  expect collapse is :at(_, failures) and failures.has(Failure { joint: 1, mode: :slides })
}

test "a load on one side makes four hinges, and one on the crown makes five" {
  arch = semicircle(2, 0.3, 12)
  expect collapse_of(Survey { ..arch, proposed_loads: [post(-1, 1)] }).modes()
    == [:hinges_inner, :hinges_outer, :hinges_inner, :hinges_outer]
  expect collapse_of(Survey { ..arch, proposed_loads: [post(0, 1)] }).modes()
    == [:hinges_outer, :hinges_inner, :hinges_outer, :hinges_inner, :hinges_outer]
}

test "a flat arch between solid abutments can't be made to hinge" {
  expect collapse_of(Survey { ..flat(), proposed_loads: [post(1, 1)] }) is :out_of_reach
}

test "an arch that needs the new loads to stand has no collapse load" {
  survey = Survey {
    ..gable(),
    stone: Stone { unit_weight: 20, friction: 0.2 },
    proposed_loads: [post(0, 20), post(4, 20)],
  }

  expect judge(structure_of(survey), :proposed) is :stands(_, _)
  expect collapse_of(survey) is :already
}

// A hinge, with the moments about it of the weights on its left.
data Hinge { x: F64, y: F64, opening: F64, permanent: F64, growing: F64 }

fn possible_hinges(structure: Structure) -> List<Hinge> {
  structure.sections.flat_map(section => {
    [(section.face.from, -1.0), (section.face.to, 1.0)].map(((at, opening)) => Hinge {
      x: F64(at.x),
      y: F64(at.y),
      opening,
      permanent: F64(section.permanent.moment - section.permanent.force * at.x),
      growing: F64(section.growing.moment - section.growing.force * at.x),
    })
  })
}

fn area(a: Hinge, b: Hinge, c: Hinge) -> F64 {
  (b.x - a.x) * (c.y - a.y) - (b.y - a.y) * (c.x - a.x)
}

// The load factor at which these hinges move, by virtual work.
fn mechanism_factor(a: Hinge, b: Hinge, c: Hinge, d: Hinge) -> F64? {
  // These turns are the only ones that leave both feet where they are.
  turns = [(a, area(b, c, d)), (b, -area(a, c, d)), (c, area(a, b, d)), (d, -area(a, b, c))]
  sense = try [1.0, -1.0].first_where(
    way => turns.all(((hinge, turn)) => way * turn * hinge.opening >= 0)
  )
  driving = turns.sum(((hinge, turn)) => sense * turn * hinge.growing)
  if driving <= 0 { return none }
  -turns.sum(((hinge, turn)) => sense * turn * hinge.permanent) / driving
}

fn weakest_mechanism(structure: Structure) -> F64? {
  hinges = possible_hinges(structure)
  var factors = List<F64>()
  for i, a in hinges {
    for j, b in hinges[..i] {
      for k, c in hinges[..j] {
        factors.append(hinges[..k].filter_map(d => mechanism_factor(a, b, c, d)))
      }
    }
  }

  factors.min_by(factor => factor)
}

type Blocks = Int where 4 <= it <= 9
type Thickness = Int where 240 <= it <= 450
type Place = Int where -1500 <= it <= 1500

test "the collapse load is that of the weakest four hinges" (
  blocks: Blocks,
  mm: Thickness,
  x: Place,
) {
  structure = structure_of(Survey {
    ..semicircle(2, F64(mm) / 1000, blocks),
    stone: Stone { unit_weight: 20, friction: 1000 },
    proposed_loads: [post(Metres.units(x), 1)],
  })

  match (Collapse.find(structure).factor(), weakest_mechanism(structure)) {
    (some(found), some(expected)) => expect (found / expected - 1).abs() < 1e-9
    (found, expected) => expect found == expected
  }
}

test "it stands at the collapse load, and falls under one newton more" (
  blocks: Blocks,
  mm: Thickness,
  x: Place,
) {
  arch = semicircle(2, F64(mm) / 1000, blocks)
  factor = collapse_of(Survey { ..arch, proposed_loads: [post(Metres.units(x), 0.001)] }).factor()
    else return
  newtons = factor.floor().to_int() else panic("it's finite")
  for extra in 0..=1 {
    load = post(Metres.units(x), Kilonewtons.units(newtons + extra))
    verdict = judge(structure_of(Survey { ..arch, proposed_loads: [load] }), :proposed)
    expect (verdict is :stands(_, _)) == (extra == 0)
  }
}

test "the factor alone is the collapse's, whatever was solved before" (
  blocks: Blocks,
  mm: Thickness,
  places: [Place; 4],
) {
  arch = semicircle(2, F64(mm) / 1000, blocks)
  var tight = List<Size>()
  for x in places {
    structure = structure_of(Survey { ..arch, proposed_loads: [post(Metres.units(x), 1)] })
    expected = match Collapse.find(structure) {
      :at(line, _) => Factor.carried_by(line)
      :out_of_reach => Factor.unlimited()
      :already => panic("a ring this thick stands")
    }

    expect find_factor(structure, edit tight).compare(expected) == 0
  }
}
