// How some loads that are carried show that others are.
part of carrying

// It's the same as building the proposed loads, and proposing this one instead.
pub proof fn same_as_built(arch: Structure, load: [Piece], built: Structure, multiple: Multiple) {
  require built.is_built_with(arch, load)
  claim carries_added(arch, load, multiple) == carries_growing(built, multiple)

  prove every thrust: Thrust {
    is_within_limits_under(arch, load, thrust.carrying(multiple))
      == built.is_within_limits(thrust.carrying(multiple))
  } by {
    same_limits(arch, load, built, thrust.carrying(multiple))
  }
}

proof fn same_limits(arch: Structure, load: [Piece], built: Structure, line: Values) {
  require built.is_built_with(arch, load)
  claim is_within_limits_under(arch, load, line) == built.is_within_limits(line)

  prove every joint in 0..arch.sections.size {
    arch.sections[joint].is_safe(beyond(line, total(load, joint)), arch.friction)
      == built.sections[joint].is_safe(line, built.friction)
  }
}

// A load, and how many times it's carried.
spec data Burden { load: [Piece], multiple: Multiple }

spec fn Burden.is_shown_by(self, thrust: Thrust, arch: Structure) -> Bool {
  is_within_limits_under(arch, @load, thrust.carrying(@multiple))
}

proof fn shown_by(arch: Structure, burden: Burden, thrust: Thrust) {
  require burden.is_shown_by(thrust, arch)
  claim carries_added(arch, burden.load, burden.multiple)
}

spec fn adds_up(k: Int, sum: Burden, m: Int, u: Burden, n: Int, v: Burden) -> Bool {
  k > 0
    and m >= 0
    and n >= 0
    and k * sum.multiple.denominator == m * u.multiple.denominator + n * v.multiple.denominator
    and is_mix(
      k * sum.multiple.numerator,
      sum.load,
      m * u.multiple.numerator,
      u.load,
      n * v.multiple.numerator,
      v.load,
    )
}

// Adding m times one line to n times another adds up both their loads and their shares of the
// arch's own weight.
proof fn lines_add(arch: Structure, k: Int, sum: Burden, m: Int, u: Burden, n: Int, v: Burden) {
  require carries_added(arch, u.load, u.multiple), carries_added(arch, v.load, v.multiple)
  require adds_up(k, sum, m, u, n, v)
  claim carries_added(arch, sum.load, sum.multiple)

  prove every one: Thrust {
    every other: Thrust {
      if u.is_shown_by(one, arch) and v.is_shown_by(other, arch) {
        carries_added(arch, sum.load, sum.multiple)
      }
    }
  } by {
    these_lines_add(arch, k, sum, m, u, n, v, one, other)
  }
}

proof fn these_lines_add(
  arch: Structure,
  k: Int,
  sum: Burden,
  m: Int,
  u: Burden,
  n: Int,
  v: Burden,
  one: Thrust,
  other: Thrust,
) {
  require u.is_shown_by(one, arch), v.is_shown_by(other, arch), adds_up(k, sum, m, u, n, v)
  claim carries_added(arch, sum.load, sum.multiple)

  (p, q) = (m * other.times, n * one.times)
  both = Thrust {
    a: p * one.a + q * other.a,
    b: p * one.b + q * other.b,
    c: p * one.c + q * other.c,
    times: k * one.times * other.times,
  }

  prove every joint, section in arch.sections {
    section.is_safe(beyond(both.carrying(sum.multiple), total(sum.load, joint)), arch.friction)
  } by {
    totals_mix(
      k * sum.multiple.numerator,
      sum.load,
      m * u.multiple.numerator,
      u.load,
      n * v.multiple.numerator,
      v.load,
      joint,
    )
    spec left = beyond(one.carrying(u.multiple), total(u.load, joint))
    spec right = beyond(other.carrying(v.multiple), total(v.load, joint))
    prove beyond(both.carrying(sum.multiple), total(sum.load, joint)) == blend(p, left, q, right)
    statics.safe_lines_blend(section, arch.friction, p, left, q, right)
  }

  // So the blended line carries the sum.
  shown_by(arch, sum, both)
}

proof fn totals_mix(k: Int, sum: [Piece], m: Int, u: [Piece], n: Int, v: [Piece], blocks: Int) {
  require is_mix(k, sum, m, u, n, v), 0 <= blocks <= sum.size
  claim is_piece_mix(k, total(sum, blocks), m, total(u, blocks), n, total(v, blocks))

  if blocks > 0 { totals_mix(k, sum, m, u, n, v, blocks - 1) }
}

pub proof fn carries_nothing(arch: Structure, load: [Piece], multiple: Multiple) {
  require load.size + 1 == arch.sections.size, multiple.denominator == 0
  require every piece in load { piece.force == 0 and piece.moment == 0 }
  claim carries_added(arch, load, multiple)

  prove every joint in 0..=load.size { total(load, joint) == Piece { force: 0, moment: 0 } }

  shown_by(arch, Burden { load, multiple }, Thrust { a: 0, b: 0, c: 0, times: 1 })
}

proof fn carries_none(arch: Structure, load: [Piece], line: Values) {
  require arch.is_safe(line), line.d == line.scale, load.size + 1 == arch.sections.size

  spec zero = Multiple { numerator: 0, denominator: 1 }
  claim carries_added(arch, load, zero)

  thrust = Thrust { a: line.a, b: line.b, c: line.c, times: line.scale }
  prove every joint in 0..=load.size { beyond(thrust.carrying(zero), total(load, joint)) == line }
  shown_by(arch, Burden { load, multiple: zero }, thrust)
}

pub proof fn carries_less(arch: Structure, load: [Piece], more: Multiple, less: Multiple) {
  require carries_proposed(arch), carries_added(arch, load, more), less.is_at_most(more)
  claim carries_added(arch, load, less)

  zero = Multiple { numerator: 0, denominator: 1 }
  prove every line: Values {
    if arch.is_safe(line) and line.d == line.scale { carries_added(arch, load, zero) }
  } by {
    carries_none(arch, load, line)
  }

  (light, heavy) = (Burden { load, multiple: less }, Burden { load, multiple: more })
  bare = Burden { load, multiple: zero }
  if more.numerator == 0 {
    lines_add(arch, 1, light, 0, heavy, less.denominator, bare)
  } else {
    spare = more.numerator * less.denominator - less.numerator * more.denominator
    lines_add(arch, more.numerator, light, less.numerator, heavy, spare, bare)
  }
}

pub proof fn carries_both(
  arch: Structure,
  sum: [Piece],
  u: [Piece],
  of_u: Multiple,
  v: [Piece],
  of_v: Multiple,
) {
  require carries_added(arch, u, of_u), carries_added(arch, v, of_v), is_mix(1, sum, 1, u, 1, v)
  claim carries_added(arch, sum, of_u.together(of_v))

  (one, other) = (Burden { load: u, multiple: of_u }, Burden { load: v, multiple: of_v })
  both = Burden { load: sum, multiple: of_u.together(of_v) }
  if of_u.numerator == 0 {
    // None of either is carried, so the first load's line will do.
    lines_add(arch, 1, both, 1, one, 0, other)
  } else {
    lines_add(arch, 1, both, of_v.numerator, one, of_u.numerator, other)
  }
}

pub proof fn carries_part(
  arch: Structure,
  part: [Piece],
  count: Int,
  whole: [Piece],
  multiple: Multiple,
) {
  require carries_added(arch, whole, multiple), count > 0, is_mix(count, part, 1, whole, 0, whole)
  claim carries_added(arch, part, multiple.times(count))

  known = Burden { load: whole, multiple }
  lines_add(arch, 1, Burden { load: part, multiple: multiple.times(count) }, 1, known, 0, known)
}

// By the law of the lever, the piece is a blend of nothing and the whole force at either end.
pub proof fn carries_between(
  arch: Structure,
  core: [Piece],
  multiple: Multiple,
  block: Int,
  span: Span,
  force: Int,
  piece: Piece,
) {
  require 0 <= block < core.size, is_within(piece, span, force)

  spec left = with_piece(core, block, point_at(span.from, force))
  spec right = with_piece(core, block, point_at(span.to, force))

  require carries_added(arch, core, multiple),
    carries_added(arch, left, multiple),
    carries_added(arch, right, multiple)

  spec load = with_piece(core, block, piece)
  claim carries_added(arch, load, multiple)

  if piece.force == 0 {
    // A piece with no force has no moment either.
    prove load == core
  } else if span.from == span.to {
    carries_blend(arch, multiple, load, piece.force, left, 0, right, force - piece.force, core)
  } else {
    (on_left, on_right) =
      (piece.force * span.to - piece.moment, piece.moment - piece.force * span.from)
    spare = (force - piece.force) * (span.to - span.from)
    carries_blend(arch, multiple, load, on_left, left, on_right, right, spare, core)
  }
}

// The load is l parts u, m parts v and n parts w.
proof fn carries_blend(
  arch: Structure,
  multiple: Multiple,
  load: [Piece],
  l: Int,
  u: [Piece],
  m: Int,
  v: [Piece],
  n: Int,
  w: [Piece],
) {
  require carries_added(arch, u, multiple),
    carries_added(arch, v, multiple),
    carries_added(arch, w, multiple)
  require l >= 0, m >= 0, n >= 0, l + m > 0, load.size == u.size == v.size == w.size
  require every i, piece in load {
    (l + m + n) * piece.force == l * u[i].force + m * v[i].force + n * w[i].force
      and (l + m + n) * piece.moment == l * u[i].moment + m * v[i].moment + n * w[i].moment
  }

  claim carries_added(arch, load, multiple)

  two = Burden {
    load: mix(l, u, m, v),
    multiple: Multiple { ..multiple, denominator: (l + m) * multiple.denominator },
  }

  lines_add(arch, 1, two, l, Burden { load: u, multiple }, m, Burden { load: v, multiple })
  lines_add(arch, l + m + n, Burden { load, multiple }, 1, two, n, Burden { load: w, multiple })
}
