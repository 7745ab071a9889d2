// What it means for an arch to carry an added load, on top of the existing and proposed ones. A
// load here is a Piece for each block. All of this is for claims, and none of it runs.
part proofs/carrying

import ./collapse { Thrust, carries_growing }
import ./factor { Multiple }
import ./geometry { Span }
import ./linear { Values, blend }
import ./loading { Piece }
import ./statics { Section, Structure }

// Some line keeps within every joint's limits, under this multiple of the load.
pub spec fn carries_added(arch: Structure, load: [Piece], multiple: Multiple) -> Bool {
  opaque

  claim if result { load.size + 1 == arch.sections.size }

  any thrust: Thrust {
    is_within_limits_under(arch, load, thrust.carrying(multiple))
  }
}

// The line's `d` multiplies the added load.
spec fn is_within_limits_under(arch: Structure, load: [Piece], line: Values) -> Bool {
  load.size + 1 == arch.sections.size and every joint, section in arch.sections {
    section.is_safe(beyond(line, total(load, joint)), arch.friction)
  }
}

spec fn total(load: [Piece], blocks: Int) -> Piece {
  require 0 <= blocks <= load.size

  Piece {
    force: load[..blocks].sum(piece => piece.force),
    moment: load[..blocks].sum(piece => piece.moment),
  }
}

// Once it has passed this much of the added load, it goes on as this line does under just the
// proposed loads.
spec fn beyond(line: Values, passed: Piece) -> Values {
  Values {
    ..line,
    b: line.b - passed.force * line.d,
    c: line.c - passed.moment * line.d,
    d: line.scale,
  }
}

// The arch carries the existing and proposed loads together. It may still fall today, without the
// proposed ones.
pub spec fn carries_proposed(arch: Structure) -> Bool {
  any line: Values { arch.is_safe(line) and line.d == line.scale }
}

// On each block, k times `sum` is m times u, plus n times v.
pub spec fn is_mix(k: Int, sum: [Piece], m: Int, u: [Piece], n: Int, v: [Piece]) -> Bool {
  sum.size == u.size == v.size
    and every block, piece in sum { is_piece_mix(k, piece, m, u[block], n, v[block]) }
}

pub spec fn is_piece_mix(k: Int, sum: Piece, m: Int, u: Piece, n: Int, v: Piece) -> Bool {
  k * sum.force == m * u.force + n * v.force and k * sum.moment == m * u.moment + n * v.moment
}

// Returns m times u, plus n times v.
pub spec fn mix(m: Int, u: [Piece], n: Int, v: [Piece]) -> [Piece] {
  require u.size == v.size
  claim is_mix(1, result, m, u, n, v)

  range_list(0, u.size).map(block => Piece {
    force: m * u[block].force + n * v[block].force,
    moment: m * u[block].moment + n * v[block].moment,
  })
}

pub spec fn with_piece(load: [Piece], block: Int, piece: Piece) -> [Piece] {
  require 0 <= block < load.size

  load.with_item_at(block, Piece {
    force: load[block].force + piece.force,
    moment: load[block].moment + piece.moment,
  })
}

pub spec fn point_at(x: Int, force: Int) -> Piece { Piece { force, moment: force * x } }

// It weighs no more than `force`, and acts within the span.
pub spec fn is_within(piece: Piece, span: Span, force: Int) -> Bool {
  0 <= piece.force <= force and piece.force * span.from <= piece.moment <= piece.force * span.to
}
