// How placing one load changes each block's weights.
part of loading

// Each block has gained its share of the load, from these strips.
spec fn gained(
  after: [Weight],
  before: [Weight],
  load: Load,
  width: Width,
  strips: [Strip],
  skyline: Skyline,
) -> Bool {
  after.size == before.size and every block in 0..after.size {
    after[block].force == before[block].force + share(block, load, width, strips, skyline).force
      and after[block].moment
        == before[block].moment + share(block, load, width, strips, skyline).moment
  }
}

spec fn whole_piece(load: PointLoad) -> Piece {
  force = load.force.units * specks_per_newton
  Piece { force, moment: force * load.x.units }
}

proof fn only_one_strip_bears(
  load: PointLoad,
  width: Width,
  skyline: Skyline,
  at: Int,
  block: Int,
) {
  require 0 <= at < skyline.strips.size

  spec (strips, x) = (skyline.strips, load.x.units)

  require strips[at].from <= x <= strips[at].to, x < strips[at].to or at == strips.size - 1

  claim share(block, :point(load), width, strips, skyline)
    == if block == strips[at].block { whole_piece(load) } else { Piece { force: 0, moment: 0 } }

  strips_are_in_order(skyline)
  prove every i, strip in strips {
    i == at or piece(:point(load), width, strip, skyline) == Piece { force: 0, moment: 0 }
  }

  prove share(block, :point(load), width, strips[..at], skyline) == Piece { force: 0, moment: 0 }
  prove share(block, :point(load), width, strips[at + 1..], skyline)
    == Piece { force: 0, moment: 0 }
  prove strips == strips[..at] + [strips[at]] + strips[at + 1..]
}

pub proof fn shares_of_point(
  load: PointLoad,
  width: Width,
  skyline: Skyline,
  block_count: Int,
  at: Int,
) {
  require 0 <= at < skyline.strips.size

  spec (strip, x) = (skyline.strips[at], load.x.units)

  require strip.from <= x <= strip.to, x < strip.to or at == skyline.strips.size - 1

  claim every block, piece in shares(:point(load), width, skyline, block_count) {
    piece == if block == strip.block { whole_piece(load) } else { Piece { force: 0, moment: 0 } }
  } by {
    only_one_strip_bears(load, width, skyline, at, block)
  }
}

pub proof fn name_is_ignored(
  load: MovableLoad,
  one: Load,
  other: Load,
  width: Width,
  skyline: Skyline,
  block_count: Int,
) {
  require load.matches(one), load.matches(other), one.place() == other.place()
  claim shares(one, width, skyline, block_count) == shares(other, width, skyline, block_count)

  prove every strip: Strip {
    piece(one, width, strip, skyline) == piece(other, width, strip, skyline)
  }
}

// A spread load in whole units. Unlike one in a survey, it may have no length.
pub spec data Cover { force_per_mm: Int, span: Span }

spec fn Cover.piece(self, strip: Strip) -> Piece {
  (start, end) = (max(@span.from, strip.from), min(@span.to, strip.to))
  if start >= end { return Piece { force: 0, moment: 0 } }
  force = @force_per_mm * (end - start)
  Piece { force, moment: force * (start + end) / 2 }
}

spec fn Cover.share(self, block: Int, strips: [Strip]) -> Piece {
  own = strips.filter(strip => strip.block == block)
  Piece {
    force: own.sum(strip => @piece(strip).force),
    moment: own.sum(strip => @piece(strip).moment),
  }
}

pub spec fn Cover.shares(self, skyline: Skyline, block_count: Int) -> [Piece] {
  range_list(0, block_count).map(block => @share(block, skyline.strips))
}

pub proof fn shares_of_spread(
  load: SpreadLoad,
  width: Width,
  skyline: Skyline,
  block_count: Int,
  cover: Cover,
) {
  require cover.force_per_mm == exact_force_per_mm(load, width)
  require cover.span.from == load.from.units, cover.span.to == load.to.units
  claim shares(:spread(load), width, skyline, block_count) == cover.shares(skyline, block_count)

  prove every strip: Strip {
    piece(:spread(load), width, strip, skyline) == cover.piece(strip)
  }
}

// One end of a stretch has moved outward, within the span.
pub spec fn has_grown(before: Span, after: Span, span: Span) -> Bool {
  (before.from == after.from and span.from <= before.to <= after.to <= span.to)
    or (before.to == after.to and span.from <= after.from <= before.from <= span.to)
}

// What's gained weighs no more than a load from `from` to `to` would, and acts between them.
pub spec fn gains_within(
  before: Piece,
  after: Piece,
  force_per_mm: Int,
  from: Int,
  to: Int,
) -> Bool {
  (force, moment) = (after.force - before.force, after.moment - before.moment)
  0 <= force <= force_per_mm * (to - from) and force * from <= moment <= force * to
}

proof fn piece_grows(force_per_mm: Int, before: Span, after: Span, span: Span, strip: Strip) {
  require force_per_mm > 0, has_grown(before, after, span)

  spec (from, to) = (max(strip.from, span.from), min(strip.to, span.to))
  spec small = Cover { force_per_mm, span: before }.piece(strip)
  spec large = Cover { force_per_mm, span: after }.piece(strip)
  claim if from > to { small == large } else { gains_within(small, large, force_per_mm, from, to) }

  (a, b) = (after.from.clamp(strip.from, strip.to), before.from.clamp(strip.from, strip.to))
  (c, d) = (before.to.clamp(strip.from, strip.to), after.to.clamp(strip.from, strip.to))
  if a < b {
    cuts_join(force_per_mm, a, b, c)
    gain_widens(small, large, force_per_mm, a, b, from, to)
  } else if c < d {
    cuts_join(force_per_mm, b, c, d)
    gain_widens(small, large, force_per_mm, c, d, from, to)
  }
}

spec fn cut(force_per_mm: Int, start: Int, end: Int) -> Piece {
  force = force_per_mm * (end - start)
  Piece { force, moment: force * (start + end) / 2 }
}

proof fn cuts_join(force_per_mm: Int, a: Int, b: Int, c: Int) {
  require force_per_mm > 0, a <= b <= c
  claim if b < c {
    gains_within(cut(force_per_mm, a, b), cut(force_per_mm, a, c), force_per_mm, b, c)
  }

  claim if a < b {
    gains_within(cut(force_per_mm, b, c), cut(force_per_mm, a, c), force_per_mm, a, b)
  }
}

proof fn gain_widens(
  small: Piece,
  large: Piece,
  force_per_mm: Int,
  a: Int,
  b: Int,
  from: Int,
  to: Int,
) {
  require force_per_mm > 0, gains_within(small, large, force_per_mm, a, b), from <= a, b <= to
  claim gains_within(small, large, force_per_mm, from, to)
}

spec fn added(one: Piece, other: Piece) -> Piece {
  Piece { force: one.force + other.force, moment: one.moment + other.moment }
}

// One gain is from a to b, and the other from c to d.
proof fn gains_add(a: Piece, b: Piece, c: Piece, d: Piece, force_per_mm: Int, from: Int, to: Int) {
  require gains_within(a, b, force_per_mm, from, to), gains_within(c, d, force_per_mm, from, to)
  require b.force - a.force + d.force - c.force <= force_per_mm * (to - from)
  claim gains_within(added(a, c), added(b, d), force_per_mm, from, to)
}

proof fn share_grows(
  force_per_mm: Int,
  before: Span,
  after: Span,
  span: Span,
  skyline: Skyline,
  block: Int,
  back: Span,
  done: Int,
) {
  require force_per_mm > 0, has_grown(before, after, span), 0 <= done <= skyline.strips.size
  require every strip in skyline.strips {
    if strip.block == block and max(strip.from, span.from) <= min(strip.to, span.to) {
      back.from <= max(strip.from, span.from) and min(strip.to, span.to) <= back.to
    }
  }

  spec (small, large) = (Cover { force_per_mm, span: before }, Cover { force_per_mm, span: after })
  spec strips = skyline.strips[..done]
  spec end = if done == 0 { back.from } else { strips[done - 1].to.clamp(back.from, back.to) }
  claim gains_within(
    small.share(block, strips),
    large.share(block, strips),
    force_per_mm,
    back.from,
    end,
  )

  if done > 0 {
    share_grows(force_per_mm, before, after, span, skyline, block, back, done - 1)
    (strip, earlier) = (skyline.strips[done - 1], skyline.strips[..done - 1])
    start = if done == 1 { back.from } else { strip.from.clamp(back.from, back.to) }
    gain_widens(
      small.share(block, earlier),
      large.share(block, earlier),
      force_per_mm,
      back.from,
      start,
      back.from,
      end,
    )
    prove strips == earlier + [strip]
    piece_grows(force_per_mm, before, after, span, strip)
    (from, to) = (max(strip.from, span.from), min(strip.to, span.to))
    if strip.block == block and from <= to {
      gain_widens(small.piece(strip), large.piece(strip), force_per_mm, from, to, start, end)
      gain_widens(small.piece(strip), large.piece(strip), force_per_mm, from, to, back.from, end)
      gains_add(
        small.share(block, earlier),
        large.share(block, earlier),
        small.piece(strip),
        large.piece(strip),
        force_per_mm,
        back.from,
        end,
      )
      prove small.share(block, strips) == added(small.share(block, earlier), small.piece(strip))
      prove large.share(block, strips) == added(large.share(block, earlier), large.piece(strip))
    } else {
      prove small.share(block, strips).force - small.share(block, earlier).force
        == large.share(block, strips).force - large.share(block, earlier).force
      prove small.share(block, strips).moment - small.share(block, earlier).moment
        == large.share(block, strips).moment - large.share(block, earlier).moment
    }
  }
}

// As a stretch grows within a span, each block gains only what fits on its back there.
pub proof fn shares_grow(
  force_per_mm: Int,
  before: Span,
  after: Span,
  span: Span,
  skyline: Skyline,
  backs: [Span?],
  block: Int,
) {
  require force_per_mm > 0, has_grown(before, after, span), 0 <= block < backs.size
  require every strip in skyline.strips { strip.is_listed(span, backs) }

  spec small = Cover { force_per_mm, span: before }.shares(skyline, backs.size)[block]
  spec large = Cover { force_per_mm, span: after }.shares(skyline, backs.size)[block]
  spec back = backs[block] else Span { from: 0, to: 0 }
  claim gains_within(small, large, force_per_mm, back.from, back.to)

  share_grows(force_per_mm, before, after, span, skyline, block, back, skyline.strips.size)
  end = skyline.strips[skyline.strips.size - 1].to.clamp(back.from, back.to)
  gain_widens(small, large, force_per_mm, back.from, end, back.from, back.to)
}
