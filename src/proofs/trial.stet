// Why the probes show a factor that's safe for every place in a region.
part of trial

spec fn Trial.exact_unit_force(self) -> Int {
  claim result > 0

  match @load {
    :point(point) => point.force.units * specks_per_newton
    :spread(spread) => loading.exact_force_per_mm(spread, @width)
  }
}

// The core is carried together with up to `force`, anywhere on this part of the block's back.
spec fn Trial.has_room(
  self,
  core: [Piece],
  block: Int,
  back: Span,
  force: Int,
  multiple: Multiple,
) -> Bool {
  0 <= block < core.size and every piece: Piece {
    if carrying.is_within(piece, back, force) {
      carries_added(@structure, with_piece(core, block, piece), multiple)
    }
  }
}

proof fn probes_show_room(
  trial: Trial,
  core: [Piece],
  block: Int,
  back: Span,
  force: Int,
  multiple: Multiple,
) {
  require 0 <= block < core.size, carries_added(trial.structure, core, multiple)
  require carries_added(
    trial.structure,
    with_piece(core, block, point_at(back.from, force)),
    multiple,
  )
  require carries_added(
    trial.structure,
    with_piece(core, block, point_at(back.to, force)),
    multiple,
  )
  claim trial.has_room(core, block, back, force, multiple)

  prove every piece: Piece {
    if carrying.is_within(piece, back, force) {
      carries_added(trial.structure, with_piece(core, block, piece), multiple)
    }
  } by {
    carrying.carries_between(trial.structure, core, multiple, block, back, force, piece)
  }
}

proof fn room_for_less(trial: Trial, core: [Piece], force: Int, more: Multiple, less: Multiple) {
  require carries_proposed(trial.structure), less.is_at_most(more)
  claim every block in 0..core.size {
    every back: Span {
      if trial.has_room(core, block, back, force, more) {
        trial.has_room(core, block, back, force, less)
      }
    }
  } by {
    prove every piece: Piece {
      if carrying.is_within(piece, back, force) {
        carries_added(trial.structure, with_piece(core, block, piece), less)
      }
    } by {
      carrying.carries_less(trial.structure, with_piece(core, block, piece), more, less)
    }
  }
}

spec fn Trial.is_nothing(self, load: [Piece]) -> Bool {
  load.size + 1 == @structure.sections.size
    and every piece in load { piece == Piece { force: 0, moment: 0 } }
}

proof fn point_is_carried(
  trial: Trial,
  nothing: [Piece],
  span: Span,
  backs: [Span?],
  placed: Load,
  multiple: Multiple,
) {
  require trial.is_nothing(nothing),
    trial.load.matches(placed),
    Region.points(span).has(placed.place())
  require trial.skyline.left() <= span.from, span.to <= trial.skyline.right()
  require every strip in trial.skyline.strips { strip.is_listed(span, backs) }
  require every block in 0..backs.size {
    if backs[block] is some(back) {
      trial.has_room(nothing, block, back, trial.exact_unit_force(), multiple)
    }
  }

  claim trial.carries(placed, multiple)

  :point(point) = placed else return
  at = strip_under(trial.skyline, point.x.units, trial.skyline.strips.size - 1)
  strip = trial.skyline.strips[at]
  piece = point_at(point.x.units, trial.exact_unit_force())
  loading.shares_of_point(point, trial.width, trial.skyline, nothing.size, at)
  prove backs[strip.block] is some(back)
    and carrying.is_within(piece, back, trial.exact_unit_force())
  prove trial.shares(placed) == with_piece(nothing, strip.block, piece)
}

// The last strip, up to the one at `last`, that begins by x.
spec fn strip_under(skyline: Skyline, x: Int, last: Int) -> Int {
  require 0 <= last < skyline.strips.size
  claim 0 <= result <= last
  claim result == 0 or skyline.strips[result].from <= x
  claim result == last or x < skyline.strips[result].to

  if last == 0 or skyline.strips[last].from <= x { last } else { strip_under(skyline, x, last - 1) }
}

spec data Growth { before: Span, after: Span }

spec fn Growth.is_in(self, span: Span) -> Bool { has_grown(@before, @after, span) }

spec fn Trial.spread_over(self, span: Span) -> [Piece] {
  Cover { force_per_mm: @exact_unit_force(), span }.shares(@skyline, @structure.sections.size - 1)
}

spec fn Trial.gain(self, growth: Growth) -> [Piece] {
  mix(1, @spread_over(growth.after), -1, @spread_over(growth.before))
}

// The core is carried together with `times` whatever a stretch gains as it grows within the span.
spec fn Trial.can_grow(self, core: [Piece], span: Span, times: Int, multiple: Multiple) -> Bool {
  core.size + 1 == @structure.sections.size and every growth: Growth {
    if growth.is_in(span) {
      carries_added(@structure, mix(1, core, times, @gain(growth)), multiple)
    }
  }
}

// Adds up, a block at a time, the core and `times` what that block gains.
spec data Tally { core: [Piece], span: Span, backs: [Span?], times: Int }

spec fn Tally.fits(self, trial: Trial) -> Bool {
  @times >= 0
    and @core.size == @backs.size == trial.structure.sections.size - 1
    and every strip in trial.skyline.strips { strip.is_listed(@span, @backs) }
}

spec fn Tally.total(self, gain: [Piece], done: Int) -> [Piece] {
  require 0 <= done <= @backs.size, gain.size == @core.size

  gained = range_list(0, gain.size)
    .map(block => if block < done { gain[block] } else { Piece { force: 0, moment: 0 } })
  mix(@backs[..done].count(slot => slot is not none), @core, @times, gained)
}

spec fn Tally.is_carried(self, trial: Trial, done: Int, multiple: Multiple) -> Bool {
  @fits(trial) and 0 <= done <= @backs.size and every growth: Growth {
    if growth.is_in(@span) {
      carries_added(trial.structure, @total(trial.gain(growth), done), multiple)
    }
  }
}

proof fn tally_starts(trial: Trial, tally: Tally, multiple: Multiple) {
  require tally.fits(trial), multiple.denominator == 0
  claim tally.is_carried(trial, 0, multiple)

  prove every growth: Growth {
    carries_added(trial.structure, tally.total(trial.gain(growth), 0), multiple)
  } by {
    carrying.carries_nothing(trial.structure, tally.total(trial.gain(growth), 0), multiple)
  }
}

proof fn gain_fits(trial: Trial, tally: Tally, block: Int, growth: Growth) {
  require tally.fits(trial), 0 <= block < tally.backs.size, growth.is_in(tally.span)

  spec back = tally.backs[block] else Span { from: 0, to: 0 }
  claim carrying.is_within(
    trial.gain(growth)[block],
    back,
    trial.exact_unit_force() * (back.to - back.from),
  )

  loading.shares_grow(
    trial.exact_unit_force(),
    growth.before,
    growth.after,
    tally.span,
    trial.skyline,
    tally.backs,
    block,
  )
}

spec fn scaled(piece: Piece, times: Int) -> Piece {
  Piece { force: times * piece.force, moment: times * piece.moment }
}

proof fn scaled_is_within(piece: Piece, back: Span, force: Int, times: Int) {
  require carrying.is_within(piece, back, force), times >= 0
  claim carrying.is_within(scaled(piece, times), back, times * force)
}

proof fn tally_skips(trial: Trial, tally: Tally, block: Int, multiple: Multiple) {
  require tally.is_carried(trial, block, multiple), block < tally.backs.size
  claim if tally.backs[block] is none { tally.is_carried(trial, block + 1, multiple) }

  if tally.backs[block] is not none { return }
  prove every growth: Growth {
    if growth.is_in(tally.span) {
      carries_added(trial.structure, tally.total(trial.gain(growth), block + 1), multiple)
    }
  } by {
    gain_fits(trial, tally, block, growth)
  }
}

proof fn tally_grows(
  trial: Trial,
  tally: Tally,
  block: Int,
  back: Span,
  so_far: Multiple,
  probed: Multiple,
) {
  require tally.is_carried(trial, block, so_far),
    block < tally.backs.size,
    tally.backs[block] == back

  spec force = trial.exact_unit_force() * (back.to - back.from)

  require trial.has_room(tally.core, block, back, tally.times * force, probed)

  claim tally.is_carried(trial, block + 1, so_far.together(probed))

  prove every growth: Growth {
    if growth.is_in(tally.span) {
      carries_added(
        trial.structure,
        tally.total(trial.gain(growth), block + 1),
        so_far.together(probed),
      )
    }
  } by {
    spec gain = trial.gain(growth)
    spec added = with_piece(tally.core, block, scaled(gain[block], tally.times))
    gain_fits(trial, tally, block, growth)
    scaled_is_within(gain[block], back, force, tally.times)
    carrying.carries_both(
      trial.structure,
      tally.total(gain, block + 1),
      tally.total(gain, block),
      so_far,
      added,
      probed,
    )
  }
}

proof fn tally_ends(trial: Trial, tally: Tally, times: Int, count: Int, multiple: Multiple) {
  require tally.is_carried(trial, tally.backs.size, multiple)
  require count == tally.backs.count(slot => slot is not none), tally.times == times * count
  claim if count > 0 {
    trial.can_grow(tally.core, tally.span, times, multiple.times(count))
  }

  if count == 0 { return }
  prove every growth: Growth {
    if growth.is_in(tally.span) {
      carries_added(
        trial.structure,
        mix(1, tally.core, times, trial.gain(growth)),
        multiple.times(count),
      )
    }
  } by {
    spec gain = trial.gain(growth)
    carrying.carries_part(
      trial.structure,
      mix(1, tally.core, times, gain),
      count,
      tally.total(gain, tally.backs.size),
      multiple,
    )
  }
}

proof fn shares_are_spread(trial: Trial, placed: Load) {
  require trial.load.matches(placed), placed is :spread(_)
  claim trial.shares(placed) == trial.spread_over(placed.place())

  :spread(spread) = placed else return
  cover = Cover { force_per_mm: trial.exact_unit_force(), span: placed.place() }
  loading.shares_of_spread(
    spread,
    trial.width,
    trial.skyline,
    trial.structure.sections.size - 1,
    cover,
  )
}

// A stretch grows from nothing at its left end.
proof fn stretch_is_carried(
  trial: Trial,
  nothing: [Piece],
  span: Stretch,
  placed: Load,
  multiple: Multiple,
) {
  require trial.is_nothing(nothing), trial.can_grow(nothing, span, 1, multiple)
  require trial.load.matches(placed), Region.stretches(span).has(placed.place())
  claim trial.carries(placed, multiple)

  place = placed.place()
  growth = Growth { before: Span { from: place.from, to: place.from }, after: place }
  shares_are_spread(trial, placed)
  prove trial.is_nothing(trial.spread_over(growth.before))
  prove growth.is_in(span)
  prove mix(1, nothing, 1, trial.gain(growth)) == trial.spread_over(place)
}

// A stretch grows from the core, first to the left and then to the right.
proof fn ends_are_carried(
  trial: Trial,
  core: [Piece],
  ends: Ends,
  placed: Load,
  left: Multiple,
  right: Multiple,
) {
  spec middle = Span { from: ends.left.to, to: ends.right.from }

  require every inner: Load {
    if trial.load.matches(inner) and inner.place() == middle { core == trial.shares(inner) }
  }

  require trial.can_grow(core, ends.left, 2, left), trial.can_grow(core, ends.right, 2, right)
  require trial.load.matches(placed), Region.between(ends).has(placed.place())

  claim trial.carries(placed, left.together(right).times(2))

  :spread(spread) = placed else return
  inner = Load.spread(SpreadLoad {
    ..spread,
    from: Metres.units(middle.from),
    to: Metres.units(middle.to),
  })

  shares_are_spread(trial, inner)

  leftward = Growth { before: middle, after: Span { ..middle, from: placed.place().from } }
  rightward = Growth { before: leftward.after, after: placed.place() }
  (u, v) = (mix(1, core, 2, trial.gain(leftward)), mix(1, core, 2, trial.gain(rightward)))
  carrying.carries_both(trial.structure, mix(1, u, 1, v), u, left, v, right)
  carrying.carries_part(
    trial.structure,
    trial.shares(placed),
    2,
    mix(1, u, 1, v),
    left.together(right),
  )
}
