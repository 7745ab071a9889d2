// Sets of places for a movable load, which a search can divide until a single place is left. A
// place is the Span that the load covers, so a point's has no length.
import ./geometry { Span }
import ./survey { Load, MovableLoad }

// The stretches that run from anywhere in `left` to anywhere in `right`.
pub data Ends { left: Span, right: Span } where left.to < right.from

pub type End = left | right

pub type Region =
  | points(Span)
  | stretches(Stretch)  // Every stretch within this one.
  | between(Ends)

pub type Stretch = Span where it.from < it.to

pub spec fn Region.has(self, place: Span) -> Bool {
  match self {
    :points(span) => place.from == place.to and span.from <= place.from <= span.to
    :stretches(span) => span.from <= place.from < place.to <= span.to
    :between(ends) =>
      ends.left.from <= place.from <= ends.left.to and ends.right.from <= place.to <= ends.right.to
  }
}

// Every place that the load is allowed.
pub fn Region.of(load: MovableLoad) -> Region {
  claim every placed: Load {
    load.allows(placed) == (load.matches(placed) and result.has(placed.place()))
  }

  match load {
    :point(_) => :points(load.range())
    :spread(_) => :stretches(load.range())
  }
}

// A tie goes to the shortest stretch, and then to the leftmost place.
pub spec fn wins_tie(place: Span, other: Span) -> Bool {
  extra = (other.to - other.from) - (place.to - place.from)
  extra > 0 or (extra == 0 and place.from < other.from)
}

// The place that would win a tie.
pub fn Region.first(self) -> Span {
  claim @has(result) and every place: Span {
    if @has(place) { not wins_tie(place, result) }
  }

  match self {
    :points(span) => Span { from: span.from, to: span.from }
    :stretches(span) => Span { from: span.from, to: span.from + 1 }
    :between(ends) => Span { from: ends.left.to, to: ends.right.from }
  }
}

pub fn Region.is_one_place(self) -> Bool {
  match self {
    :points(span) => span.length() == 0
    :stretches(span) => span.length() == 1
    :between(ends) => ends.left.length() == 0 and ends.right.length() == 0
  }
}

// Divides it near the middle. If each end has a range of its own, `end` says which to halve.
pub fn Region.split(self, end: End) -> List<Region> {
  // No place is lost or added.
  claim every place: Span {
    @has(place) == any part in result { part.has(place) }
  }

  match self {
    :points(span) => halves(span).map(half => Region.points(half))
    :stretches(span) => {
      [left, right] = halves(span) else panic("a stretch has two ends")
      var parts: List<Region> = [:between(Ends { left, right })]
      if left.length() > 0 { parts.push(:stretches(left)) }
      if right.length() > 0 { parts.push(:stretches(right)) }
      parts
    }
    :between(ends) => match end {
      :left => halves(ends.left).map(left => Region.between(Ends { ..ends, left }))
      :right => halves(ends.right).map(right => Region.between(Ends { ..ends, right }))
    }
  }
}

// Each whole millimetre goes to just one half.
fn halves(span: Span) -> List<Span> {
  if span.length() == 0 { return [span] }
  middle = span.from + span.length() / 2
  [Span { from: span.from, to: middle }, Span { from: middle + 1, to: span.to }]
}
