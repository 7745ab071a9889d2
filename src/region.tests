import random

// Splits a region all the way down, by either end at random.
fn places_of(region: Region, edit rng: random.Rng) -> List<Span> {
  if region.is_one_place() { return [region.first()] }

  var places = List<Span>()
  for part in region.split(End.all[rng.below(2)]) { places.append(places_of(part, edit rng)) }
  places.sort_by(place => (place.length(), place.from))
  expect region.first() == places[0]
  places
}

test "splitting comes to each place once, and a region's first is the one that wins a tie" {
  (from, length) = (each(-10_000_000, -5, 0, 9_999_988), each(1..=12))
  range = Span { from, to: from + length }
  var rng = random.new(1), expected = List<Span>()
  for size in 0..=length {
    for x in from..=range.to - size { expected.push(Span { from: x, to: x + size }) }
  }

  expect places_of(:points(range), edit rng) == expected[..length + 1]
  expect places_of(:stretches(range), edit rng) == expected[length + 1..]
}
