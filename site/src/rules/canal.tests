fn places_at(range: Range, rain: Rain) -> List<Int> {
  var places = List<Int>()
  for place, point in eddy {
    if range_between(mooring, point, rain) == range { places.push(place) }
  }

  places
}

test "the harder it rains, the fewer places you can reach" {
  expect places_at(:easy, :drizzle) == [0, 1, 2, 10, 11] and places_at(:long, :drizzle) == [3, 9]
  expect places_at(:easy, :steady) == [0, 1, 11] and places_at(:long, :steady) == [2, 10]
  expect places_at(:easy, :downpour) == [0] and places_at(:long, :downpour) == [1, 11]
}

test "the very edge of your reach is within it" {
  origin = Point { x: 0, y: 0 }
  expect range_between(origin, Point { x: 580, y: 0 }, :steady) == :long
  expect range_between(origin, Point { x: 581, y: 0 }, :steady) == :too_far
  expect range_between(origin, Point { x: 0, y: 290 }, :steady) == :long
  expect range_between(origin, Point { x: 0, y: 291 }, :steady) == :too_far
}
