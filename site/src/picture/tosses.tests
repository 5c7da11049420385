import ../rules/night { most_coins }

type Across = Int where 0 <= it <= 1200

// This is the width of the largest coin.
const diameter = 27

test "the bed has room for every coin, and none hides another or moves" (
  first: Across,
  others: List<Across>,
) {
  spots = [first] + others
  bed = List.filled_by(most_coins, i => Sunk { coin: :ten, x: spots[i % spots.size] })
  places = resting_places(bed)
  for i, place in places {
    expect 14 <= place.x <= 1186 and 700 <= place.y <= 746
    for earlier in places[..i] {
      expect (place.x - earlier.x).pow(2) + (place.y - earlier.y).pow(2) >= diameter * diameter
    }
  }

  sunk_so_far = min(spots.size, most_coins)
  expect resting_places(bed[..sunk_so_far]) == places[..sunk_so_far]
}
