// Where the boats are, and how far a coin carries. The picture is drawn from these same numbers.

pub data Point { x: Int, y: Int }

// The canal is seen at a slant, so a step up the picture is this many steps across the water.
pub const slant = 2

// You hold your boat still, and an eddy carries the sellers round in front of you.
pub const mooring = Point { x: 600, y: 650 }

// The sellers move on by one of these places each turn. The first is right beside you.
pub const eddy = [
  Point { x: 600, y: 478 },
  Point { x: 800, y: 474 },
  Point { x: 985, y: 460 },
  Point { x: 1090, y: 388 },
  Point { x: 950, y: 256 },
  Point { x: 775, y: 248 },
  Point { x: 600, y: 244 },
  Point { x: 425, y: 248 },
  Point { x: 250, y: 256 },
  Point { x: 110, y: 388 },
  Point { x: 215, y: 460 },
  Point { x: 400, y: 474 },
]

// Nothing can be tossed further than `reach`, and a toss further than `easy_reach` is a long one.
pub table Rain | title: Str    | reach: Int | easy_reach: Int {
  drizzle      | "Drizzle"     | 750        | 580
  steady       | "Steady rain" | 580        | 450
  downpour     | "Downpour"    | 450        | 375
}

pub type Range = easy | long | too_far

pub fn distance_squared(a: Point, b: Point) -> Int {
  (across, away) = (a.x - b.x, (a.y - b.y) * slant)
  across * across + away * away
}

pub fn range_between(a: Point, b: Point, rain: Rain) -> Range {
  claim (result != :too_far) == (distance_squared(a, b) <= rain.reach * rain.reach)
  claim (result == :easy) == (distance_squared(a, b) <= rain.easy_reach * rain.easy_reach)

  distance = distance_squared(a, b)
  if distance > rain.reach * rain.reach { return :too_far }
  if distance > rain.easy_reach * rain.easy_reach { :long } else { :easy }
}
