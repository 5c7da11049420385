// What's fixed for a whole night: the order of the boats, the rain and the prices.
import ./canal { Point, Rain, Range }
import ./cast { Boat, Good }

// A turn is half an hour, from nine in the evening until six.
pub const turns_in_night = 18

pub type Time = Int where 0 <= it <= turns_in_night
pub type Price = Int where 1 <= it <= 9

pub data Setting {
  // Each seller's place in the eddy at dusk, in the order of `Seller.all`.
  places: [Int; 6],
  is_mirrored: Bool,
  // There's one for each turn, and a last for dawn.
  rains: [Rain; 19],
  // These are in the order of `Good.all`.
  prices: [Price; 10],
}

pub fn Setting.price(self, good: Good) -> Price { @prices[Int(good)] }

pub fn Setting.position(self, boat: Boat, time: Time) -> Point {
  :seller(seller) = boat else return canal.mooring
  steps = @places[Int(seller)] + time
  canal.eddy[(if @is_mirrored { -steps } else { steps }).floor_mod(canal.eddy.size)]
}

// How far along the canal a coin sinks, if it falls short between these boats.
pub fn Setting.midway(self, from: Boat, to: Boat, time: Time) -> Int {
  (@position(from, time).x + @position(to, time).x) / 2
}

pub fn Setting.range(self, from: Boat, to: Boat, time: Time) -> Range {
  canal.range_between(@position(from, time), @position(to, time), @rains[time])
}
