// The coins that are in no tin: those in the air, and those on the canal bed.
import ../rules/canal { Point }
import ../rules/cast { Boat }
import ../rules/flight { Flight }
import ../rules/market { Market }
import ../rules/money { Sunk }
import ./boats { tin_offset }
import ./coin { Face, spoken }
import ../rules/coins { Coins }

// There are more of these than there are coins in a night.
const hollows = List.filled_by(78, i => Point { x: 22 + i * 15, y: 720 + i % 2 * 23 })

// Each coin settles in the nearest free hollow, so that none hides another or moves later.
fn resting_places(bed: [Sunk]) -> List<Point> {
  var taken = List<Point>()
  for sunk in bed {
    free = hollows.filter(hollow => not taken.has(hollow))
    taken.push(free.min_by(hollow => (hollow.x - sunk.x).abs()) else panic("the bed is full"))
  }

  taken
}

expect resting_places([Sunk { coin: :one, x: 52 }; 2])
  == [Point { x: 52, y: 720 }, Point { x: 37, y: 743 }]

pub view Bed(bed: [Sunk]) {
  places = resting_places(bed)

  <g
    class="bed"
    role="img"
    aria-label="On the canal bed: {spoken(Coins.from_list(bed.map(sunk => sunk.coin)))}"
  >
    for i, sunk in bed key i {
      <g transform="translate({places[i].x} {places[i].y})">
        <g class="sunken"><Face coin={sunk.coin}/></g>
        <path
          class="glint"
          d="M8-21l2 10l10 2l-10 2l-2 10l-2-10l-10-2l10-2z"
          style.animation-delay="{i * -900}ms"
        />
      </g>
    }
  </g>
}

fn tin_position(boat: Boat, market: Market) -> Point {
  (at, offset) = (market.setting.position(boat, market.time), tin_offset(boat))
  Point { x: at.x + offset.x, y: at.y + offset.y }
}

pub view InTheAir(flight: Flight, market: Market) {
  toss = flight.toss
  (from, to) = (tin_position(toss.from, market), tin_position(toss.to, market))
  caught = toss.caught().list()

  <g class="in-the-air" aria-hidden="true">
    for i, coin in caught key i {
      spread = (2 * i - caught.size + 1) * 14
      <Arc
        from={Point { x: from.x + spread, y: from.y }}
        to={Point { x: to.x + spread, y: to.y }}
        style.animation-delay="{i * 200 / caught.size}ms"
      >
        <Face coin={coin}/>
      </Arc>
    }
    if toss.short is some(coin) and resting_places(flight.after.bed).last() is some(rest) {
      waterlines = [toss.from, toss.to].map(boat => market.setting.position(boat, market.time).y)
      splash = Point { x: rest.x, y: waterlines.sum() / 2 }
      <g transform="translate({splash.x} {splash.y})"><ellipse class="splash" rx="54" ry="16"/></g>
      <g class="sink" style.translate="0 {rest.y - splash.y}px">
        <Arc from={from} to={splash}><Face coin={coin}/></Arc>
      </g>
    }
  </g>
}

// A steady glide, with a rise and fall on top of it, makes a parabola.
view Arc(from: Point, to: Point, children: view(), ...g) {
  <g transform="translate({from.x} {from.y})">
    <g class="glide" style.translate="{to.x - from.x}px {to.y - from.y}px" ...>
      <g class="loft"><g class="spin">children()</g></g>
    </g>
  </g>
}
