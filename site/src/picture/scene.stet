// The whole picture of the market.
import ../rules/canal { Rain, slant }
import ../rules/cast { Boat, Seller }
import ../rules/flight { Flight, in_tin }
import ../rules/market { Market }
import ../rules/setting { Time, turns_in_night }
import ./boats
import ./scenery { Scenery }
import ./tosses

pub view Scene(market: Market, flight: Flight?, hailed: Seller, on.hail: Seller) {
  <div class="scene" class.tossing={flight is not none}>
    <svg class="canal" viewBox="0 -40 1200 800" role="group" aria-label="The floating market">
      <Scenery/>
      <rect
        class="daybreak"
        x="-400"
        y="-400"
        width="2000"
        height="1200"
        fill="url(#daybreak)"
        style.opacity={daylight(market.time)}
      />
      <Ripples/>
      // The rings come before all of the coins, so that they can't cover one.
      <Reach market={market} boat={:you} class.faded={flight?.errand is not none}/>
      if flight?.errand is some(errand) {
        <Reach market={market} boat={:seller(errand.buyer)} class="tinted of-{errand.buyer.name}"/>
      }
      <tosses.Bed bed={flight?.before.bed else market.money.bed}/>
      for seller in Seller.all {
        <Afloat
          market={market}
          boat={:seller(seller)}
          role="presentation"
          class="boat of-{seller.name} range-{market.range_to(seller).name}"
          on.click={on.hail(seller)}
        >
          if seller == hailed { <ellipse class="wake" cy="-2" rx="124" ry="20"/> }
          <g class="craft"><boats.SellersBoat seller={seller}/></g>
          <circle class="float" r="4"/>
        </Afloat>
      }
      <Afloat market={market} boat={:you} class="of-you">
        <boats.YourBoat/>
        <boats.Tin boat={:you} coins={in_tin(:you, market, flight)}/>
      </Afloat>
      // The tins come after all of the boats, so that no boat can hide a coin.
      for seller in Seller.all {
        <Afloat
          market={market}
          boat={:seller(seller)}
          role="presentation"
          class="takings of-{seller.name}"
          class.hailed={seller == hailed}
          on.click={on.hail(seller)}
        >
          <boats.Tin boat={:seller(seller)} coins={in_tin(:seller(seller), market, flight)}/>
        </Afloat>
      }
      if flight is some(flying) {
        <tosses.InTheAir key={flying.number} flight={flying} market={market}/>
      }
    </svg>
    <Rainfall rain={market.rain()}/>
  </div>
}

// The sky pales over the last three hours.
fn daylight(time: Time) -> F64 { F64(max(time + 6 - turns_in_night, 0)) / 6.0 }

view Afloat(market: Market, boat: Boat, children: view(), ...g) {
  at = market.setting.position(boat, market.time)
  <g class="afloat" style.translate="{at.x}px {at.y}px" ...>children()</g>
}

// A circle on the water is an ellipse in the picture.
view Reach(market: Market, boat: Boat, ...g) {
  (at, rain) = (market.setting.position(boat, market.time), market.rain())

  <g class="rings" transform="translate({at.x} {at.y})" ...>
    <ellipse class="reach" rx={rain.reach} ry={F64(rain.reach) / F64(slant)}/>
    <ellipse class="easy-reach" rx={rain.easy_reach} ry={F64(rain.easy_reach) / F64(slant)}/>
  </g>
}

view Ripples() {
  for drop in 0..22 {
    <g transform="translate({drop * 463 % 1200} {200 + drop * 197 % 490})">
      <ellipse class="ripple" rx="22" ry="6" style.animation-delay="{drop * -370}ms"/>
    </g>
  }
}

table streaks(rain: Rain) -> Int {
  :drizzle  => 30
  :steady   => 90
  :downpour => 240
}

// The same rain is drawn twice, one above the other, so that it can slide down without a seam.
view Rainfall(rain: Rain) {
  sheet = List
    .filled_by(streaks(rain), i => "M{i * i * 131 % 1201} {i * 277 % 770}v{14 + i % 17}")
    .join("")

  <svg class="rainfall" viewBox="0 0 1200 1600" preserveAspectRatio="none" aria-hidden="true">
    <path d={sheet}/>
    <path d={sheet} transform="translate(0 800)"/>
  </svg>
}
