// The parts of the picture that no move changes: the sky, the bank, the water and the signs.
import ../rules/cast { Good }
import ./neon

const bank = 170

pub view Scenery() {
  <g aria-hidden="true">
    <Gradients/>
    <rect x="-400" y="-40" width="2000" height={bank + 40} fill="url(#sky)"/>
    <rect x="-400" y={bank} width="2000" height="620" fill="url(#water)"/>
    <path
      class="temple"
      d="M470 170V80l40-8l22-26l14 6l24-30l16 4L600-36l14 62l16-4l24 30l14-6l22 26l40 8v90z"
    />
    for number in -3..13 { <House number={number}/> }
    <Bulbs/>
    <Signpost good={:pineapple} x={120} foot={bank} height={135} size={2.2}/>
    <Signpost good={:mango} x={345} foot={bank} height={160} size={1.6}/>
    <Signpost good={:pineapple} x={860} foot={bank} height={160} size={1.6}/>
    <Signpost good={:mango} x={1095} foot={bank} height={135} size={2.2}/>
    <Signpost good={:mango} x={150} foot={618} height={54} size={1.9}/>
    <Signpost good={:pineapple} x={1050} foot={618} height={54} size={1.9}/>
    <Mud/>
  </g>
}

view Gradients() {
  <defs>
    <linearGradient id="sky" x2="0" y2="1">
      <stop stop-color="#15113a"/>
      <stop offset="1" stop-color="#7a2f6e"/>
    </linearGradient>
    <linearGradient id="water" x2="0" y2="1">
      <stop stop-color="#2b1c52"/>
      <stop offset="0.3" stop-color="#131f48"/>
      <stop offset="0.8" stop-color="#08293b"/>
    </linearGradient>
    <linearGradient id="daybreak" x2="0" y2="1">
      <stop offset="0.35" stop-color="#ffa070" stop-opacity="0.5"/>
      <stop offset="0.65" stop-color="#9fb6ff" stop-opacity="0.12"/>
      <stop offset="1" stop-color="#9fb6ff" stop-opacity="0"/>
    </linearGradient>
    <radialGradient id="lamplight">
      <stop stop-color="#ffcf80" stop-opacity="0.5"/>
      <stop offset="1" stop-color="#ffcf80" stop-opacity="0"/>
    </radialGradient>
  </defs>
}

// The odd multipliers here make the houses differ without any random numbers.
view House(number: Int) {
  eaves = 62 + (number * 37).floor_mod(44)

  <g transform="translate({number * 124} 0)">
    <path class="stilts" d="M14 150v26M44 150v22M76 150v26M108 150v22M0 151h124"/>
    <rect class="wall" x="8" y={eaves} width="106" height={150 - eaves}/>
    <path class="roof" d="M-4 {eaves + 4}q44-12 65-44q21 32 65 44z"/>
    for pane in 0..3 {
      is_lit = (number * 5 + pane * 7).floor_mod(4) < 2
      <rect class="pane" class.lit={is_lit} x={22 + pane * 30} y="114" width="17" height="22"/>
      if is_lit {
        <path class="pane-glimmer" d="M{20 + pane * 30} 184h20m-16 8h15m-19 9h14m-8 10h9"/>
      }
    }
  </g>
}

view Bulbs() {
  for swag in -2..7 {
    <g transform="translate({swag * 240} 52)">
      <path class="wire" d="M0 0q120 56 240 0"/>
      <path class="bulbs" d="M0 3q120 56 240 0"/>
    </g>
  }
}

view Signpost(good: Good, x: Int, foot: Int, height: Int, size: F64) {
  <g transform="translate({x} {foot})">
    <path class="stilts" d="M0 0V{-height}"/>
    <g transform="translate(0 {-height}) scale({size})"><neon.Sign good={good}/></g>
    <g transform="translate(0 {height}) scale({size} {size * 1.1})">
      <neon.Reflection good={good}/>
    </g>
  </g>
}

view Mud() {
  <path class="mud" d="M-400 712q200-14 400 0t300-2t300 2t300-4t300 2t400 0v80h-2000z"/>
  for tuft in -3..14 {
    <path
      class="weed"
      d="M{tuft * 113 + (tuft * 53).floor_mod(60)} 764q-12-18-3-38m6 38q8-24 1-48m3 48q14-12 12-28"
    />
  }
}
