// The neon signs, and their reflections.
import ../rules/cast { Good }

table color(good: Good) -> Literal {
  :limes     => "#9dff5c"
  :mango     => "#ff9d3c"
  :rambutans => "#ff5f8f"
  :pineapple => "#ffe14d"
  :dumplings => "#ffe9d1"
  :noodles   => "#5fe1ff"
  :pomelo    => "#6dffc4"
  :candle    => "#fff0a8"
  :lantern   => "#ff7a59"
  :coffee    => "#c9a2ff"
}

// Each sign fits a square of 48, centered on the origin.
table outline(good: Good) -> Str {
  :limes     => "M-17 0a17 17 0 1 0 34 0a17 17 0 1 0-34 0M0-11V11M-9.5-5.5L9.5 5.5M-9.5 5.5L9.5-5.5"
  :mango     => "M3-14C18-15 22 2 14 12C8 20-4 23-13 20C-18 18-14 12-14 4C-14-6-8-14 3-14M11-4Q13 4 7 11"
  :rambutans => "M-11 0a11 11 0 1 0 22 0a11 11 0 1 0-22 0M0-11q3-4 1-8M8-8q5-1 6-5M11 0q4 3 8 1M8 8q1 5 5 6M0 11q-3 4-1 8M-8 8q-5 1-6 5M-11 0q-4-3-8-1M-8-8q-1-5-5-6"
  :pineapple => "M0-8C15-8 16 22 0 22C-16 22-15-8 0-8M-7-4L11 13M-11 6L4 21M7-4L-11 13M11 6L-4 21"
  :dumplings => "M-20 9C-18-17 18-17 20 9Q0 19-20 9M0-10V0M-9-7L-6 2M9-7L6 2"
  :noodles   => "M-19 1H19Q17 15 7 18H-7Q-17 15-19 1M-7 1V-14M-1 1V-15M5 1V-16M-14-13L20-19"
  :pomelo    => "M0-13C7-13 7-7 12-3C23 8 13 21 0 21C-13 21-23 8-12-3C-7-7-7-13 0-13M6 9v.1M10 5v.1M3 14v.1"
  :candle    => "M-6-2H6V19H-6ZM-13 19H13M0-21C7-13 5-7 0-7C-5-7-7-13 0-21"
  :lantern   => "M-6-15C-22-11-22 7-6 11H6C22 7 22-11 6-15ZM-3-15Q-12-2-3 11M3-15Q12-2 3 11M0-15V-21M0 11V22"
  :coffee    => "M-14-3H10V8Q10 18-2 18Q-14 18-14 8ZM10 0C21-1 20 11 10 10M-6-9q-3-4 0-6t0-6M3-9q-3-4 0-6t0-6"
}

table leaves(good: Good) -> Str {
  :mango     => "M3-14L4-20C-2-25-11-22-16-16C-9-14-2-16 4-20"
  :pineapple => "M-4-8L-12-17L-4-14L0-24L4-14L12-17L4-8"
  :pomelo    => "M0-13V-17Q7-24 14-19Q7-14 0-17"
  else       => ""
}

// The glow is a stack of wide faint strokes, which is far cheaper to animate than a blur.
pub view Sign(good: Good) {
  <g class="neon">
    for layer in ["haze", "glow", "tube", "core"] {
      <g class="neon-{layer}">
        <path d={outline(good)} style.color={color(good)}/>
        <path d={leaves(good)} style.color="#58f58b"/>
      </g>
    }
  </g>
}

pub view Icon(good: Good) {
  <svg class="neon-icon" viewBox="-26 -26 52 52" aria-hidden="true"><Sign good={good}/></svg>
}

// The sign upside down, cut into strips that each shiver in their own time.
pub view Reflection(good: Good) {
  <g class="neon reflection" transform="scale(1 -1)">
    for strip in 0..12 {
      top = strip * 4 - 24
      <g class="shiver" style.animation-delay="{strip * -430}ms">
        <svg x="-26" y={top} width="52" height="3.3" viewBox="-26 {top} 52 3.3">
          <path class="neon-glow" d={outline(good)} style.color={color(good)}/>
          <path class="neon-tube" d={outline(good)} style.color={color(good)}/>
          <path class="neon-tube" d={leaves(good)} style.color="#58f58b"/>
        </svg>
      </g>
    }
  </g>
}
