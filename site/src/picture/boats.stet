// The boats and their tins. Each is drawn with its origin at the float on its waterline, which is
// the point that reach is measured from.
import ../rules/canal { Point }
import ../rules/cast { Boat, Good, Seller }
import ../rules/coins { Coins }
import ./coin { Face, spoken }
import ./neon
import ./people { Person }

const coin_pitch = 29

// A tin on the far side of the canal has room for this many rows below the top of the picture.
const rows_that_fit = 5

table emblem(seller: Seller) -> Good {
  :noi     => :mango
  :daeng   => :pineapple
  :heng    => :noodles
  :somchai => :pomelo
  :mali    => :lantern
  :lek     => :coffee
}

pub view SellersBoat(seller: Seller) {
  <path class="glimmer" d="M-70 12h130m-105 9h95m-110 9h70m-30 9h62m-70 9h40m-18 9h24"/>
  <g class="bob" style.animation-delay="{Int(seller) * -700}ms">
    <circle cy="-48" r="84" fill="url(#lamplight)"/>
    <path class="pole" d="M-66-14V-92M34-14V-92M72-20V-44"/>
    <path
      class="awning"
      d="M-76-90q14-16 60-16t60 16q-10 8-20 0q-10 8-20 0q-10 8-20 0q-10 8-20 0q-10 8-20 0q-10 8-20 0z"
    />
    <g transform="translate(4 -16)"><Person seller={seller}/></g>
    <g transform="translate(-42 -20)"><Wares seller={seller}/></g>
    <g transform="translate(72 -64) scale(0.9)"><neon.Sign good={emblem(seller)}/></g>
    <Hull name={seller.title}/>
  </g>
}

view Wares(seller: Seller) {
  match seller {
    :heng | :lek => {
      <path class="pot" d="M-16 4v-24h-3v-4h38v4h-3v24z"/>
      <path class="steam" d="M-6-30q-6-7 0-13t0-13M7-30q-6-7 0-13t0-13"/>
    }
    :mali => {
      for (x, y) in [(-12, -46), (10, -36), (-8, -14)] key y {
        <circle cx={x} cy={y} r="24" fill="url(#lamplight)"/>
        <rect class="paper" x={x - 8} y={y - 10} width="16" height="20" rx="7"/>
      }
    }
    else => {
      for i, (x, y) in [(-15, -5), (0, -4), (15, -5), (-8, -17), (8, -17), (0, -29)] key i {
        <circle class="fruit" cx={x} cy={y} r="8"/>
      }
    }
  }
}

// You're seen from behind, in a yellow raincoat.
pub view YourBoat() {
  <g class="bob">
    <circle cy="-36" r="64" fill="url(#lamplight)"/>
    <path class="pole" d="M10-52L84 10"/>
    <path class="raincoat" d="M-22-14q0-24 12-30q-8-20 10-26q18 6 10 26q12 6 12 30z"/>
    <path class="seam" d="M-10-44q10 6 20 0M0-69v28"/>
    <Hull name="You"/>
  </g>
}

view Hull(name: Str) {
  <path class="hull" d="M-108-36Q-80-22 0-22T108-36Q94 4 62 4H-62Q-94 4-108-36z"/>
  <path class="gunwale" d="M-108-36Q-80-22 0-22T108-36"/>
  <text class="name" y="-6">{name}</text>
}

// The middle of the tin's bottom row, from its boat's float.
pub fn tin_offset(boat: Boat) -> Point {
  Point { x: 0, y: if boat == :you { -94 } else { -129 } }
}

// A tin with more rows than fit is drawn smaller.
fn tin_scale(rows: Int) -> F64 { F64(rows_that_fit) / F64(max(rows, rows_that_fit)) }

expect [1, 5, 8].map(tin_scale) == [1.0, 1.0, 0.625]

// The rows stack upward, so that a full tin never hides its owner.
pub view Tin(boat: Boat, coins: Coins) {
  per_row = if boat == :you { 14 } else { 7 }
  columns = coins.size().clamp(1, per_row)
  rows = max(coins.size().ceil_div(per_row), 1)
  (width, height) = (columns * coin_pitch + 10, rows * coin_pitch + 8)
  owner = if boat is :seller(seller) { "{seller.title}’s tin" } else { "Your purse" }

  <g
    class="tin"
    role="img"
    aria-label="{owner}: {spoken(coins)}"
    transform="translate(0 {tin_offset(boat).y}) scale({tin_scale(rows)})"
  >
    <rect x={-width / 2} y={18 - height} width={width} height={height} rx="15"/>
    for i, coin in coins.list() key i {
      x = (2 * (i % per_row) - columns + 1) * coin_pitch / 2
      <g transform="translate({x} {(i / per_row - rows + 1) * coin_pitch})"><Face coin={coin}/></g>
    }
  </g>
}
