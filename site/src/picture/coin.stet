// A coin, as it's drawn in the picture and in the text round it.
import ../rules/coins { Coin, Coins }

table radius(coin: Coin) -> F64 {
  :one  => 10.5
  :two  => 11.5
  :five => 12.5
  else  => 13.5
}

// This is centered on the origin.
pub view Face(coin: Coin) {
  <g class="coin coin-{coin.name}">
    if coin == :holed {
      <circle class="halo" r="15.5"/>
      <path
        class="metal"
        fill-rule="evenodd"
        d="M-13 0a13 13 0 1 0 26 0a13 13 0 1 0-26 0M-5 0a5 5 0 1 0 10 0a5 5 0 1 0-10 0"
      />
      <circle class="beading" r="9" pathLength="12"/>
    } else {
      <circle class="metal" r={radius(coin)}/>
      <text y="5">"{coin.value}"</text>
    }
  </g>
}

pub view Token(coin: Coin) {
  <svg class="token" viewBox="-15 -15 30 30" aria-hidden="true"><Face coin={coin}/></svg>
}

pub view Handful(coins: Coins) {
  <span class="handful" role="img" aria-label={spoken(coins)}>
    for i, coin in coins.list() key i { <Token coin={coin}/> }
  </span>
}

pub fn spoken(coins: Coins) -> Text {
  if coins.size() == 0 { "nothing" } else { coins.list().map(coin => coin.label).join(" + ") }
}
