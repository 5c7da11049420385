// The favor that was promised for this night.
import icons { Icon }
import ../picture/neon
import ../rules/book { favor }
import ../rules/cast { Seller }
import ../rules/market { Market }

pub view Promised(seller: Seller, market: Market) {
  good = favor(seller)

  <p class="promised of-{seller.name}" class.kept={market.has_sold(good)}>
    <neon.Icon good={good}/>
    <span>"Promised: {good.noun} for {seller.title}"</span>
    <span
      class="box"
      role="img"
      aria-label={if market.has_sold(good) { "Sold" } else { "Not sold yet" }}
    >
      if market.has_sold(good) { <Icon name={icons.check} class="tick"/> }
    </span>
  </p>
}
