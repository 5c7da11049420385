import ./picture/scene { Scene }
import ./rules/cast { Seller }
import ./rules/night { Night }

var night = Night.from_seed(1)
var hailed = Seller.noi

view Page() {
  <main class="dark"><Scene market={@night.dusk} hailed={@hailed} on.hail={@hailed = value}/></main>
}
