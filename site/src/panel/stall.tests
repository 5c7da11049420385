import test_tabs { css, wait }
import ../playing { begin_move, coins_in, open_night, prepare_move, wait_turns }
import ../rules/coins { Coins }

with test_tabs

test "Noi has no more limes to spare for you, and still sells some to Daeng" {
  tab = open_night(13)
  wait_turns(tab, 1)
  for coin in [Coin.ten, :five, :five] {
    begin_move(tab, :buy(:limes, Coins.just(coin)))
    wait(9s)
  }

  expect tab.texts(css("[aria-label^=Buy] small")) == ["0 to spare", "3 to spare"]
  prepare_move(tab, :buy(:limes, Coins { twos: 2 }))
  expect coins_in(tab, ".purse [aria-pressed=true]") == "2 2"
  expect tab.is_visible("Auntie Noi has no more to spare.") and tab.is_disabled("Toss")

  wait_turns(tab, 2)
  tab.click("Wait")
  expect tab.texts(css(".now b")) == ["12:00 am"]
    and tab.has_text(css(".forecast"), "Madam Daeng →")
  expect coins_in(tab, ".in-the-air") == "10"
  wait(1100ms)
  expect coins_in(tab, ".in-the-air") == "5 2"
}
