// Steps and readings that the page tests share.
import json
import test_tabs { BrowserTab, css, open_tab, role, wait }
import ./rules/cast { Seller }
import ./rules/coins { Coins }
import ./rules/market { Move }
import ./rules/night { Seed }
import ./rules/progress { Progress }

// A laptop, a phone either way up, a tall narrow window and a very wide one.
pub const windows = [(1280, 800), (320, 640), (740, 360), (900, 1400), (2560, 700)]

// The sound is turned off, since it would move every test into a real browser.
pub fn open_night(seed: Int) -> BrowserTab {
  tab = open_tab("/?night={seed}")
  tab.click("Turn sound off")
  tab
}

// The page takes these for turns that were played in another tab.
pub fn skip_ahead(tab: BrowserTab, seed: Seed, moves: [Move]) {
  tab.store(:local, "progress", json.encode(Progress { seed, moves }))
}

table short_name(seller: Seller) -> Str {
  :noi     => "Noi"
  :daeng   => "Daeng"
  :heng    => "Heng"
  :somchai => "Somchai"
  :mali    => "Mali"
  :lek     => "Lek"
}

pub fn hail(tab: BrowserTab, seller: Seller) { tab.click(role(:tab, short_name(seller))) }

// Presses coins in the purse until just those in `hand` are picked.
pub fn pick_coins(tab: BrowserTab, hand: Coins) {
  purse = tab.texts(css(".purse .coin"))
  for i, face in purse {
    is_wanted =
      purse[..i].count(earlier => earlier == face) < hand.list().count(coin => coin.label == face)
    button = css(".purse button:nth-child({i + 1})")
    if is_wanted != (tab.attribute(button, "aria-pressed") == "true") { tab.click(button) }
  }
}

// Does all but press the button that plays the move.
pub fn prepare_move(tab: BrowserTab, move: Move) {
  hail(tab, move.hailed() else return)
  match move {
    :buy(good, _) => tab.click(css("[aria-label^='Buy {good.noun} ']"))
    :sell(good) => tab.click("Sell {good.noun} for {good.offer}")
    :break_coin(_, large, _) => tab.click("Break a {large.value}")
    :ask(_, topic) =>
      tab.click(if topic == :the_coin { "About the coin" } else { "About the candles" })
    :wait => {}
  }

  if move is :buy(_, hand) | :break_coin(_, _, hand) { pick_coins(tab, hand) }
}

// Makes the move, and leaves its coins in the air.
pub fn begin_move(tab: BrowserTab, move: Move) {
  prepare_move(tab, move)
  tab.click(match move {
    :buy(_, _) | :break_coin(_, _, _) => "Toss"
    :sell(_) => "Sell"
    :ask(_, _) => "Ask"
    :wait => "Wait"
  })
}

// A turn has at most four tosses, and each takes at most two seconds.
pub fn let_coins_land() { wait(9s) }

// Plays the moves with the page's own controls.
pub fn play_moves(tab: BrowserTab, moves: [Move]) {
  for move in moves {
    begin_move(tab, move)
    let_coins_land()
  }
}

pub fn wait_turns(tab: BrowserTab, count: Int) { play_moves(tab, List.filled(count, Move.wait)) }

// The coins that are drawn within `place`, with an O for the one with the hole.
pub fn coins_in(tab: BrowserTab, place: Str) -> Text {
  tab.texts(css("{place} .coin")).map(face => if face.is_empty() { "O" } else { face }).join(" ")
}

pub fn tin(tab: BrowserTab, owner: Str) -> Text { coins_in(tab, ".scene .of-{owner} .tin") }

pub fn read_diary(tab: BrowserTab) -> List<Text> {
  tab.click("Diary")
  passages = tab.texts(css(".diary .passage"))
  tab.click("Close")
  passages
}

// The headings of the ending that's open.
pub fn endings_shown(tab: BrowserTab) -> List<Text> { tab.texts(css("dialog h2, dialog h3")) }

// How many confidences each seller has to tell, in the order of `Seller.all`.
pub const every_confidence = [6, 6, 6, 3, 6, 3]

// Saves a book that has these counts, in the order of `Seller.all`, and these last pages.
pub fn store_book(tab: BrowserTab, told: [Int], last_pages: [Seller]) {
  pages = json.encode(last_pages.map(seller => "{seller.name}"))
  tab.store(:local, "book", "\{\"told\":{json.encode(told.map(n => n))},\"last_pages\":{pages}}")
}

// Saves a book that has every confidence, and every last page but this seller's.
pub fn store_book_lacking(tab: BrowserTab, seller: Seller) {
  store_book(tab, every_confidence, Seller.all.filter(other => other != seller))
}

// Opens a night, with a book that has every confidence and no last pages.
pub fn open_with_favors(seed: Int) -> BrowserTab {
  tab = open_night(seed)
  store_book(tab, every_confidence, [])
  tab
}

// If the ending is showing, the book is opened from there.
pub fn open_book(tab: BrowserTab) {
  tab.click(if tab.is_visible("Open the book") { "Open the book" } else { "Book" })
}

// Presses one of the buttons beside her favor, in the book that's open.
pub fn press_beside(tab: BrowserTab, seller: Seller, button: Str) {
  tab.click(css(".life.of-{seller.name} button", text: button))
}

// A press has its answer within this time, since it waits 50 ms before it takes the lock.
pub const time_to_promise = 100ms

pub fn promise_another_night(tab: BrowserTab, seller: Seller) {
  open_book(tab)
  press_beside(tab, seller, "Promise it")
  wait(time_to_promise)
}

pub fn promise_tonight(tab: BrowserTab, seller: Seller) {
  open_book(tab)
  press_beside(tab, seller, "Promise for tonight")
  wait(time_to_promise)
}
