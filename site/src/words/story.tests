import ../rules/book { confidence_count }
import ../rules/market { Topic, stock_at_dusk }
import ../rules/night { Night }
import ../rules/samples { careless_night, is_candle_at_its_price }

test "a seller has something new to tell for all that you could buy" {
  for seller in Seller.all {
    expect Set.of(lives.confidences(seller)).size == seller.goods().size * stock_at_dusk
  }
}

test "a seller tells as many confidences as the book counts, and then three lines in rotation" {
  for seller in Seller.all {
    count = confidence_count(seller)
    lines = List.filled_by(count + 9, told => lives.on_selling(seller, told))
    expect lines[..count] == lives.confidences(seller)
    expect Set.of(lines).size == count + 3
    expect lines[count..count + 6] == lines[count + 3..]
  }
}

// Asks everyone in reach at each turn of many careless nights. The answers are listed by whether
// Somchai had a lantern, and had paid just a candle's price, in the turns before that one.
fn answers_about(topic: Topic) -> Map<(Seller, Bool, Bool), Text> {
  var answers = Map<(Seller, Bool, Bool), Text>()
  for seed in 1..=400 {
    var market = Night.from_seed(seed).dusk, turns = List<Turn>()
    for move in careless_night(market, seed) {
      has_lantern = turns.any(turn => turn.move == :sell(:lantern))
      has_lost_excuse = turns.any(is_candle_at_its_price)
      for seller in Seller.all {
        var asked = copy market
        asking = asked.play(:ask(seller, topic)) catch _ { continue }
        text = latest_passage(turns + [asking], [0; 6]).text
        standing = (seller, has_lantern, has_lost_excuse)
        expect answers.get_or_insert(standing, text) == text
      }

      turns.push(market.play(move) catch _ { panic("a move was refused") })
    }
  }

  expect answers.size == Seller.all.size * 4
  answers
}

const still_overpaying: List<Text> = [
  "wrong change",
  "never has change",
  "overpays",
  "small coins",
  "his excuse",
  "fix his change",
  "leaves his change",
]

const still_lanternless: List<Text> = ["needs is a lantern", "sell him", "never once been lit"]

test "an answer about the candles fits the night as it stood before that turn's errand" {
  set_time_limit(4m)
  answers = answers_about(:the_candles)
  expect Set.of(answers.values()).size == answers.size
  for (_, has_lantern, has_lost_excuse), answer in answers {
    said = answer.lower_ascii()
    if has_lost_excuse {
      expect not still_overpaying.any(words => said.contains(words))
    }

    if has_lantern { expect said.contains("lantern") }
    if has_lantern {
      expect not still_lanternless.any(words => said.contains(words))
    }
  }
}

test "an answer about the coin is the same all night" {
  set_time_limit(4m)
  expect Set.of(answers_about(:the_coin).values()).size == Seller.all.size
}
