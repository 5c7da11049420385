// The night as a story, with a passage for each turn.
import ../rules/book { Told }
import ../rules/cast { Seller }
import ../rules/market { Turn }
import ./lives

pub data Passage { speaker: Seller?, text: Text }

pub const opening = Passage {
  speaker: none,
  text: "You only wanted limes, and you paid with Grandmother’s lucky coin. Now it’s three boats away in Auntie Noi’s tin, where it counts as a 2, and she’ll part with it only as correct change. You have until dawn.",
}

const lulls: List<Text> = [
  "You rest your paddle. Rain ticks on the awnings, and the boats go round.",
  "A neon mango comes apart in the water, and patiently puts itself together again.",
  "Somewhere a radio is playing a song that Grandmother used to get wrong on purpose.",
  "You bail a little. The canal lends you some more.",
  "She wore it on a red thread. She said that the hole was for looking at things one at a time.",
  "A raft of water hyacinth goes by, with a frog at the helm.",
  "Woodsmoke, wet rope, burnt sugar. Someone laughs, three roofs away.",
]

// The passage for the last of these turns, in a night that picked up where `picked_up` says.
pub fn latest_passage(turns: [Turn], picked_up: Told) -> Passage {
  turn = turns.last() else return opening
  text: Text = match turn.move {
    :buy(good, _) => {
      earlier = purchases_from(good.seller, turns) - 1
      lives.on_selling(good.seller, picked_up[Int(good.seller)] + earlier)
    }
    :sell(_) if turns.count(other => other.move == turn.move) > 1 =>
      "“More? Well, the last did me no harm.”"
    :sell(good) => lives.on_buying(good)
    :break_coin(seller, _, _) => lives.on_breaking(seller)
    :ask(seller, :the_coin) => lives.about_the_coin(seller)
    :ask(seller, :the_candles) =>
      lives.about_the_candles(seller, turn.courtship.has_lantern, turn.courtship.has_lost_excuse)
    :wait => lulls[turn.time % lulls.size]
  }

  Passage { speaker: turn.move.hailed(), text }
}

fn purchases_from(seller: Seller, turns: [Turn]) -> Int {
  turns.count(turn => turn.move is :buy(good, _) and good.seller == seller)
}
