// How a night turns out: for the coin, for Somchai and Mali, and for anyone else you've touched.
import json { Json }
import ../rules/cast { Seller }
import ../rules/market { Market, Outcome }

pub table Ending | title: Str           | subject: Seller? {
  correct_change | "Correct Change"     | none
  canal_keeps_it | "The Canal Keeps It" | none
  dawn           | "In Circulation"     | none
  still_owing    | "Still Owing"        | :somchai
  even           | "Even"               | :mali
  open_secret    | "An Open Secret"     | :somchai
  one_rope       | "One Rope"           | :mali
  sisters        | "Mother’s Tree"      | :daeng
  portions       | "Portions"           | :lek
  who_you_met    | "Who You Met"        | none
}

Ending is Json

pub table epilogue(ending: Ending) -> Str {
  :correct_change => "It lands in your palm, wet and a little warm. At breakfast, Grandmother holds it up and looks at you through it. “Good,” she says. “It likes to get out now and then. Who did you meet?”"
  :canal_keeps_it => "It turns over once in the neon, and goes in without a sound. Grandmother has you row her out to see it glinting. “Well,” she says at last. “Now it’s a lucky canal.”"
  :dawn           => "The signs go out one by one, and the coin goes home in someone else’s tin. Grandmother hears you out. “It took me four nights, the time that I spent it,” she says. “Bring a hat tomorrow.”"
  :still_owing    => "Somchai rows home with his candles, and Mali writes the night into her book. She owes him more than ever. They both sleep very well."
  :even           => "You fixed his change. A candle now costs Somchai just what it costs, and he can’t think what he would be rowing over for. Mali rules a line under the last sum. It’s all perfectly correct."
  :open_secret    => "The lantern hangs at his prow, with his name shining through it. Tomorrow he’ll overpay for a candle, and she’ll have no change, and they’ll both take a very long time about it."
  :one_rope       => "He has the lantern, and no excuse left. He rows over anyway. “Mali,” he says. “Yes?” she says, reaching for a candle. “No,” he says. In the morning there are two boats on one rope."
  :sisters        => "Madam Daeng draws up beside the limes with a mango stone in her handkerchief. “You stole a cutting,” she says. It’s the first thing that she has said to her sister in nineteen years."
  :portions       => "Lek has worked out what a year of Old Heng’s mistakes would cost. From now on he’s going to brew one coffee too many, every night. Careless."
  :who_you_met    => "Grandmother reads the book through, one page at a time, and ties it shut with the red thread. “Six,” she says. “I only ever managed four. Did you think that the coin got into the lime money by accident?” She puts it in your hand, and closes your fingers on it. “It’s yours now. Mind you lose it properly.”"
}

table of_coin(outcome: Outcome) -> Ending {
  :won  => :correct_change
  :sunk => :canal_keeps_it
  :dawn => :dawn
}

table of_courtship(has_lantern: Bool, loses_excuse: Bool) -> Ending {
  false | false => :still_owing
  false | true  => :even
  true  | false => :open_secret
  true  | true  => :one_rope
}

// The coin's ending comes first. There are none while the night goes on. The tenth isn't among
// these, since it depends on the book.
pub fn endings_of(market: Market) -> List<Ending> {
  outcome = market.outcome() else return []
  var endings: List<Ending> = [
    of_coin(outcome),
    of_courtship(market.courtship().has_lantern, market.loses_excuse_by_next_candle()),
  ]
  if market.has_sold(:mango) { endings.push(:sisters) }
  if market.has_sold(:noodles) { endings.push(:portions) }
  endings
}
