// What Grandmother says when you ask her what she would do.
import ../rules/market { Move }
import ../rules/search { turns_seen_in_full }
import ../rules/setting { Time, turns_in_night }

pub const only_the_coin = "“I can’t see a way to keep your promise from here, only to the coin.”"

pub fn suggestion(move: Move, turns_to_win: Int) -> Text {
  verb = if move == :wait { "Wait" } else { "This" }
  "“{verb}, child. It could be home in {turns_to_win.with_noun("turn", "turns")}.”"
}

// Until she can see every move as far as dawn, she may be missing a way.
pub fn no_way_seen(time: Time) -> Str {
  if turns_in_night - time > turns_seen_in_full {
    "“I can’t see a way yet. Wait a turn and ask me again, or take back a turn or two.”"
  } else {
    "“I can’t see a way from here. Take back a turn or two.”"
  }
}
