// Presses of the book's buttons for a promise. They can overlap, since each takes a moment.
import ./commands
import ./rules/cast { Seller }

// "Promise it" is for another night, and "Promise for tonight" is for the one that's open.
pub type Occasion = another_night | tonight

// These go back to the last press that was made with no other under way.
var unanswered = 0
var was_any_refused = false

// The book waits for this before it closes, so that no refusal goes unread.
pub live are_all_accepted = @unanswered == 0 and not @was_any_refused

// Fails with the reason if this press is refused.
pub fn promise(seller: Seller, occasion: Occasion) {
  if @unanswered == 0 { @was_any_refused = false }
  @unanswered += 1
  on_exit(() => @unanswered -= 1)
  await carry_out(seller, occasion) catch reason {
    @was_any_refused = true
    fail reason
  }
}

fn carry_out(seller: Seller, occasion: Occasion) {
  match occasion {
    :another_night => await commands.promise_another_night(seller)
    :tonight => await commands.promise_tonight(seller)
  }
}
