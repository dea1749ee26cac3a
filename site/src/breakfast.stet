// What the page knows: the conversation so far, and what the teller is looking at.
import router
import ./conversation { Conversation }
import ./dream { weave }
import ./spots { Spot }

pub var conversation = Conversation(weave(number_in_address() else 1))
pub live telling = @conversation.telling

pub var is_comparing = false

// The spot that has the pointer or the focus.
pub var attention: Spot? = none

pub fn attend_to(spot: Spot) { @attention = spot }

// The pointer can leave one spot after the focus has moved on to another.
pub fn look_away_from(spot: Spot) {
  if @attention == spot { @attention = none }
}

fn number_in_address() -> Int? { (try router.query("dream")).to_int() }

// Pressing the gap that she's guessing at is one way to agree with her.
pub fn choose(spot: Spot) {
  attend_to(spot)
  if @conversation.guess?.gap == spot { accept() } else { _ = @conversation.tell(spot) }
}

pub fn accept() {
  @conversation.accept()
  return_focus()
}

pub fn refuse() {
  @conversation.refuse()
  return_focus()
}

// An answer's button goes once it's pressed, which would leave the keyboard nowhere.
fn return_focus() {
  if not @conversation.is_over() { Window.focus("spot-{@telling.latest().spot}") }
}

pub fn compare() { @is_comparing = true }
