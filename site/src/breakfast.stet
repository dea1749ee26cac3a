// What the page knows: the conversation so far, and what the teller is looking at.
import router
import ./conversation { Conversation }
import ./dream { Dream, weave }
import ./spots { Spot }

const dream_count = 99_999

pub var conversation = Conversation(weave(number_in_address() else random_number()))
pub live telling = @conversation.telling

pub var is_comparing = false

// The spot that has the pointer or the focus.
pub var attention: Spot? = none

pub fn attend_to(spot: Spot) { @attention = spot }

// The pointer can leave one spot after the focus has moved on to another.
pub fn look_away_from(spot: Spot) {
  if @attention == spot { @attention = none }
}

fn number_in_address() -> Int? { (try router.query("dream")).to_int() }

fn random_number() -> Int { 1 + Random.below(dream_count) }

// The address always names the dream, so that it can be shared, and Back returns to the last one.
task follow_address {
  restart on number_in_address()

  number = number_in_address() else return router.replace("?dream={@telling.dream.number}")
  if number != @telling.dream.number { wake_from(weave(number)) }
}

pub fn dream_again() { router.push("?dream={random_number()}") }

pub fn tell_again() { wake_from(@telling.dream) }

fn wake_from(dream: Dream) {
  @conversation = Conversation(dream)
  @is_comparing = false
  @attention = none
}

// Pressing the gap that she's guessing at is one way to agree with her.
pub fn choose(spot: Spot) {
  attend_to(spot)
  if @conversation.guess?.gap == spot { accept() } else { _ = @conversation.tell(spot) }
}

pub fn accept() {
  @conversation.accept()
  return_focus()
}

pub fn refuse() {
  @conversation.refuse()
  return_focus()
}

// An answer's button goes once it's pressed, which would leave the keyboard nowhere.
fn return_focus() {
  if not @conversation.is_over() { Window.focus("spot-{@telling.latest().spot}") }
}

pub fn compare() { @is_comparing = true }
