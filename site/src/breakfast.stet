// What the page knows: the conversation so far, and what the teller is looking at.
import router
import storage
import ./dream { Dream, Fragment, weave }
import ./preview { preview_of }
import ./shelf
import ./sitting { Move, Sitting, after_move, resume }
import ./spots { Spot, spot_count }
import ./telling { Telling, is_one_move_on, on_accepting }

const dream_count = 99_999

var sitting = first_sitting()
pub live conversation = @sitting.conversation
pub live telling = @conversation.telling
pub live is_comparing = @sitting.progress.is_comparing

// The spot that has the pointer or the focus.
var pointed: Spot? = none

// The spot that a finger has tapped once, whose preview stays until a second tap chooses it.
var tapped: Spot? = none

pub live attention = @pointed else @tapped
pub live is_awaiting_tap = @tapped is not none and @attention == @tapped
pub live preview = if @attention is some(spot) { preview_of(@conversation, spot) } else { none }

// A finger may only be scrolling to the hint, so it has to tap to move its preview.
pub fn attend_to(spot: Spot, is_finger: Bool = false) {
  claim @sitting == old @sitting

  @pointed = spot
  if not is_finger and @tapped != spot { @tapped = none }
}

// The pointer can leave one spot after the focus has moved on to another.
pub fn look_away_from(spot: Spot) {
  claim @sitting == old @sitting

  if @pointed == spot { @pointed = none }
}

fn first_sitting() -> Sitting { as_left(weave(number_in_address() else random_number())) }

pub fn as_left(dream: Dream) -> Sitting { resume(dream, shelf.recall(dream.number)) }

fn keep() { shelf.keep(@telling.dream.number, @sitting.progress) }

live other_tabs = storage.watch(shelf.key_prefix, on.outside_change: _ = catch_up())

// A tab that's frozen, or waiting in the browser's history, hears nothing until it's shown again.
task catch_up_on_waking {
  loop {
    await Window.wait_for(["visibilitychange", "pageshow"])
    _ = catch_up()
  }
}

// Returns true if another tab had changed this telling. A tab can miss the news, so each press asks
// first, and is dropped if it was meant for a telling that's out of date.
pub fn catch_up() -> Bool {
  claim result or @sitting == old @sitting

  shelf.forget_what_was_overtaken()
  kept = as_left(@telling.dream)
  if kept == @sitting { return false }
  take_up(kept)
  true
}

fn number_in_address() -> Int? { (try router.query("dream")).to_int() }

fn random_number() -> Int { 1 + Random.below(dream_count) }

// The address always names the dream, so that it can be shared, and Back returns to the last one.
task follow_address {
  restart on number_in_address()

  number = number_in_address() else return router.replace("?dream={@telling.dream.number}")
  if number != @telling.dream.number { take_up(as_left(weave(number))) }
}

pub fn dream_again() {
  router.push("?dream={number_besides(@telling.dream.number)}")
}

fn number_besides(taken: Int) -> Int {
  claim result != taken and 1 <= result <= dream_count

  loop {
    number = random_number()
    if number != taken { return number }
  }
}

pub fn tell_again() {
  claim if catch_up returned false {
    @sitting.conversation.telling == Telling(old @sitting.conversation.telling.dream)
  }

  if catch_up() { return }
  take_up(Sitting(@telling.dream))
  keep()
}

fn take_up(take other: Sitting) {
  @sitting = other
  @pointed = none
  @tapped = none
}

pub fn press(spot: Spot, is_finger: Bool) {
  claim if is_finger and old @tapped != spot { choose never called }

  if catch_up() { return }
  if is_finger and @tapped != spot {
    attend_to(spot)
    @tapped = spot
  } else {
    choose(spot)
  }
}

pub fn answer(agrees: Bool) {
  if catch_up() { return }
  if agrees { accept() } else { refuse() }
}

// Pressing the gap that she's guessing at is one way to agree with her.
pub fn choose(spot: Spot) {
  spec before = old @sitting.conversation
  claim is_one_move_on(before.telling, @sitting.conversation.telling)
  claim if before.guess is some(shown) and shown.gap == spot {
    @sitting.conversation.telling == on_accepting(before.telling, shown)
  } else if before.telling.after(spot) is some(preview) {
    @sitting.conversation.telling == preview
  } else {
    @sitting.conversation == before
  }

  // The preview was worked out from this very telling.
  claim @sitting.conversation.telling == (before.after(spot) else before.telling)

  // Choosing never says no to her, and doesn't keep her from guessing after a fragment is told.
  claim @sitting.conversation.listener == before.listener
  claim every gap: Spot {
    if before.telling.can_tell(spot)
        and before.listener.has_idea_for(gap, @sitting.conversation.telling) {
      @sitting.conversation.guess is not none
    }
  }

  attend_to(spot)
  if @conversation.guess?.gap == spot { accept() } else { make(:tell(spot)) }
}

pub fn accept() {
  spec before = old @sitting.conversation
  claim is_one_move_on(before.telling, @sitting.conversation.telling)
  claim if before.guess is some(shown) {
    @sitting.conversation.telling == on_accepting(before.telling, shown)
  } else {
    @sitting.conversation == before
  }

  claim @sitting.conversation.listener == before.listener

  make(:accept)
}

pub fn refuse() {
  spec before = old @sitting.conversation
  claim @sitting.conversation.telling == before.telling and @sitting.conversation.guess is none
  claim if before.guess is some(shown) {
    @sitting.conversation.listener.refused == before.listener.refused + [shown.notion]
  } else {
    @sitting.conversation == before
  }

  make(:refuse)
}

pub fn make(move: Move) {
  claim @sitting.conversation
    == (after_move(old @sitting.conversation, move) else old @sitting.conversation)
  claim @tapped is none
  claim shelf.keep(@sitting.conversation.telling.dream.number, @sitting.progress) called

  @sitting.make(move)
  @tapped = none
  keep()
}

// An answer's button goes once it's pressed, which would leave the keyboard nowhere.
pub fn return_focus() {
  if not @conversation.is_over() { Window.focus("spot-{@telling.latest().spot}") }
}

pub fn compare() {
  if catch_up() { return }
  @sitting.compare()
  keep()
}

// The prover only takes up a claim about a var once it has seen a value that the var could hold.
pub spec fn shortest_sitting() -> Sitting {
  moon = Fragment { content: :image(:moon), vividness: 1 }
  fragments = List<Fragment?>.filled(spot_count, none).with_item_at(0, moon)
  Sitting(Dream { number: 1, fragments, links: [], opening: 0, heart: 0 })
}
