// What the page knows: the conversation so far, and what the teller is looking at.
import ./address
import ./dream { Dream, Fragment }
import ./entry { Entry, Title, single }
import ./pointer
import ./shelf { Shelved }
import ./sitting { Move, Sitting, after_move }
import ./spots { Spot, spot_count }
import ./telling { Telling, is_one_sentence_on, on_accepting, on_shutting_eyes }

pub var shown = shelf.recall(address.first_title())
pub live trouble = @shown.trouble
pub live title = @shown.entry.title()
pub live day = @shown.entry.day()
pub live finished_week = @shown.entry.finished_week()
pub live conversation = @shown.entry.sitting.conversation
pub live telling = @conversation.telling
pub live is_comparing = @shown.entry.sitting.progress.is_comparing

fn keep() { @shown = shelf.keep(@shown.entry) }

live address_bar = address.follow(@title, on.change: take_up(shelf.recall(value)))
live other_tabs = shelf.watch(on.change: _ = catch_up())

// Returns true if another tab had changed this telling. A tab can miss the news, so each press asks
// first, and is dropped if it was meant for a telling that's out of date.
pub fn catch_up() -> Bool {
  claim result or @shown.entry == old @shown.entry

  shelf.forget_what_was_overtaken()
  kept = shelf.recall(@title)
  if kept == @shown { return false }
  was_behind = kept.entry != @shown.entry
  @shown = kept
  if was_behind { pointer.look_away() }
  was_behind
}

pub fn dream_again() {
  address.go_to(:dream(address.number_besides(@telling.dream.number)))
}

pub fn start_week() {
  loop {
    drawn = Title.week(address.random_number())
    if drawn != @title and not shelf.recall(drawn).entry.is_begun() { return address.go_to(drawn) }
  }
}

pub fn go_back_to_sleep() {
  if @title is :dream(_) { return dream_again() }
  if catch_up() { return }
  @shown.entry.close_morning()
  pointer.look_away()
  keep()
}

pub fn tell_again() {
  spec before = old @shown.entry
  claim if catch_up returned false and before.finished_week() is none {
    @shown.entry.week == before.week
      and @shown.entry.sitting.conversation.telling.dream
        == before.sitting.conversation.telling.dream
      and @shown.entry.sitting.progress.moves.is_empty()
  }

  if catch_up() { return }
  var restarted = copy @shown.entry
  restarted.tell_again()
  prove before.finished_week() is not none or restarted.sitting.progress.moves.is_empty()
  take_up(shelf.keep(restarted))
}

pub fn start_week_over() {
  claim if catch_up returned false and old @shown.entry.finished_week() is none {
    @shown.entry == old @shown.entry
  }

  if catch_up() or @shown.entry.finished_week() is none { return }
  take_up(shelf.keep(Entry(@title)))
}

fn take_up(take other: Shelved) {
  @shown = other
  pointer.look_away()
}

pub fn press(spot: Spot, is_finger: Bool) {
  claim if is_finger and old pointer.tapped != spot { choose never called }

  if catch_up() { return }
  if is_finger and pointer.tapped != spot { pointer.tap(spot) } else { choose(spot) }
}

pub fn answer(agrees: Bool) {
  if catch_up() { return }
  if agrees { accept() } else { refuse() }
}

// Pressing the gap that she's guessing at is one way to agree with her.
pub fn choose(spot: Spot) {
  spec before = old @shown.entry.sitting.conversation
  claim is_one_sentence_on(before.telling, @shown.entry.sitting.conversation.telling)
  claim if before.guess is some(guess) and guess.gap == spot {
    @shown.entry.sitting.conversation.telling == on_accepting(before.telling, guess)
  } else if before.telling.after(spot) is some(preview) {
    @shown.entry.sitting.conversation.telling == preview
  } else {
    @shown.entry.sitting.conversation == before
  }

  // The preview was worked out from this very telling.
  claim @shown.entry.sitting.conversation.telling == (before.after(spot) else before.telling)

  // Choosing never says no to her, and doesn't keep her from guessing after a fragment is told.
  claim @shown.entry.sitting.conversation.listener == before.listener
  claim every gap: Spot {
    if before.telling.can_tell(spot)
        and before.listener.has_idea_for(gap, @shown.entry.sitting.conversation.telling) {
      @shown.entry.sitting.conversation.guess is not none
    }
  }

  pointer.attend_to(spot)
  if @conversation.guess?.gap == spot { accept() } else { make(:tell(spot)) }
}

pub fn accept() {
  spec before = old @shown.entry.sitting.conversation
  claim is_one_sentence_on(before.telling, @shown.entry.sitting.conversation.telling)
  claim if before.guess is some(guess) {
    @shown.entry.sitting.conversation.telling == on_accepting(before.telling, guess)
  } else {
    @shown.entry.sitting.conversation == before
  }

  claim @shown.entry.sitting.conversation.listener == before.listener

  make(:accept)
}

pub fn refuse() {
  spec before = old @shown.entry.sitting.conversation
  claim @shown.entry.sitting.conversation.telling == before.telling
    and @shown.entry.sitting.conversation.guess is none
  claim if before.guess is some(guess) {
    @shown.entry.sitting.conversation.listener.refused == before.listener.refused + [guess.notion]
  } else {
    @shown.entry.sitting.conversation == before
  }

  make(:refuse)
}

pub fn shut_eyes() {
  spec before = old @shown.entry.sitting.conversation
  claim if catch_up returned false {
    if before.can_shut_eyes() {
      @shown.entry.sitting.conversation.telling == on_shutting_eyes(before.telling)
        and @shown.entry.sitting.conversation.guess == before.guess
        and @shown.entry.sitting.conversation.listener == before.listener
    } else {
      @shown.entry.sitting.conversation == before
    }
  }

  if catch_up() { return }
  make(:shut_eyes)
}

pub fn make(move: Move) {
  claim @shown.entry.sitting.conversation
    == (after_move(old @shown.entry.sitting.conversation, move)
      else old @shown.entry.sitting.conversation)
  claim pointer.tapped is none
  claim shelf.keep(@shown.entry) called

  @shown.entry.make(move)
  pointer.forget_tap()
  keep()
}

pub fn compare() {
  if catch_up() { return }
  @shown.entry.compare()
  keep()
}

// The prover only takes up a claim about a var once it has seen a value that the var could hold.
pub spec fn shortest_entry() -> Shelved {
  moon = Fragment { content: :image(:moon), vividness: 1 }
  fragments = List<Fragment?>.filled(spot_count, none).with_item_at(0, moon)
  dream = Dream { number: 1, fragments, links: [], opening: 0, heart: 0 }
  Shelved { entry: single(Sitting(dream)) }
}
