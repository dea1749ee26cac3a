// What the page knows: the conversation so far, and what the teller is looking at.
import router
import storage
import ./dream { Dream, Fragment }
import ./entry { Entry, Title, single }
import ./preview { preview_of }
import ./shelf
import ./sitting { Move, Sitting, after_move }
import ./spots { Spot, spot_count }
import ./telling { Telling, is_one_sentence_on, on_accepting, on_shutting_eyes }
import ./week { WeekNumber }

const dream_count = 99_999

var entry = shelf.recall(title_in_address() else :dream(random_number()))
pub var trouble = shelf.trouble_with(@entry)
pub live title = @entry.title()
pub live day = @entry.day()
pub live finished_week = @entry.finished_week()
pub live conversation = @entry.sitting.conversation
pub live telling = @conversation.telling
pub live is_comparing = @entry.sitting.progress.is_comparing

// The spot that has the pointer or the focus.
var pointed: Spot? = none

// The spot that a finger has tapped once, whose preview stays until a second tap chooses it.
var tapped: Spot? = none

pub live attention = @pointed else @tapped
pub live is_awaiting_tap = @tapped is not none and @attention == @tapped
pub live preview = if @attention is some(spot) { preview_of(@conversation, spot) } else { none }

// A finger may only be scrolling to the hint, so it has to tap to move its preview.
pub fn attend_to(spot: Spot, is_finger: Bool = false) {
  claim @entry == old @entry

  @pointed = spot
  if not is_finger and @tapped != spot { @tapped = none }
}

// The pointer can leave one spot after the focus has moved on to another.
pub fn look_away_from(spot: Spot) {
  claim @entry == old @entry

  if @pointed == spot { @pointed = none }
}

fn keep() {
  shelf.keep(@entry)
  @trouble = shelf.trouble_with(@entry)
}

live other_tabs = storage.watch(shelf.key_prefix, on.outside_change: _ = catch_up())

// A tab that's frozen, or waiting in the browser's history, hears nothing until it's shown again.
task catch_up_on_waking {
  loop {
    await Window.wait_for(["visibilitychange", "pageshow"])
    _ = catch_up()
  }
}

// Returns true if another tab had changed this telling. A tab can miss the news, so each press asks
// first, and is dropped if it was meant for a telling that's out of date.
pub fn catch_up() -> Bool {
  claim result or @entry == old @entry

  shelf.forget_what_was_overtaken()
  kept = shelf.recall(@title)
  @trouble = shelf.trouble_with(kept)
  if kept == @entry { return false }
  take_up(kept)
  true
}

fn title_in_address() -> Title? {
  if number_in_address("week") is some(number) and WeekNumber.of(number) is some(week) {
    return :week(week)
  }

  :dream(try number_in_address("dream"))
}

fn number_in_address(name: Str) -> Int? { (try router.query(name)).to_int() }

fn address_of(title: Title) -> Href {
  match title {
    :week(number) => "?week={number}"
    :dream(number) => "?dream={number}"
  }
}

fn random_number() -> Int { 1 + Random.below(dream_count) }

// The address always names the week or the dream, and not both, so that it can be shared, and Back
// returns to the last one.
task follow_address {
  restart on title_in_address(), router.query("dream")

  named = title_in_address() else return router.replace(address_of(@title))
  if named != @title { take_up(shelf.recall(named)) }
  if named is :week(_) and router.query("dream") is not none { router.replace(address_of(named)) }
}

pub fn open(title: Title) {
  if title != @title { router.push(address_of(title)) }
}

pub fn dream_again() { open(:dream(number_besides(@telling.dream.number))) }

pub fn start_week() {
  loop {
    drawn = Title.week(random_number())
    if drawn != @title and not shelf.recall(drawn).is_begun() { return open(drawn) }
  }
}

pub fn go_back_to_sleep() {
  if @title is :dream(_) { return dream_again() }
  if catch_up() { return }
  @entry.close_morning()
  look_away()
  keep()
}

fn number_besides(taken: Int) -> Int {
  claim result != taken and 1 <= result <= dream_count

  loop {
    number = random_number()
    if number != taken { return number }
  }
}

pub fn tell_again() {
  spec before = old @entry
  claim if catch_up returned false and before.finished_week() is none {
    @entry.week == before.week
      and @entry.sitting.conversation.telling.dream == before.sitting.conversation.telling.dream
      and @entry.sitting.progress.moves.is_empty()
  }

  if catch_up() { return }
  var restarted = copy @entry
  restarted.tell_again()
  prove before.finished_week() is not none or restarted.sitting.progress.moves.is_empty()
  take_up(restarted)
  keep()
}

pub fn start_week_over() {
  claim if catch_up returned false and old @entry.finished_week() is none { @entry == old @entry }

  if catch_up() or @entry.finished_week() is none { return }
  take_up(Entry(@title))
  keep()
}

fn take_up(take other: Entry) {
  @entry = other
  @trouble = shelf.trouble_with(@entry)
  look_away()
}

fn look_away() {
  @pointed = none
  @tapped = none
}

pub fn press(spot: Spot, is_finger: Bool) {
  claim if is_finger and old @tapped != spot { choose never called }

  if catch_up() { return }
  if is_finger and @tapped != spot {
    attend_to(spot)
    @tapped = spot
  } else {
    choose(spot)
  }
}

pub fn answer(agrees: Bool) {
  if catch_up() { return }
  if agrees { accept() } else { refuse() }
}

// Pressing the gap that she's guessing at is one way to agree with her.
pub fn choose(spot: Spot) {
  spec before = old @entry.sitting.conversation
  claim is_one_sentence_on(before.telling, @entry.sitting.conversation.telling)
  claim if before.guess is some(shown) and shown.gap == spot {
    @entry.sitting.conversation.telling == on_accepting(before.telling, shown)
  } else if before.telling.after(spot) is some(preview) {
    @entry.sitting.conversation.telling == preview
  } else {
    @entry.sitting.conversation == before
  }

  // The preview was worked out from this very telling.
  claim @entry.sitting.conversation.telling == (before.after(spot) else before.telling)

  // Choosing never says no to her, and doesn't keep her from guessing after a fragment is told.
  claim @entry.sitting.conversation.listener == before.listener
  claim every gap: Spot {
    if before.telling.can_tell(spot)
        and before.listener.has_idea_for(gap, @entry.sitting.conversation.telling) {
      @entry.sitting.conversation.guess is not none
    }
  }

  attend_to(spot)
  if @conversation.guess?.gap == spot { accept() } else { make(:tell(spot)) }
}

pub fn accept() {
  spec before = old @entry.sitting.conversation
  claim is_one_sentence_on(before.telling, @entry.sitting.conversation.telling)
  claim if before.guess is some(shown) {
    @entry.sitting.conversation.telling == on_accepting(before.telling, shown)
  } else {
    @entry.sitting.conversation == before
  }

  claim @entry.sitting.conversation.listener == before.listener

  make(:accept)
}

pub fn refuse() {
  spec before = old @entry.sitting.conversation
  claim @entry.sitting.conversation.telling == before.telling
    and @entry.sitting.conversation.guess is none
  claim if before.guess is some(shown) {
    @entry.sitting.conversation.listener.refused == before.listener.refused + [shown.notion]
  } else {
    @entry.sitting.conversation == before
  }

  make(:refuse)
}

pub fn shut_eyes() {
  spec before = old @entry.sitting.conversation
  claim if catch_up returned false {
    if before.can_shut_eyes() {
      @entry.sitting.conversation.telling == on_shutting_eyes(before.telling)
        and @entry.sitting.conversation.guess == before.guess
        and @entry.sitting.conversation.listener == before.listener
    } else {
      @entry.sitting.conversation == before
    }
  }

  if catch_up() { return }
  make(:shut_eyes)
}

pub fn make(move: Move) {
  claim @entry.sitting.conversation
    == (after_move(old @entry.sitting.conversation, move) else old @entry.sitting.conversation)
  claim @tapped is none
  claim shelf.keep(@entry) called

  @entry.make(move)
  @tapped = none
  keep()
}

// A button that goes or is disabled once it's pressed would leave the keyboard nowhere.
pub fn return_focus() {
  if not @conversation.is_over() { Window.focus("spot-{@telling.latest().spot}") }
}

pub fn compare() {
  if catch_up() { return }
  @entry.compare()
  keep()
}

// The prover only takes up a claim about a var once it has seen a value that the var could hold.
pub spec fn shortest_entry() -> Entry {
  moon = Fragment { content: :image(:moon), vividness: 1 }
  fragments = List<Fragment?>.filled(spot_count, none).with_item_at(0, moon)
  single(Sitting(Dream { number: 1, fragments, links: [], opening: 0, heart: 0 }))
}
