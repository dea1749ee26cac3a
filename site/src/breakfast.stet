// The dream or week that's on the screen, kept in step with the address and the shelf. The views
// read this, and change it only through presses.stet.
import ./address
import ./dream { Dream, Fragment }
import ./entry { Entry, single }
import ./pointer
import ./shelf { Shelved }
import ./sitting { Move, Sitting, after_move }
import ./spots { spot_count }

pub var shown = shelf.recall(address.first_title())
pub live trouble = @shown.trouble
pub live title = @shown.entry.title()
pub live day = @shown.entry.day()
pub live finished_week = @shown.entry.finished_week()
pub live conversation = @shown.entry.sitting.conversation
pub live telling = @conversation.telling
pub live is_comparing = @shown.entry.sitting.progress.is_comparing

live address_bar = address.follow(@title, on.change: take_up(shelf.recall(value)))
live other_tabs = shelf.watch(on.change: _ = catch_up())

// Returns true if another tab had changed this telling. It may have changed only the trouble.
pub fn catch_up() -> Bool {
  claim result or identical(@shown.entry, old @shown.entry)

  shelf.forget_what_was_overtaken()
  kept = shelf.recall(@title)
  if kept.entry != @shown.entry {
    take_up(kept)
    return true
  }

  if kept.trouble != @shown.trouble { @shown.trouble = kept.trouble }
  false
}

pub fn make(move: Move) {
  spec before = old @shown.entry.sitting.conversation
  claim @shown.entry.sitting.conversation == (after_move(before, move) else before)
  claim pointer.tapped is none
  claim shelf.keep(@shown.entry) called

  @shown.entry.make(move)
  @shown = shelf.keep(@shown.entry)
  pointer.forget_tap()
}

pub fn compare() {
  @shown.entry.compare()
  @shown = shelf.keep(@shown.entry)
}

pub fn tell_again() {
  spec before = old @shown.entry
  claim if before.finished_week() is none {
    now = @shown.entry
    now.week == before.week
      and now.sitting.conversation.telling.dream == before.sitting.conversation.telling.dream
      and now.sitting.progress.moves.is_empty()
  }

  var restarted = copy @shown.entry
  restarted.tell_again()
  prove before.finished_week() is not none or restarted.sitting.progress.moves.is_empty()
  take_up(shelf.keep(restarted))
}

pub fn close_morning() {
  @shown.entry.close_morning()
  take_up(shelf.keep(@shown.entry))
}

pub fn start_week_over() {
  claim if old @shown.entry.finished_week() is none { @shown.entry == old @shown.entry }

  if @finished_week is not none { take_up(shelf.keep(Entry(@title))) }
}

// What was pointed at or tapped belonged to the last telling.
fn take_up(take other: Shelved) {
  @shown = other
  pointer.look_away()
}

// The prover only takes up a claim about a var once it has seen a value that the var could hold.
pub spec fn smallest_shown() -> Shelved {
  moon = Fragment { content: :image(:moon), vividness: 1 }
  fragments = List<Fragment?>.filled(spot_count, none).with_item_at(0, moon)
  dream = Dream { number: 1, fragments, links: [], opening: 0, heart: 0 }
  Shelved { entry: single(Sitting(dream)) }
}
