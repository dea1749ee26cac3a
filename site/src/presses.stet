// All that a button may call to play, or to open something else.
//
// A tab can miss the news of another's move. So each press that could change what's kept catches up
// first, and is dropped if it was meant for a telling that's out of date.
import ./address
import ./breakfast { catch_up }
import ./entry { Title }
import ./pointer
import ./shelf
import ./sitting { after_move }
import ./spots { Spot }
import ./telling { is_one_sentence_on, on_accepting, on_shutting_eyes }

pub fn press_spot(spot: Spot, is_finger: Bool) {
  claim if is_finger and old pointer.tapped != spot { choose never called }
  claim never uses breakfast.make except [choose]

  if catch_up() { return }
  if is_finger and pointer.tapped != spot { pointer.tap(spot) } else { choose(spot) }
}

// Pressing the gap that she's guessing at is one way to agree with her.
fn choose(spot: Spot) {
  spec before = old breakfast.shown.entry.sitting.conversation
  claim is_one_sentence_on(before.telling, breakfast.shown.entry.sitting.conversation.telling)
  claim if before.guess is some(shown) and shown.gap == spot {
    breakfast.shown.entry.sitting.conversation.telling == on_accepting(before.telling, shown)
  } else if before.telling.after(spot) is some(preview) {
    breakfast.shown.entry.sitting.conversation.telling == preview
  } else {
    breakfast.shown.entry.sitting.conversation == before
  }

  // The preview was worked out from this very telling.
  claim breakfast.shown.entry.sitting.conversation.telling
    == (before.after(spot) else before.telling)

  // Choosing never says no to her, and doesn't keep her from guessing after a fragment is told.
  claim breakfast.shown.entry.sitting.conversation.listener == before.listener
  claim every gap: Spot {
    if before.telling.can_tell(spot)
        and before.listener.has_idea_for(gap, breakfast.shown.entry.sitting.conversation.telling) {
      breakfast.shown.entry.sitting.conversation.guess is not none
    }
  }

  pointer.attend_to(spot)
  if breakfast.conversation.guess?.gap == spot {
    breakfast.make(:accept)
    prove after_move(before, :accept) == breakfast.shown.entry.sitting.conversation
  } else {
    breakfast.make(:tell(spot))
  }
}

pub fn accept() {
  spec before = old breakfast.shown.entry.sitting.conversation
  claim if catch_up returned false {
    now = breakfast.shown.entry.sitting.conversation
    is_one_sentence_on(before.telling, now.telling)
      and now.listener == before.listener
      and if before.guess is some(shown) {
        now.telling == on_accepting(before.telling, shown)
      } else {
        now == before
      }
  }

  if catch_up() { return }
  breakfast.make(:accept)
}

pub fn refuse() {
  spec before = old breakfast.shown.entry.sitting.conversation
  claim if catch_up returned false {
    now = breakfast.shown.entry.sitting.conversation
    now.telling == before.telling
      and now.guess is none
      and if before.guess is some(shown) {
        now.listener.refused == before.listener.refused + [shown.notion]
      } else {
        now == before
      }
  }

  if catch_up() { return }
  breakfast.make(:refuse)
}

pub fn shut_eyes() {
  spec before = old breakfast.shown.entry.sitting.conversation
  claim if catch_up returned false {
    now = breakfast.shown.entry.sitting.conversation
    if before.can_shut_eyes() {
      now.telling == on_shutting_eyes(before.telling)
        and now.guess == before.guess
        and now.listener == before.listener
    } else {
      now == before
    }
  }

  if catch_up() { return }
  breakfast.make(:shut_eyes)
}

pub fn compare() {
  if catch_up() { return }
  breakfast.compare()
}

pub fn tell_again() {
  if catch_up() { return }
  breakfast.tell_again()
}

pub fn go_back_to_sleep() {
  if breakfast.title is :dream(_) { return new_dream() }
  if catch_up() { return }
  breakfast.close_morning()
}

pub fn start_week_over() {
  if catch_up() { return }
  breakfast.start_week_over()
}

// The rest only change the address.
pub fn open(title: Title) { address.go_to(title) }

pub fn new_dream() {
  open(:dream(address.number_besides(breakfast.telling.dream.number)))
}

pub fn start_week() {
  loop {
    drawn = Title.week(address.random_number())
    if drawn != breakfast.title and not shelf.recall(drawn).entry.is_begun() { return open(drawn) }
  }
}
