// What the teller is looking at, by the pointer, the focus or a finger, and what it would cost.
import ./breakfast
import ./preview { preview_of }
import ./spots { Spot }

// The spot that has the pointer or the focus.
var pointed: Spot? = none

// The spot that a finger has tapped once, whose preview stays until a second tap chooses it.
pub var tapped: Spot? = none

pub live attention = @pointed else @tapped
pub live is_awaiting_tap = @tapped is not none and @attention == @tapped

pub live preview = if @attention is some(spot) {
  preview_of(breakfast.conversation, spot)
} else {
  none
}

// A finger may only be scrolling to the hint, so it has to tap to move its preview.
pub fn attend_to(spot: Spot, is_finger: Bool = false) {
  claim breakfast.shown.entry == old breakfast.shown.entry

  @pointed = spot
  if not is_finger and @tapped != spot { @tapped = none }
}

// The pointer can leave one spot after the focus has moved on to another.
pub fn look_away_from(spot: Spot) {
  claim breakfast.shown.entry == old breakfast.shown.entry

  if @pointed == spot { @pointed = none }
}

pub fn tap(spot: Spot) {
  claim breakfast.shown.entry == old breakfast.shown.entry

  attend_to(spot)
  @tapped = spot
}

pub fn forget_tap() { @tapped = none }

pub fn look_away() {
  @pointed = none
  @tapped = none
}

// A button that goes or is disabled once it's pressed would leave the keyboard nowhere.
pub fn return_focus() {
  if not breakfast.conversation.is_over() { Window.focus("spot-{breakfast.telling.latest().spot}") }
}
