// One breakfast: the telling, the listener, and whose turn it is.
import ./dream { Dream }
import ./listener { Listener }
import ./spots { Spot, all_spots }
import ./telling { Guess, Telling }

pub type Mood = listening | guessing | pleased | sorry

pub type Conversation {
  pub readonly telling: Telling,
  pub readonly listener: Listener,
  pub readonly guess: Guess? = none,
  reaction: Mood = :listening,
}
  // The guess that's on offer always fits its gap, can be accepted, and hasn't been refused.
  claim if @guess is some(guess) { @listener.could_offer(guess, @telling) }
  // All that she has brought into the web came from something on her mind.
  claim every notion in @telling.used { @listener.worries.has(notion.worry) }

pub fn Conversation.new(dream: Dream) -> Conversation {
  Conversation { telling: Telling(dream), listener: Listener(dream.number) }
}

// Talking over a guess doesn't refuse it, so she may bring it up again.
pub fn Conversation.tell(edit self, spot: Spot) -> Bool {
  if not @telling.tell(spot) { return false }
  @reaction = :listening
  @guess = @listener.guess(@telling)
  true
}

// Her guess has opened new paths, so she lets the teller take one before she guesses again.
pub fn Conversation.accept(edit self) {
  guess = @guess.take() else return
  is_accepted = @telling.accept(guess)
  prove is_accepted
  @reaction = :pleased
}

// Saying no takes no time, and she then keeps quiet until the next sentence.
pub fn Conversation.refuse(edit self) {
  claim identical(@telling, old @telling) and @guess is none

  guess = @guess.take() else return
  @listener.refused.push(guess.notion)
  @reaction = :sorry
}

pub fn Conversation.mood(self) -> Mood {
  if @guess is none { @reaction } else { :guessing }
}

pub fn Conversation.choices(self) -> List<Spot> {
  all_spots.filter(spot => @telling.can_tell(spot))
}

pub fn Conversation.is_over(self) -> Bool { @guess is none and @choices().is_empty() }
