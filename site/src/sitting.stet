// A conversation with the moves that led to it, so that it can be left and taken up again.
import json { Json }
import ./conversation { Conversation }
import ./dream { Dream }
import ./spots { Spot }
import ./telling { carries_on }

pub type Move = tell(Spot) | accept | refuse | shut_eyes

pub Move is Json

// All that has to be kept of a telling. The rest follows from the dream and the rules.
pub data Progress { moves: List<Move>, is_comparing: Bool }

pub Progress is Json { is_saved = true }

pub const no_progress = Progress { moves: [], is_comparing: false }

pub type Sitting { pub readonly conversation: Conversation, pub readonly progress: Progress }
  claim replayed(@conversation.telling.dream, @progress.moves) == @conversation
  claim if @progress.is_comparing { @conversation.is_over() }
  // Nothing that's been said, refused or opened is ever taken back.
  claim every method {
    carries_on(old @conversation.telling, @conversation.telling)
      and @progress.moves.starts_with(old @progress.moves)
      and (@progress.is_comparing or not old @progress.is_comparing)
  }

// Where these moves lead from the dream's opening, or none if the rules don't allow one of them.
spec fn replayed(dream: Dream, moves: [Move]) -> Conversation? {
  last = moves.last() else return Conversation(dream)
  after_move(try replayed(dream, moves[..moves.size - 1]), last)
}

// However a telling was arrived at, its eyes were shut once at most, and it knows whether they
// were.
pub proof fn eyes_are_shut_once(dream: Dream, moves: [Move]) {
  claim if replayed(dream, moves) is some(left) {
    moves.count(move => move == :shut_eyes) == if left.telling.has_shut_eyes { 1 } else { 0 }
  }

  if moves.size > 0 { eyes_are_shut_once(dream, moves[..moves.size - 1]) }
}

// If the rules allow all of these moves, they allow the first `count`.
proof fn allowed_from_the_start(dream: Dream, moves: [Move], count: Int) {
  require 0 <= count <= moves.size

  claim replayed(dream, moves) is none or replayed(dream, moves[..count]) is not none

  if count < moves.size {
    allowed_from_the_start(dream, moves[..moves.size - 1], count)
  }
}

pub fn after_move(before: Conversation, move: Move) -> Conversation? {
  claim (result is not none) == match move {
    :tell(spot) => before.telling.can_tell(spot)
    :accept | :refuse => before.guess is not none
    :shut_eyes => before.can_shut_eyes()
  }

  var after = copy before
  match move {
    :tell(spot) => if not after.tell(spot) { return none }
    :accept | :refuse if before.guess is none => return none
    :accept => after.accept()
    :refuse => after.refuse()
    :shut_eyes => if not after.shut_eyes() { return none }
  }

  after
}

pub fn Sitting.new(dream: Dream) -> Sitting {
  claim result.conversation == Conversation(dream) and result.progress == no_progress

  Sitting { conversation: Conversation(dream), progress: no_progress }
}

// The dream starts afresh unless the rules allow all of `progress`.
pub fn resume(dream: Dream, progress: Progress) -> Sitting {
  claim result.conversation.telling.dream == dream
  claim if replayed(dream, progress.moves) is some(left)
      and (left.is_over() or not progress.is_comparing) {
    result.conversation == left and result.progress == progress
  } else {
    result == Sitting(dream)
  }

  var conversation = Conversation(dream)
  for at, move in progress.moves {
    invariant replayed(dream, progress.moves[..at]) == conversation
    invariant conversation.telling.dream == dream

    proof allowed_from_the_start(dream, progress.moves, at + 1)
    conversation = after_move(conversation, move) else return Sitting(dream)
  }

  if progress.is_comparing and not conversation.is_over() { return Sitting(dream) }
  Sitting { conversation, progress }
}

// Leaving and coming back never changes a telling.
pub proof fn comes_back_as_left(left: Sitting) {
  claim json.try_decode<Progress>(json.encode(left.progress)) == left.progress
  claim resume(left.conversation.telling.dream, left.progress) == left
}

// A move that the rules don't allow changes nothing.
pub fn Sitting.make(edit self, move: Move) {
  claim @conversation == (after_move(old @conversation, move) else old @conversation)

  @conversation = after_move(@conversation, move) else return
  @progress.moves.push(move)
}

pub fn Sitting.compare(edit self) {
  claim @conversation == old @conversation and @progress.is_comparing == @conversation.is_over()

  if @conversation.is_over() { @progress.is_comparing = true }
}
