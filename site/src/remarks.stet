// What the listener says after each move.
import ./conversation { Conversation }
import ./wording { question }

const at_the_heart = "Oh. No wonder you woke up looking like that."

pub fn remark(conversation: Conversation) -> Text {
  if not has_just_reached_heart(conversation) { return reply(conversation) }
  has_more_to_say = conversation.guess is not none or conversation.is_over()
  if has_more_to_say { "{at_the_heart} {reply(conversation)}" } else { at_the_heart }
}

// Once she has had an answer, or is only waiting for you, the moment has passed.
fn has_just_reached_heart(conversation: Conversation) -> Bool {
  conversation.telling.latest().spot == conversation.telling.dream.heart
    and conversation.mood() is :listening | :guessing
}

fn reply(conversation: Conversation) -> Text {
  telling = conversation.telling
  if conversation.guess is some(guess) { return question(telling, guess) }
  if telling.sentences_left() == 0 { return "What a dream! And now your coffee’s gone cold." }
  if conversation.is_over() { return "And that’s all there is? It’s funny how they go." }

  latest = telling.latest()
  if conversation.mood() == :sorry { return "No? Sorry, I’m interrupting. Go on." }
  if conversation.mood() == :patient { return "Take your time." }
  if latest.after is none {
    return "Oh, a dream! Quick, before you lose it. What came next?"
  }

  if conversation.mood() == :pleased { return "I knew it! And then what?" }

  label = latest.motif.label()
  if telling.dream.motif_at(latest.spot) is none {
    return "The {label}! How odd, I was just thinking about that."
  }

  match telling.sentences.size % 4 {
    0 => "The {label}, right. And then?"
    1 => "Mm-hm. I’m listening."
    2 => "Of course, the {label}. Go on."
    else => "How strange. What else?"
  }
}
