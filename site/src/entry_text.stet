// The text that an entry is kept as, and what can be made of it when it's damaged.
import json
import ./dream { weave }
import ./entry { Entry, Title, WeekProgress, progress_of, resume_week, single }
import ./sitting { Move, Progress, no_progress, resume }
import ./week { Week, WeekNumber }

// This is none if there's nothing to keep.
pub fn to_text(entry: Entry) -> Text? {
  if not entry.is_begun() { return none }
  week = entry.week else return json.encode(entry.sitting.progress)
  json.encode(progress_of(week, entry.sitting))
}

// `is_morning_lost` says that a week's open morning starts afresh, since some text was left out.
pub data Reading { entry: Entry, is_morning_lost: Bool = false }

// A dream starts afresh unless the text can be read, and the rules allow all of it. A week does so
// from its first morning of which that isn't true.
pub fn from_text(title: Title, text: Str?) -> Reading {
  claim result.entry.title() == title

  // Leaving and coming back never changes a week, or a dream that was woven from its number.
  claim every left: Entry {
    dream = left.sitting.conversation.telling.dream
    if weave(title.number()) returns woven {
      if to_text(left) returns left_text {
        if left.title() == title and left_text == text and (title is :week(_) or dream == woven) {
          result.entry == left
        }
      }
    }
  }

  // A morning that was closed by the rules stays, whatever moves are kept after it.
  claim every sound: Week {
    if title == :week(sound.number)
        and text is some(written)
        and json.try_decode<WeekProgress>(written) is some(progress)
        and progress.closed.starts_with(sound.moves()) {
      result.entry.week is some(week) and week.closed.starts_with(sound.closed)
    }
  }

  kept = text else return Reading { entry: Entry(title) }
  match title {
    :week(number) => read_week(number, kept)
    :dream(number) => {
      progress = json.try_decode<Progress>(kept) else no_progress
      Reading { entry: single(resume(weave(number), progress)) }
    }
  }
}

fn read_week(number: WeekNumber, text: Str) -> Reading {
  progress = json.try_decode<WeekProgress>(text) else {
    entry =
      resume_week(number, WeekProgress { closed: readable_mornings(text), today: no_progress })
    return Reading { entry, is_morning_lost: entry.finished_week() is none }
  }

  entry = resume_week(number, progress)
  is_morning_lost =
    entry.week is some(week) and not week.is_over() and progress_of(week, entry.sitting) != progress
  Reading { entry, is_morning_lost }
}

// The closed mornings before the first that can't be read. The text needn't be JSON after them, so
// each is cut off at its bracket, which no move has.
fn readable_mornings(text: Str) -> List<List<Move>> {
  listed = text.cut_text(`"closed"`).1?.cut('[').1 else return []
  var mornings = List<List<Move>>()
  for piece in listed.split(']') {
    moves = piece.trim().strip_prefix(",") else piece
    mornings.push(json.try_decode<List<Move>>("{moves}]") else break)
  }

  mornings
}
