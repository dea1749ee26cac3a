// A single dream or a week, as far as it has got. It's what an address names and the browser keeps.
import json { Json }
import ./days { Day }
import ./dream { weave }
import ./sitting { Move, Progress, Sitting, after_move, no_progress, resume }
import ./week { Week, WeekNumber, day_count, relive }
import ./telling

pub type Title = week(WeekNumber) | dream(Int)

pub fn Title.number(self) -> Int {
  match self {
    :week(number) => number
    :dream(number) => number
  }
}

// All that has to be kept of a week. Once Friday is closed, `today` has no progress.
pub data WeekProgress { closed: List<List<Move>>, today: Progress }

pub WeekProgress is Json { is_saved = true }

const no_week_progress = WeekProgress { closed: [], today: no_progress }

// In a week, `sitting` is this morning's, and it stays Friday's once that's closed.
pub type Entry { pub readonly week: Week?, pub readonly sitting: Sitting }
  claim match @week {
    none => true
    some(week) if week.is_over() => @sitting == week.closed[day_count - 1]
    some(week) => @sitting.conversation.telling.dream == week.todays_dream()
  }
  // Nothing changes a closed morning, or turns one week or dream into another.
  claim every method {
    @title() == old @title()
      and (old @week is not some(was)
        or (@week is some(now) and now.closed.starts_with(was.closed)))
  }

pub fn Entry.new(title: Title) -> Entry {
  claim result.title() == title

  match title {
    :week(number) => Entry { week: Week(number), sitting: Sitting(weave(number)) }
    :dream(number) => single(Sitting(weave(number)))
  }
}

pub fn single(take sitting: Sitting) -> Entry { Entry { week: none, sitting } }

pub fn Entry.title(self) -> Title {
  week = @week else return :dream(@sitting.conversation.telling.dream.number)
  :week(week.number)
}

// This is none for a single dream, and for a week that's over.
pub fn Entry.day(self) -> Day? { (try @week).today() }

pub fn Entry.finished_week(self) -> read Week? {
  if @week is some(week) and week.is_over() { week } else { none }
}

pub fn Entry.is_begun(self) -> Bool { @to_text() is not none }

pub fn Entry.make(edit self, move: Move) {
  claim @week == old @week
  claim @sitting.conversation
    == (after_move(old @sitting.conversation, move) else old @sitting.conversation)

  @sitting.make(move)
}

pub fn Entry.compare(edit self) { @sitting.compare() }

pub fn Entry.tell_again(edit self) {
  claim @week == old @week
  claim if old @finished_week() is none {
    @sitting.conversation.telling == telling.Telling(old @sitting.conversation.telling.dream)
      and @sitting.progress == no_progress
  }

  if @finished_week() is none { @sitting = Sitting(copy @sitting.conversation.telling.dream) }
}

// This does nothing unless it's a morning of a week, at its comparison.
pub fn Entry.close_morning(edit self) {
  claim if old @week is some(was) and not was.is_over() and old @sitting.progress.is_comparing {
    @week is some(now)
      and now.closed == was.closed + [old @sitting]
      and (now.is_over() or @sitting == Sitting(now.todays_dream()))
  } else {
    self == old self
  }

  if edit @week is some(week) and week.close(@sitting) and not week.is_over() {
    @sitting = Sitting(week.todays_dream())
  }
}

// This is none if there's nothing to keep.
pub fn Entry.to_text(self) -> Text? {
  week = @week else {
    return if @sitting.progress == no_progress { none } else { json.encode(@sitting.progress) }
  }

  progress = progress_of(week, @sitting)
  if progress == no_week_progress { none } else { json.encode(progress) }
}

fn progress_of(week: Week, morning: Sitting) -> WeekProgress {
  today = if week.is_over() { no_progress } else { morning.progress }
  WeekProgress { closed: week.moves(), today }
}

// A dream starts afresh unless the text can be read, and the rules allow all of it. A week does so
// from its first morning of which that isn't true.
pub fn from_text(title: Title, text: Str?) -> Entry {
  claim result.title() == title

  // Leaving and coming back never changes a week, or a dream that was woven from its number.
  claim every left: Entry {
    dream = left.sitting.conversation.telling.dream
    if weave(title.number()) returns woven {
      if left.to_text() returns left_text {
        if left.title() == title and left_text == text and (title is :week(_) or dream == woven) {
          result == left
        }
      }
    }
  }

  // A morning that was closed by the rules stays, whatever moves are kept after it.
  claim every sound: Week {
    if title == :week(sound.number)
        and text is some(written)
        and json.try_decode<WeekProgress>(written) is some(progress)
        and progress.closed.starts_with(sound.moves()) {
      result.week is some(week) and week.closed.starts_with(sound.closed)
    }
  }

  kept = text else return Entry(title)
  match title {
    :week(number) => {
      progress = json.try_decode<WeekProgress>(kept)
        else WeekProgress { closed: readable_mornings(kept), today: no_progress }
      resume_week(number, progress)
    }
    :dream(number) => {
      progress = json.try_decode<Progress>(kept) else return Entry(title)
      single(resume(weave(number), progress))
    }
  }
}

// The closed mornings before the first that can't be read. The text needn't be JSON after them, so
// each is cut off at its bracket, which no move has.
fn readable_mornings(text: Str) -> List<List<Move>> {
  listed = text.cut_text(`"closed"`).1?.cut('[').1 else return []
  var mornings = List<List<Move>>()
  for piece in listed.split(']') {
    moves = piece.trim().strip_prefix(",") else piece
    mornings.push(json.try_decode<List<Move>>("{moves}]") else break)
  }

  mornings
}

fn resume_week(number: WeekNumber, progress: WeekProgress) -> Entry {
  claim result.week == relive(number, progress.closed)
  claim progress_of(relive(number, progress.closed), result.sitting) == progress
    or result.finished_week() is not none
    or result.sitting.progress == no_progress

  claim every left: Entry {
    if left.week is some(week)
        and week.number == number
        and progress_of(week, left.sitting) == progress {
      result == left
    }
  }

  week = relive(number, progress.closed)
  if week.is_over() { return Entry { week, sitting: week.closed[day_count - 1] } }
  today = if week.closed.size == progress.closed.size { progress.today } else { no_progress }
  Entry { week, sitting: resume(week.todays_dream(), today) }
}

// Whether this morning starts afresh because some of the text that it came from was left out.
pub fn Entry.has_dropped_some_of(self, text: Str) -> Bool {
  week = @week else return false
  not week.is_over() and json.try_decode<WeekProgress>(text) != progress_of(week, @sitting)
}
