// A single dream or a week, as far as it has got. It's what an address names and the browser keeps.
import json { Json }
import ./days { Day }
import ./dream { weave }
import ./sitting { Move, Progress, Sitting, after_move, no_progress, resume }
import ./week { Week, WeekNumber, day_count, relive }
import ./telling

pub type Title = week(WeekNumber) | dream(Int)

pub fn Title.number(self) -> Int {
  match self {
    :week(number) => number
    :dream(number) => number
  }
}

// All that has to be kept of a week. Once Friday is closed, `today` has no progress.
pub data WeekProgress { closed: List<List<Move>>, today: Progress }

pub WeekProgress is Json { is_saved = true }

// In a week, `sitting` is this morning's, and it stays Friday's once that's closed.
pub type Entry { pub readonly week: Week?, pub readonly sitting: Sitting }
  claim match @week {
    none => true
    some(week) if week.is_over() => @sitting == week.closed[day_count - 1]
    some(week) => @sitting.conversation.telling.dream == week.todays_dream()
  }
  // Nothing changes a closed morning, or turns one week or dream into another.
  claim every method {
    @title() == old @title()
      and (old @week is not some(was)
        or (@week is some(now) and now.closed.starts_with(was.closed)))
  }

pub fn Entry.new(title: Title) -> Entry {
  claim result.title() == title

  match title {
    :week(number) => Entry { week: Week(number), sitting: Sitting(weave(number)) }
    :dream(number) => single(Sitting(weave(number)))
  }
}

pub fn single(take sitting: Sitting) -> Entry { Entry { week: none, sitting } }

pub fn Entry.title(self) -> Title {
  week = @week else return :dream(@sitting.conversation.telling.dream.number)
  :week(week.number)
}

// This is none for a single dream, and for a week that's over.
pub fn Entry.day(self) -> Day? { (try @week).today() }

pub fn Entry.finished_week(self) -> read Week? {
  if @week is some(week) and week.is_over() { week } else { none }
}

pub fn Entry.is_begun(self) -> Bool {
  @sitting.progress != no_progress or (@week is some(week) and not week.closed.is_empty())
}

pub fn Entry.make(edit self, move: Move) {
  claim @week == old @week
  claim @sitting.conversation
    == (after_move(old @sitting.conversation, move) else old @sitting.conversation)

  @sitting.make(move)
}

pub fn Entry.compare(edit self) { @sitting.compare() }

pub fn Entry.tell_again(edit self) {
  claim @week == old @week
  claim if old @finished_week() is none {
    @sitting.conversation.telling == telling.Telling(old @sitting.conversation.telling.dream)
      and @sitting.progress == no_progress
  }

  if @finished_week() is none { @sitting = Sitting(copy @sitting.conversation.telling.dream) }
}

// This does nothing unless it's a morning of a week, at its comparison.
pub fn Entry.close_morning(edit self) {
  claim if old @week is some(was) and not was.is_over() and old @sitting.progress.is_comparing {
    @week is some(now)
      and now.closed == was.closed + [old @sitting]
      and (now.is_over() or @sitting == Sitting(now.todays_dream()))
  } else {
    self == old self
  }

  if edit @week is some(week) and week.close(@sitting) and not week.is_over() {
    @sitting = Sitting(week.todays_dream())
  }
}

pub fn progress_of(week: Week, morning: Sitting) -> WeekProgress {
  today = if week.is_over() { no_progress } else { morning.progress }
  WeekProgress { closed: week.moves(), today }
}

// The week starts afresh from its first morning that the rules don't allow.
pub fn resume_week(number: WeekNumber, progress: WeekProgress) -> Entry {
  claim result.week == relive(number, progress.closed)
  claim progress_of(relive(number, progress.closed), result.sitting) == progress
    or result.finished_week() is not none
    or result.sitting.progress == no_progress

  claim every left: Entry {
    if left.week is some(week)
        and week.number == number
        and progress_of(week, left.sitting) == progress {
      result == left
    }
  }

  week = relive(number, progress.closed)
  if week.is_over() { return Entry { week, sitting: week.closed[day_count - 1] } }
  today = if week.closed.size == progress.closed.size { progress.today } else { no_progress }
  Entry { week, sitting: resume(week.todays_dream(), today) }
}
