// A week's closed mornings, and the dream that they lead to.
import ./days { Day }
import ./dream { Dream, weave }
import ./night { after_night }
import ./sitting { Move, Progress, Sitting, resume }

pub const day_count = 5

// Friday is made from the dream that's four numbers on, so there has to be one.
pub type WeekNumber = Int where it <= Int.max_value() - (day_count - 1)

pub type Week { pub readonly number: WeekNumber, pub readonly closed: List<Sitting> = [] }
  where closed.size <= day_count
  // A morning's dream depends only on the week's number and the mornings that were closed before
  // it.
  claim every i, morning in @closed {
    morning.progress.is_comparing
      and morning.conversation.telling.dream == dream_after(@number, @closed[..i])
  }
  // A closed morning never changes.
  claim every method { @number == old @number and @closed.starts_with(old @closed) }

pub fn Week.new(number: WeekNumber) -> Week {
  claim result.number == number and result.closed.is_empty()

  Week { number }
}

pub fn Week.is_over(self) -> Bool { @closed.size == day_count }

// This is none once Friday is closed.
pub fn Week.today(self) -> Day? { Day.all.get(@closed.size) }

pub fn Week.todays_dream(self) -> Dream {
  require not @is_over()

  dream_after(@number, @closed)
}

fn dream_after(number: WeekNumber, closed: [Sitting]) -> Dream {
  require closed.size < day_count

  woven = weave(number + closed.size)
  yesterday = closed.last() else return woven
  after_night(woven, yesterday.conversation.telling, Day.all[closed.size - 1])
}

// Returns false, and changes nothing, unless this is today's dream and its comparison is open.
pub fn Week.close(edit self, morning: Sitting) -> Bool {
  claim result
    == (not old @is_over()
      and morning.progress.is_comparing
      and morning.conversation.telling.dream == old @todays_dream())
  claim if result { @closed == old @closed + [morning] } else { self == old self }

  if @is_over() or not morning.progress.is_comparing { return false }
  if morning.conversation.telling.dream != @todays_dream() { return false }
  @closed.push(morning)
  true
}

// The week that these mornings' moves lead to, up to the first that the rules don't allow.
pub fn relive(number: WeekNumber, mornings: [List<Move>]) -> Week {
  claim result.number == number and mornings.starts_with(result.moves())
  claim every sound: Week {
    if sound.number == number and mornings.starts_with(sound.moves()) {
      result.closed.starts_with(sound.closed)
    }
  }

  var week = Week(number)
  for at, moves in mornings {
    invariant week.number == number and week.moves() == mornings[..at]
    invariant every sound: Week {
      if sound.number == number and mornings.starts_with(sound.moves()) {
        every i in 0..min(at, sound.closed.size) { week.closed[i] == sound.closed[i] }
      }
    }

    if week.is_over() { return week }
    morning = resume(week.todays_dream(), Progress { moves, is_comparing: true })
    if not week.close(morning) { return week }
  }

  week
}

pub fn Week.moves(self) -> List<List<Move>> { @closed.map(morning => morning.progress.moves) }
