// A week's closed mornings, and the dream that they lead to.
import ./days { Day }
import ./dream { Dream, weave }
import ./night { after_night }
import ./sitting { Move, Progress, Sitting, resume }

pub const day_count = 5

// Friday is made from the dream that's four numbers on, so there has to be one.
pub type WeekNumber = Int where it <= Int.max_value() - (day_count - 1)

pub type Week { pub readonly number: WeekNumber, pub readonly closed: List<Sitting> = [] }
  where closed.size <= day_count

pub fn Week.new(number: WeekNumber) -> Week { Week { number } }

pub fn Week.is_over(self) -> Bool { @closed.size == day_count }

// This is none once Friday is closed.
pub fn Week.today(self) -> Day? { Day.all.get(@closed.size) }

pub fn Week.todays_dream(self) -> Dream {
  require not @is_over()

  dream_after(@number, @closed)
}

fn dream_after(number: WeekNumber, closed: [Sitting]) -> Dream {
  require closed.size < day_count

  woven = weave(number + closed.size)
  yesterday = closed.last() else return woven
  after_night(woven, yesterday.conversation.telling, Day.all[closed.size - 1])
}

// Returns false, and changes nothing, unless this is today's dream and its comparison is open.
pub fn Week.close(edit self, morning: Sitting) -> Bool {
  if @is_over() or not morning.progress.is_comparing { return false }
  if morning.conversation.telling.dream != @todays_dream() { return false }
  @closed.push(morning)
  true
}

// The week that these mornings' moves lead to, or none if the rules don't allow them.
pub fn relive(number: WeekNumber, mornings: [List<Move>]) -> Week? {
  var week = Week(number)
  for moves in mornings {
    if week.is_over() { return none }
    morning = resume(week.todays_dream(), Progress { moves, is_comparing: true })
    if not week.close(morning) { return none }
  }

  week
}

pub fn Week.moves(self) -> List<List<Move>> { @closed.map(morning => morning.progress.moves) }
