// What the diary lists, and what it says of each entry.
import ./comparison { Tally, tally }
import ./entry { Entry, Title }
import ./review { totals }

// Weeks come first, and then single dreams, each by number.
pub fn listed(entries: [Entry]) -> List<Entry> {
  entries
    .filter(entry => entry.is_begun())
    .sorted_by(entry => (entry.week is none, entry.title().number()))
}

pub fn title_text(title: Title) -> Text {
  match title {
    :week(number) => "Week {number}"
    :dream(number) => "Dream {number}"
  }
}

pub fn progress_text(entry: Entry) -> Text {
  if entry.finished_week() is some(week) { return tally_text(totals(week)) }
  conversation = entry.sitting.conversation
  left = "{conversation.telling.sentences_left().with_noun("sentence", "sentences")} left"
  if entry.day() is some(day) {
    return "{day.title}, {if conversation.is_over() { "all told" } else { left }}"
  }

  if conversation.is_over() { tally_text(tally(conversation.telling)) } else { left }
}

fn tally_text(tally: Tally) -> Text { "{tally.saved} saved, {tally.lost} lost, {tally.hers} hers" }
