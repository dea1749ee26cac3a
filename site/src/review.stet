// What a week's closed mornings add up to.
import ./comparison { Tally, tally }
import ./days { Day }
import ./motifs { Motif, Notion }
import ./sitting { Sitting }
import ./week { Week }

pub fn totals(week: Week) -> Tally {
  // Nothing of hers counts as saved, on any morning.
  claim result.saved
    == week.closed.sum(morning => motifs_told(morning).count(it => it is :dreamt(_)))
  claim result.hers == week.closed.sum(morning => motifs_told(morning).count(it => it is :hers(_)))

  Tally {
    saved: week.closed.sum(morning => tally(morning.conversation.telling).saved),
    hers: week.closed.sum(morning => tally(morning.conversation.telling).hers),
    lost: week.closed.sum(morning => tally(morning.conversation.telling).lost),
  }
}

pub fn hearts_saved(week: Week) -> Int {
  week.closed.count(morning => morning.conversation.telling.has_saved_heart())
}

// Each detail of hers, in the order that it was first told.
pub fn her_details(week: Week) -> List<Notion> {
  told = week.closed.flat_map(motifs_told)
  Notion.all
    .filter(notion => told.has(:hers(notion)))
    .sorted_by(notion => told.find(:hers(notion)) else panic("it was told"))
}

pub fn days_told(week: Week, notion: Notion) -> List<Day> {
  Day.all.filter(day => {
    week.closed.get(Int(day)) is some(morning) and motifs_told(morning).has(:hers(notion))
  })
}

fn motifs_told(morning: Sitting) -> List<Motif> {
  morning.conversation.telling.sentences.map(sentence => sentence.motif)
}
