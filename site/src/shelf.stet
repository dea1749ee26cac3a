// Where the browser keeps each week and each single dream's telling, under a key of its own.
import ./entry { Entry, Title, from_text }
import ./week { WeekNumber }

pub const key_prefix = "telling-"

// What the browser wouldn't keep lasts as long as the page. `stored` is what it held instead.
data Unkept { text: Text?, stored: Text? }

var unkept = Map<Title, Unkept>()

// What another tab has kept since then comes first, even if that tab goes on to remove it.
pub fn forget_what_was_overtaken() {
  @unkept.retain((title, held) => held.stored == Storage.get(:local, key_for(title)))
}

fn key_for(title: Title) -> Text {
  match title {
    :week(number) => "{key_prefix}week-{number}"
    :dream(number) => "{key_prefix}{number}"
  }
}

fn title_for(key: Str) -> Title? {
  name = try key.strip_prefix(key_prefix)
  number = name.strip_prefix("week-") else return :dream(try name.to_int())
  :week(try WeekNumber.of(try number.to_int()))
}

pub fn keep(entry: Entry) {
  title = entry.title()
  _ = @unkept.swap_remove(title)

  // A press that made no move leaves the text alone, with any part of it that couldn't be read.
  if recall(title) == entry { return }

  // Starting over removes the key, which works even when the storage is full.
  text = entry.to_text()
  if not Storage.set(:local, key_for(title), text) {
    @unkept[title] = Unkept { text, stored: Storage.get(:local, key_for(title)) }
  }
}

pub fn recall(title: Title) -> Entry {
  stored = Storage.get(:local, key_for(title))
  if @unkept.get(title) is some(held) and held.stored == stored {
    return from_text(title, held.text)
  }

  from_text(title, stored)
}

pub table Trouble | message: Str {
  unread          | "Some of this week couldn’t be read, so this morning starts afresh."
  unkept          | "Your latest moves couldn’t be kept. A reload will lose them."
}

// What the teller should know about an entry that has just been recalled or kept.
pub fn trouble_with(entry: Entry) -> Trouble? {
  if @unkept.has(entry.title()) { return :unkept }
  stored = try Storage.get(:local, key_for(entry.title()))
  if entry.has_dropped_some_of(stored) { :unread } else { none }
}

// Everything that has a key or is being held, even if it turns out to be unreadable.
pub fn recall_all() -> List<Entry> {
  titles = Set.of(Storage.keys(:local).filter_map(key => title_for(key)) + @unkept.keys())
  var entries = List<Entry>()
  for title in titles { entries.push(recall(title)) }
  entries
}
