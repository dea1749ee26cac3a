// Where the browser keeps each week and each single dream's telling, under a key of its own.
import storage
import ./entry { Entry, Title }
import ./entry_text { Reading, from_text, to_text }
import ./week { WeekNumber }

const key_prefix = "telling-"

pub table Trouble | message: Str {
  unread          | "Some of this week couldn’t be read, so this morning starts afresh."
  unkept          | "Your latest moves couldn’t be kept. A reload will lose them."
}

// An entry as the shelf has it, with anything that the teller should be told about that.
pub data Shelved { entry: Entry, trouble: Trouble? = none }

// What the browser wouldn't keep lasts as long as the page. `stored` is what it held instead.
data Unkept { text: Text?, stored: Text? }

var unkept = Map<Title, Unkept>()

// Whatever another tab has kept since then comes first.
fn Unkept.is_overtaken(self, title: Title) -> Bool { @stored != stored_text(title) }

// Otherwise it would count again if that tab went on to remove what it had kept.
pub fn forget_what_was_overtaken() {
  @unkept.retain((title, held) => not held.is_overtaken(title))
}

pub fn recall(title: Title) -> Shelved {
  if @unkept.get(title) is some(held) and not held.is_overtaken(title) {
    return Shelved { entry: from_text(title, held.text).entry, trouble: :unkept }
  }

  Reading { entry, is_morning_lost } = from_text(title, stored_text(title))
  Shelved { entry, trouble: if is_morning_lost { :unread } else { none } }
}

// Everything that has a key or is being held, even if it turns out to be unreadable.
pub fn recall_all() -> List<Entry> {
  titles = Set.of(Storage.keys(:local).filter_map(key => title_for(key)) + @unkept.keys())
  var entries = List<Entry>()
  for title in titles { entries.push(recall(title).entry) }
  entries
}

pub fn keep(entry: Entry) -> Shelved {
  claim identical(result.entry, entry)

  title = entry.title()
  _ = @unkept.swap_remove(title)

  // A press that made no move leaves the text alone, with any part of it that couldn't be read.
  before = recall(title)
  if before.entry == entry { return Shelved { entry, trouble: before.trouble } }

  // Starting over removes the key, which works even when the storage is full.
  text = to_text(entry)
  if Storage.set(:local, key_for(title), text) { return Shelved { entry } }
  @unkept[title] = Unkept { text, stored: stored_text(title) }
  Shelved { entry, trouble: :unkept }
}

// Runs `on.change` whenever another tab may have kept something.
pub helper watch(on.change) {
  live other_tabs = storage.watch(key_prefix, on.outside_change: on.change())

  // A tab that's frozen, or waiting in the browser's history, hears nothing until it's shown again.
  task look_on_waking {
    loop {
      await Window.wait_for(["visibilitychange", "pageshow"])
      on.change()
    }
  }
}

fn stored_text(title: Title) -> Text? { Storage.get(:local, key_for(title)) }

fn key_for(title: Title) -> Text {
  match title {
    :week(number) => "{key_prefix}week-{number}"
    :dream(number) => "{key_prefix}{number}"
  }
}

fn title_for(key: Str) -> Title? {
  name = try key.strip_prefix(key_prefix)
  number = name.strip_prefix("week-") else return :dream(try name.to_int())
  :week(try WeekNumber.of(try number.to_int()))
}
