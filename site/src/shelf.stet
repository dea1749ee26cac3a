// Where the browser keeps each week and each single dream's telling, under a key of its own.
import ./entry { Entry, Title, from_text }

pub const key_prefix = "telling-"

// What the browser wouldn't keep lasts as long as the page. `stored` is what it held instead.
data Unkept { text: Text?, stored: Text? }

var unkept = Map<Title, Unkept>()

// What another tab has kept since then comes first, even if that tab goes on to remove it.
pub fn forget_what_was_overtaken() {
  @unkept.retain((title, held) => held.stored == Storage.get(:local, key_for(title)))
}

fn key_for(title: Title) -> Text {
  match title {
    :week(number) => "{key_prefix}week-{number}"
    :dream(number) => "{key_prefix}{number}"
  }
}

pub fn keep(entry: Entry) {
  title = entry.title()

  // Starting over removes the key, which works even when the storage is full.
  text = entry.to_text()
  if Storage.set(:local, key_for(title), text) {
    _ = @unkept.swap_remove(title)
  } else {
    @unkept[title] = Unkept { text, stored: Storage.get(:local, key_for(title)) }
  }
}

pub fn recall(title: Title) -> Entry {
  stored = Storage.get(:local, key_for(title))
  if @unkept.get(title) is some(held) and held.stored == stored {
    return from_text(title, held.text)
  }

  from_text(title, stored)
}
