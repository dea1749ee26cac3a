// Where the browser keeps each dream's telling, under a key of its own.
import json
import ./sitting { Progress, no_progress }

pub const key_prefix = "telling-"

// What the browser wouldn't keep lasts as long as the page. `stored` is what it held instead.
data Unkept { progress: Progress, stored: Text? }

var unkept = Map<Int, Unkept>()

// What another tab has kept since then comes first, even if that tab goes on to remove it.
pub fn forget_what_was_overtaken() {
  @unkept.retain((number, held) => held.stored == Storage.get(:local, key_for(number)))
}

fn key_for(dream_number: Int) -> Text { "{key_prefix}{dream_number}" }

pub fn keep(dream_number: Int, progress: Progress) {
  key = key_for(dream_number)

  // Starting over removes the key, which works even when the storage is full.
  text: Text? = if progress == no_progress { none } else { json.encode(progress) }
  if Storage.set(:local, key, text) {
    _ = @unkept.swap_remove(dream_number)
  } else {
    @unkept[dream_number] = Unkept { progress, stored: Storage.get(:local, key) }
  }
}

pub fn recall(dream_number: Int) -> Progress {
  stored = Storage.get(:local, key_for(dream_number))
  if @unkept.get(dream_number) is some(held) and held.stored == stored { return held.progress }
  text = stored else return no_progress
  json.try_decode<Progress>(text) else no_progress
}
