# Before the Coffee Cools

You've woken from a dream, and you have twelve sentences to tell it before the coffee is cold. The
dream hangs over the breakfast table as a web of eighteen drawn fragments. Each sentence saves one,
refreshes its associates and lets the rest fade. When you come to a gap, your listener guesses what
was in it, from whatever is on her own mind. At the end, the dream you told is shown beside the dream
you had.

It's a web page that draws on a 2D canvas, written in Stet. Stet's pages are experimental, and this
one has only been tried in Chromium.

    stet run --watch    # serves it at http://127.0.0.1:8080
    stet test           # needs Node 22.15 or later, and Chromium
    stet prove
    stet release        # writes the site to site/dist

## How to play

- Press a lit fragment to say it next. Pointing at one first shows what it would refresh and what
  you'd lose. Tab and Enter work too.
- A fragment's ring has up to seven dashes. A sentence gives two to each fragment that's linked to
  the one you told, and takes one from every other. A fragment with none left is gone.
- Agreeing with a guess takes a sentence, bridges the gap and opens new paths. It often slips in a
  second fragment of hers, which looks just like one of yours. Saying no is free. If you talk over
  a guess, she may bring it up again.
- Save what you can, and try to reach the heart. It ends when the coffee is cold, or when nothing is
  in reach and she has no guess waiting.
- The address names the dream, as in `?dream=7`, so a friend can tell the same one. Nothing is
  stored, and a reload or "Tell it again" begins a new telling of it.

## The rules, and how they're checked

**Proved,** for every dream and every order of play:

- **You reach a fragment only through a link from something already told.** Every sentence after the
  opening follows a link from an earlier one, and no spot is told twice. Any fading fragment that
  has such a link can be told while the coffee lasts.
- **A sentence saves one fragment, refreshes its associates and fades the rest,** by just the amounts
  above.
- **A fully faded fragment never returns.** A gap stays a gap or is filled with something of hers,
  and a dreamt image is only ever at a spot where it was dreamt. Once something of hers has been in
  the web, it can't be brought in again.
- **Her guesses fit their gaps.** A gap keeps an outline, such as "something loud" or "someone in a
  hat". Any guess that she offers has that outline, and comes from one of her worries. Accepting one
  adds at least one path that wasn't in the dream.
- **Every detail is credited to the dream or to her.** A detail is a fragment that you told. It's
  credited to the dream exactly when the dream had that image at that spot. Otherwise it's hers,
  with the worry that it came from and the image that it replaced, if any.

**Only tested:**

- That a dream is one connected web of eighteen different images, whose heart can be reached without
  her help.
- That she does make guesses, and that each can be accepted. Accepting checks that on every call.
- The lookup of whether two spots are linked, which the claims share with the code.
- The counts of what was saved, lost and hers, and which paths the ending credits to her.
- All the words, pictures and controls. Page tests play whole tellings, and read rings, threads and
  colors back from the canvas. The sketches, the cup and the listener were only checked by eye.

The ending's score to beat comes from a search that plays by the same rules, so it can be matched.
The search isn't exhaustive, so it can sometimes be beaten too.

## The code

It's all in site/src.

| Part | Files |
|-|-|
| The rules, with no vars or views | motifs, spots, dream, traces, **telling**, listener, conversation, comparison, best_telling |
| The words | twists, wording, remarks, hints, verdict |
| The state | breakfast |
| The views | app, and each `_view` |
| The drawing | surface, layout, sky, medallions, flourishes, and the pictures and sketches |

The page uses Stet's look, icons, dialog and toasts. It leaves three parts that might have fitted.
The comparison is two passages of prose with nothing to sort, so it isn't an extra/data_table. A
tooltip would cover the neighbors that you're choosing among, so hints have a line of their own. And
there are no shortcuts beyond Tab and Enter, so widgets/shortcuts has nothing to do.
