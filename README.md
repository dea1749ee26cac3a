# Before the Coffee Cools

You've woken from a dream, and you have twelve sentences to tell it before the coffee is cold. The
dream hangs over the breakfast table as a web of eighteen drawn fragments. Each sentence saves one,
refreshes its associates and lets the rest fade. When you come to a gap, your listener guesses what
was in it, from whatever is on her own mind. At the end, the dream you told is shown beside the dream
you had. Over a week of breakfasts, her guesses get into your sleep, and a diary keeps it all.

It's a web page that draws on a 2D canvas, written in Stet. Stet's pages are experimental, and this
one has only been tried in Chromium.

    stet run --watch    # serves it at http://127.0.0.1:8080
    stet test           # needs Node 22.15 or later, and Chromium
    stet prove
    stet release        # writes the site to site/dist

## How to play

- Press a lit fragment to say it next. Pointing at one first shows what it would refresh and what
  you'd lose, and pointing at a told one shows what you said. Tab goes through what can be chosen,
  the arrow keys go through every spot in turn, and Enter presses.
- A finger's first tap on a lit fragment, or on her guess in the web, shows the preview, and a second
  tap makes the move. The preview stays until you go to another spot or a move is made. "Yes, that's
  it", "No" and "Shut your eyes" take one tap, and a mouse, a pen and the keyboard choose in one
  press.
- On a phone, upright from 360 by 553 or on its side from 667 by 375, the web, her question, its answers,
  "Shut your eyes" and the whole of a tap's preview are in sight together. On its side, she and the table
  are beside the web. Either way the button stands on your side of the table, by the coffee. The latest
  sentence and her worries may need a scroll.
- Each fragment's name has a place of its own, clear of every ring and every other name. On a small
  screen the fragments shrink to leave it, and a long name is condensed to fit.
- A fragment's ring has up to seven dashes. A sentence gives two to each fragment that's linked to
  the one you told, and takes one from every other. A fragment with none left is gone.
- Agreeing with a guess takes a sentence, bridges the gap and opens new paths. It often slips in a
  second fragment of hers, which looks just like one of yours. Saying no is free. If you talk over
  a guess, she may bring it up again.
- Pointing at or focusing her guess, or "Yes, that's it", previews agreeing in the same way. The
  preview never names, draws or counts her second fragment.
- Save what you can, and try to reach the heart. When you do, she says so before her guess or her
  closing words. It ends when the coffee is cold, or when nothing is in reach and she has no guess
  waiting.
- The address names the dream, as in `?dream=7`, so a friend can tell the same one. It carries
  nothing of your telling, and an address that names no dream draws one.
- Every screen and dialog opens at its top. The browser's Back still returns to where you had scrolled.

Three more rules:

- **Joining words aren't details.** Only fragments are credited. "Near the lighthouse I met a small
  elephant" may be told as "The owl introduced me to a small elephant", and is still the dream's.
- **A guess needn't lead straight back to the dream.** Its only new path from the gap may go to her
  second fragment.
- **She needn't have a guess for every gap.** She has two ideas for each outline, and needs somewhere
  to lead. She never guesses at the gap left by a fragment of her own.

## Shutting your eyes

"Shut your eyes" gives a dash back to each fragment that lost one to your latest sentence, whether it's
in reach or not, and yours or hers. What that sentence refreshed stays as it is. Agreeing with her
counts as a sentence, and saying no since then makes no difference.

- It can be used from your first chosen sentence until the telling is over, and at other times the
  button is disabled. It takes one press or tap, and is kept like any other move.
- It takes no sentence. A guess that's waiting stays just as it is, and she makes no new one. With no
  guess waiting, she says "Take your time."
- The score to beat doesn't use it, and the comparison doesn't mention it. What you save by it counts.
- It's used up even if no ring had a dash to get back.
- **A fragment that lost its last dash stays gone,** since a fully faded fragment never returns.

These must always hold:

- You can shut your eyes only once in a telling, however you leave it and come back. "Tell it again"
  and each new morning begin another telling.
- Shutting your eyes never changes what you've told, or how many sentences are left.
- Tellings and weeks that were kept before there was such a move open as they were left, and a telling
  that doesn't use it plays as it did.

## A week

"Start a week" draws a week that hasn't been begun, with five mornings from Monday to Friday. The
address names it, as in `?week=7`, and wins over a dream's number. A link carries only that number.
Week 7's Monday is dream 7, its Tuesday is made from dream 8, and so on, each with that dream's
worries. The table shows the day. The rules above hold within each morning, except as follows.

- **Each detail of hers that you told comes back in the next dream,** whether it was a guess, a second
  fragment or one that had come back before. Those that you didn't tell don't.
- In the order told, each takes the place, links and dashes of a dreamt fragment with its outline:
  the one fewest links from the opening, with ties going alphabetically by the name that's shown. It
  never takes the opening or the heart. If no place is left, it doesn't come back. The image that it
  displaces was never dreamt.
- It looks, fades and is told like one of yours. That morning she never offers it, even once it has
  faded, nor guesses at its gap.
- **If you saved the heart itself,** every fragment of the next dream wakes with one more dash. This
  doesn't accumulate.
- In the comparison, what came back counts as hers if it was told, and never as saved or lost. Both
  sides show it in her color, with the day that it came in and the worry that it came from. The score
  to beat is for that morning's dream, and tells nothing of hers.
- "Tell it again" restarts that morning alone, with the same dream. "Go back to sleep" closes the
  morning for good and opens the next. Nothing shows a later morning sooner.
- Closing Friday shows the week: each morning's picture and tally, the totals, the hearts saved, and
  each detail of hers with the days that you told it. Only there can the week be started over.

Where the ticket for weeks left it open:

- **What came back passes for yours, even with her.** Her paths may lead to it, and she doesn't say
  that she was just thinking about it.
- **It can't be refused.** If it's all that's in reach, you have to tell it to finish. So the score to
  beat is what can be saved before telling anything of hers, and you've met it if you save that many
  first. Week 7's Tuesday needs this, since its 11 leaves something of hers in reach. If you've met it,
  and the first thing of hers that you then tell is one that came back, the comparison says "It's hard
  to get further without something of hers."
- **The day it came in** is the day that you agreed to it or it slipped in. If it drops out and she
  brings it up again, that's a new day.
- **A week is begun by its first move.** A number too large to have a Friday names no week.

These must always hold:

- A detail that began as hers is credited to her on every morning that it's told, and never counts
  as saved.
- A closed morning never changes, and a morning's dream depends only on the week's number and the
  closed mornings.
- A single dream plays and scores as it did before there were weeks.

## The diary

"Diary" lists every week and then every single dream that has a kept telling, by number. Each shows
how far it has got, or its tally if it's finished, and opens as it was left. A week's closed mornings
can be reread there as their comparisons, but not changed. A dream is finished once nothing more can
be told, and a week once Friday is closed. What has been started over, or of which nothing can be
read, isn't listed.

## What's kept

- The browser keeps each dream's telling after every move. However you come back to the dream, it's
  as you left it, with the comparison if you'd opened that. Two tabs on one dream show the same telling.
- Only "Tell it again", at the ending, starts a dream over, and it leaves the other dreams alone.
- If what's kept can't be read, or isn't a telling that the rules allow, that dream starts afresh.
- If the browser won't keep anything, play goes on, and the telling lasts until the page is closed or
  reloaded. After that the dream is as the browser last kept it, which may be at its opening.
- **While the telling or week on screen is ahead of what's kept,** the page says "Your latest moves
  couldn't be kept. A reload will lose them." That goes for the comparison and the finished week too.
  Each move tries again, and the warning goes once one is kept. A finished week has no move left to try
  with. The warning speaks only of what's on screen, so it goes when you open another dream, and shows
  again when you come back.
- A press in a tab that has missed another tab's move only brings it up to date. If two tabs move
  within a few milliseconds, both end up with the later move.
- A week is kept by the same rules, as a whole. So a morning that's closed while the storage is full
  stays closed only as long as that page's telling lasts. Weeks and single dreams never affect each other.
- **A damaged week keeps its closed mornings before the first that can't be read,** or that the rules
  don't allow. That morning starts afresh, and any later ones go. Until the next move, the page says
  "Some of this week couldn't be read, so this morning starts afresh." Nothing is overwritten until then,
  whether by opening the week or the diary, or by a press that makes no move. If all five closed mornings
  are sound, the week is finished and nothing is said, since no morning starts afresh.
- **A tab that's still running an earlier version can't be mended.** If it meets a move that it doesn't
  know, it opens the week on Monday without a word, and its next press overwrites the week. Reload old tabs.

Both messages are alerts for a screen reader. They go in the top bar, which then stays in sight, and they
take the title's place if there isn't room for both.

These must always hold:

- Damage to one morning never costs you a morning that you closed before it.
- The page tells you whenever a reload would lose moves of the telling or week on screen.

It's the moves that are kept, in local storage under a key such as `telling-7` or `telling-week-7`, and
coming back replays them. So a change to how dreams are woven, to how she guesses or to what a night
does, changes or drops people's tellings and weeks.

## The rules, and how they're checked

**Proved,** for every dream and every order of play:

- **You reach a fragment only through a link from something already told.** Every sentence after the
  opening follows a link from an earlier one, and no spot is told twice. Any fading fragment that
  has such a link can be told while the coffee lasts.
- **A sentence saves one fragment, refreshes its associates and fades the rest,** by just the amounts
  above.
- **A move is one sentence at most, and carries on the same telling.** Choosing a spot tells that
  fragment, takes the guess that's on offer there, or changes nothing. Agreeing tells the very guess
  that's on offer, and saying no leaves the telling as it was. The telling is over just when nothing
  can be told and no guess is waiting, which is always so after twelve sentences.
- **Shutting your eyes gives back just the dashes that the latest sentence took,** whether that was a
  fragment or her guess, to each fragment that's still there. It changes nothing else of the web, nor
  what's been told, the sentences left, her waiting guess or what was refused.
- **You can shut your eyes once in a telling,** just when a sentence has been chosen and the telling
  isn't over. No other move uses up the chance or gives it back, and each new telling has it. A kept
  telling that shuts its eyes twice isn't accepted.
- **A fully faded fragment never returns.** A gap stays a gap or is filled with something of hers.
  Whatever has gone from the web, the dream's or hers, is never seen at any spot for the rest of that
  telling. Nothing is in the web twice.
- **Her guesses fit their gaps.** A gap keeps an outline, such as "something loud" or "someone in a
  hat". Any guess that she offers has that outline, comes from one of her worries, hasn't been
  refused, and can be accepted.
- **She does guess.** After you tell a fragment, she has a guess if there's coffee left and something
  told leads to a dreamt image's gap, so long as she has a fitting idea that's neither used nor refused,
  and a fragment of the dream is still fading within two spots of the gap with no link to it. Saying no
  refuses just the guess on offer, and no other move refuses anything.
- **Accepting a guess opens paths that were never there.** Each is new, and ends at a fragment
  that's still fading once you've agreed. At least one starts at the gap, and the rest start there or
  at her second fragment. You can follow any path from the gap at once, if there's coffee left.
- **A second fragment that comes with a guess does arrive,** at an empty spot with a path from the
  gap. It comes from the same worry, and isn't the guess over again. Nothing else appears.
- **Every detail is credited to the dream or to her.** A detail is a fragment that you told. It's
  credited to the dream exactly when the dream had that image at that spot. Otherwise it's hers,
  with the image that it replaced, if any, and a worry that really was on her mind, or else as
  something that came back. Nothing of hers is ever credited to the dream. A detail came by a path of
  hers exactly when the link that it followed is one that she added.
- **The dream you had agrees with the dream you told.** A fragment is saved exactly when you told
  that image there, replaced when you told something of hers there, and otherwise lost. What came
  back is none of those, and is hers on both sides. "Saved" counts the true sentences and "hers" the
  others, in a morning and over a week, and a morning's saved and lost add up to all that was dreamt.
- **A night brings back just the details of hers that you told.** Each is in the next dream, unless no
  image with its outline is left but the opening and the heart. One that had come back before keeps the
  day that it came in. Every spot keeps its links, its outline and its dashes, with one more dash just
  if you saved the heart itself. It's only tested that a week gives each night the right dream, telling
  and day, so that a new detail is dated rightly and the heart's dash doesn't accumulate. Which place
  each detail takes, and which gets the last one, are only tested too.
- **She leaves what came back alone.** She never offers it, as a guess or a second fragment, nor
  guesses at its gap. A single dream has nothing of hers in it on waking.
- **A closed morning never changes, and a morning's dream depends only on the week's number and the
  closed mornings.** A morning closes just at its comparison, and the next opens untold. Telling it
  again restarts the open morning alone, with the same dream. Starting the week over does nothing until
  Friday is closed.
- **A preview lists exactly what the choice loses and refreshes,** whether it's a fragment or her guess,
  and never lists her second fragment. Pointing at a spot changes nothing of the telling, and nor does
  a first tap choose it.
- **Replaying what's kept gives the very telling that was left,** with her waiting guess, what was
  refused and whether the comparison was open. Moves that the rules don't allow, or a comparison
  before the end, give a fresh telling. Replaying a week gives the week that was left, too. The page
  tries to keep the telling each time that you tell, agree, say no or shut your eyes. It's only tested
  that it does so when you open the comparison, close a morning or start over.
- **A morning that was closed by the rules stays, whatever moves are kept after it,** even ones that the
  rules don't allow. That's proved where every move is one that the page knows. Finding the sound mornings
  in a text that has an unknown move, or is cut short or garbled, is only tested.
- **The score to beat can be matched,** by some order of fragments with nothing of hers and no shut
  eyes. That order goes on until nothing is in reach but what came back. It's only tested that the score
  is a good one, and it can sometimes be beaten.

**Where the proofs stop.**

- **At the browser's storage.** Writing to it, reading it back and noticing another tab's move are only
  tested. If the browser fails to keep a move, a reload takes that move back, and what can't be read
  starts afresh. Then a faded fragment can return, you can shut your eyes again, and a closed morning
  can reopen.
- **At the screen.** No claim covers what's drawn, or which move a button makes and how many times. It's
  proved that the page makes moves only in the ways above, and that nothing at the table starts a
  telling over. The proofs about the page rest on Stet's experimental model of one.
- **At an Undo.** No claim stops someone from adding a button that puts back an earlier telling, or one
  in the top bar that starts it over. That's left to no_undo.tests, which presses every button on the
  page, whatever it's called, and a few likely keys. In a week it presses those at Tuesday's table and
  in the diary. It would miss an Undo by some other key or gesture.

**Checked as each dream is made,** with a panic if it's false: its fragments all differ and have
at most seven dashes, its opening and its heart are dreamt images, and both ends of each link are
fragments. The proofs rely on that.

**Only tested:**

- That a single dream is one connected web of eighteen images, whose heart can be reached without her
  help, and that the ending lists them all. Later in a week, the only way to the heart may be through
  something of hers that came back.
- Which gap she asks about, which worry she tries first, where she aims her paths, and that she
  brings a second fragment at all. So is the distance between two spots, which a claim shares with
  the code.
- That single dreams play and score as they did before weeks and shut eyes, by a fingerprint of sixty
  tellings, and that a telling and a week that were kept then still open.
- Where each detail comes back and with which day, against a slow model of the ticket's words.
- The week's total lost, its hearts and its list of her details, all that the diary lists, and that a
  new week hasn't been begun.
- That a sentence leads on from the latest one that's linked to it.
- That each press on the page makes one move, and the right one, that "Shut your eyes" is disabled
  just when it can't be used, and that the ending is offered only once the telling is over.
- That a reload, Back, a link and a second tab each find the right telling or week, and that play goes
  on when what's kept is nonsense or the storage is full.
- When each of the two messages shows, and that a damaged week isn't overwritten before a move. The
  warning is compared with a real reload after every press of some drawn sessions.
- Which presses count as a finger's, and that a tap's preview stays.
- That the game, a preview and either message are in sight on a phone, and that everything opens at its
  top. These were tried with the longest previews of 20,000 tellings, in emulated phones with the test
  machine's fonts. With a much wider font, a long preview rides up over the coffee and "Shut your eyes".
- That every name has room, for drawn dreams in any web of at least 345 by 270.
- That each button lies over its fragment, that long sentences can be read on a phone, that her
  bubble's tail joins its edge, and that the keyboard gets every hint that the pointer does.
- All the words and pictures, including the preview's and the ending's. Page tests play whole
  tellings, and read rings, threads, gaps, her guess and colors back from the canvas. What the
  sketches, the cup and the listener look like was only checked by eye.

## The code

It's all in site/src.

| Part | Files |
|-|-|
| The rules, with no vars or views | motifs, spots, dream, traces, **telling**, listener, conversation, preview, sitting, comparison, best_telling, days, **night**, week, entry, review |
| The words | twists, wording, remarks, hints, verdict, diary |
| The state | breakfast, shelf |
| The views | app, and each `_view` |
| The drawing | surface, layout, sky, medallions, flourishes, and the pictures and sketches |

The page uses Stet's look, icons, dialog, toasts and list_keys. It leaves three parts that might have
fitted. The comparison is two passages of prose, and the diary and the week's details are lists in one
fixed order, so none is an extra/data_table. A toast would cover part of the game, so the two messages
about what's kept aren't toasts. A tooltip would cover the neighbors that you're choosing among, so
hints have a line of their own. And keys only move the focus or press what has it, so widgets/shortcuts
has nothing to do. It uses `Storage` and not `storage.slot`, since a slot has one key for life, and the
dream changes with the address.
