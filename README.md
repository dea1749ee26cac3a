# Before the Coffee Cools

This is a game about losing a dream by telling it. You have twelve sentences before the coffee is cold,
and the dream hangs over the breakfast table as a web of eighteen drawn fragments. Each sentence saves
one and lets others fade. When you come to a gap, your listener guesses what was in it, from whatever
is on her own mind. At the end, the dream you told is shown beside the dream you had. Over a week of
breakfasts, her guesses get into your sleep.

It's a web page that draws on a 2D canvas, written in Stet. Stet's pages are experimental, and this one
has only been tried in Chromium.

## Run it, and tell a dream

You need Stet, and Node 22.15 or later. Run this in the project's folder:

    stet run --watch

1. Open <http://127.0.0.1:8080/?dream=7>. Your first sentence is the orange, so eleven are left.
2. Click the owl, the elephant and the tortoise. She asks, "And after the tortoise, something loud? Was
   it a car horn?"
3. Click "Yes, that's it", and then the bridge, which is the dream's heart.
4. Click the waiting room, the greenhouse, the lighthouse, the snowman and the candle.
5. Click "No" to her last guess, and then "See what you really dreamt".

The tally is **9 saved, 9 lost, 2 hers**. The car horn was hers, and so was the waiting room, which
slipped in with it.

`stet prove` proves the claims, `stet test` runs the tests, which need Chromium, and `stet release`
writes the site to site/dist.

## The rules

### Telling

- The aim is to save what you can, and to reach the heart. A single dream is one connected web, whose
  heart can be reached without her help.
- You can tell a fragment just when it has a link to something already told, and then it's lit. No spot
  is told twice. Its sentence leads on from the latest one that's linked to it.
- A fragment's ring has up to seven dashes. A sentence gives two to each fragment that's linked to the
  one you told, and takes one from every other.
- A fragment with no dashes left never returns in that telling, at any spot, even if it was hers. It
  leaves a gap, which only her guess can fill. Nothing is ever in the web twice.
- The telling is over when the coffee is cold, or when nothing is in reach and no guess is waiting.
  Only then is the comparison offered.

### Her guesses

- A gap keeps an outline, such as "something loud". Her guess has that outline, comes from one of her
  worries, hasn't been refused, and can always be accepted. She has two ideas for each outline.
- After you tell a fragment, she guesses if there's coffee left and something told leads to the gap of a
  dreamt image. She also needs an idea that's neither used nor refused, and a fading fragment of the
  dream within two spots of the gap and not yet linked to it. She never guesses at the gap of anything
  of her own.
- Saying no is free, and refuses just that guess. If you talk over a guess, she may bring it up again.
- Agreeing takes a sentence, bridges the gap and opens new paths to fragments that are still fading. At
  least one starts at the gap, and you can follow any of those at once if there's coffee left.
- Agreeing often slips in a second fragment from the same worry, which looks just like one of yours. It
  comes to an empty spot with a path from the gap, and that may be the gap's only new path. Any path
  that doesn't start at the gap starts there. Nothing else appears.
- When you reach the heart she says so, before any guess or closing words.

### Shutting your eyes

- "Shut your eyes" gives a dash back to each fragment that lost one to your latest sentence, whether
  it's in reach or not, and yours or hers. One that lost its last dash stays gone. Agreeing counts as a
  sentence, and saying no since then makes no difference.
- It takes no sentence and changes nothing else. A waiting guess stays as it is, and if there's none,
  she says "Take your time."
- You can do it once in a telling, however you leave and come back, from your first chosen sentence
  until the telling is over. At other times the button is disabled. It's used up even if no ring gets a
  dash. "Tell it again" and each new morning begin another telling.

### The comparison

- Each fragment that you told is a detail. It's credited to the dream just when the dream had that image
  at that spot. Otherwise it's hers, and is shown with the worry that it came from and any image that it
  replaced. It came "by a path of hers" just when she added the link that it followed.
- Joining words aren't details. "Near the lighthouse I met a small elephant" may be told as "The owl
  introduced me to a small elephant", and is still the dream's.
- Each dreamt image is saved if you told it, and is otherwise lost, even where something of hers
  replaced it. What you saved by shutting your eyes counts, and the comparison doesn't mention how.
- The score to beat is what a search could save with nothing of hers and no shut eyes. It can always be
  matched, and can sometimes be beaten.
- Only "Tell it again", at the comparison, starts a telling over. It has the same dream, and leaves every
  other dream and morning alone.

### A week

"Start a week" draws a week in which no move has been made. It has five mornings, from Monday to Friday,
and the table shows the day. Week 7's Monday is dream 7, its Tuesday is made from dream 8, and so on,
each with that dream's worries. A single dream, or a Monday, has nothing of hers in it on waking.

- "Go back to sleep", at the comparison, closes the morning for good and opens the next. A morning's
  dream depends only on the week's number and the closed mornings, and nothing shows it sooner.
- If you saved the heart itself, every fragment of the next dream wakes with one more dash. That doesn't
  accumulate.
- Just the details of hers that you told come back in the next dream, including any that came back
  before. In the order told, each takes the place, links and dashes of a dreamt fragment with its outline.
  That's the one fewest links from the opening, with ties going alphabetically by the name that's shown,
  and never the opening or the heart. If no place is left, it doesn't come back. The image that it
  displaces was never dreamt.
- What came back looks, fades and is told like one of yours, and passes for yours even with her. Her
  paths may lead to it, she doesn't say that she was just thinking about it, and she never offers it that
  morning, even once it has faded.
- It counts as hers on every morning that it's told, and never as saved or lost. Both sides of the
  comparison show it in her color, with its worry and the day that you agreed to it or it slipped in. If
  it drops out and she brings it up again, that's a new day.
- It can't be refused. It may be the only way to the heart, and if it's all that's in reach, you have to
  tell it to finish. So the score to beat is what can be saved of that morning's dream before telling
  anything of hers, and you've met it if you save that many first. If the first thing of hers that you
  then tell is one that came back, the comparison says "It's hard to get further without something of
  hers."
- Closing Friday finishes the week, and shows each morning's picture and tally, the totals, the hearts
  saved, and each detail of hers with the days that you told it. Only there can the week be started over.

### The page

- Pointing at or focusing a lit fragment, her guess or "Yes, that's it" previews exactly what choosing
  it would refresh and lose. A preview never names, draws or counts her second fragment. Pointing at a
  told fragment shows what you said.
- Tab goes through what can be chosen, the arrow keys go through every spot, and Enter presses.
- A finger's first tap on a lit fragment, or on her guess in the web, shows the preview, and a second tap
  makes the move. The preview stays until you go to another spot or a move is made. Every other button
  takes one tap, and a mouse, a pen and the keyboard always choose in one press.
- On a phone, upright from 360 by 553 or on its side from 667 by 375, the web, her question, its answers,
  "Shut your eyes" and the whole preview are in sight together. The button stands by the coffee, and on
  a phone's side she and the table are beside the web. The latest sentence and her worries may need a
  scroll.
- In a web of at least 345 by 270, each name is clear of every ring and every other name. The fragments
  shrink to leave it room, and a long name is condensed.
- Every screen and dialog opens at its top, except that Back returns to where you had scrolled.
- The address names the dream or the week, as in `?dream=7` or `?week=7`, and carries nothing of your
  telling. A week wins over a dream, unless its number is too large to have a Friday. An address that
  names neither draws a dream.
- "Diary" lists every week and then every single dream that has a kept telling, by number, and opens each
  as it was left. Each shows how far it has got, or its tally once a dream is over or a week is finished.
  Closed mornings can be reread there as their comparisons. What has been started over, or can't be read
  at all, isn't listed.

### What's kept

- The browser keeps each dream's telling, and each week as a whole, after every move. However you come
  back, it's as you left it, with the comparison if you'd opened that. What earlier versions kept still
  opens. Weeks and single dreams never affect each other.
- Two tabs on one dream or week show the same telling. A press in a tab that has missed the other's move
  only brings it up to date. If both move within a few milliseconds, both end up with the later move.
- If a dream's telling can't be read, or the rules don't allow it, that dream starts afresh without a
  word.
- A damaged week keeps its closed mornings before the first that can't be read or isn't allowed. That
  morning starts afresh, and any later ones go. Until the next move, the page says "Some of this week
  couldn't be read, so this morning starts afresh." If all five are sound, the week is finished and
  nothing is said. Nothing that's damaged is overwritten until a move is made.
- If the browser won't keep a move, play goes on until the page is closed or reloaded, and then it's as
  the browser last kept it. While the telling or week on screen is ahead of what's kept, every screen
  says "Your latest moves couldn't be kept. A reload will lose them." Each move tries again, and the
  warning goes once one is kept. It says nothing of a dream that isn't on screen, and a finished week has
  no move left to try with.
- Both messages are alerts for a screen reader. They go in the top bar, which then stays in sight, and
  they take the title's place if there isn't room for both.

## Known limits

- When a reload takes back moves that weren't kept, or damage starts a telling afresh, a faded fragment
  can return, you can shut your eyes again, and a closed morning can reopen.
- A tab that's still running an earlier version may meet a move that it doesn't know. It then opens the
  week on Monday without a word, and its next press overwrites the week. Reload old tabs.
- It's the moves that are kept, in local storage under a key such as `telling-7` or `telling-week-7`, and
  coming back replays them. So a change to how dreams are woven, to how she guesses or to what a night
  does, changes or drops people's tellings and weeks.
- Phones were only emulated, with the test machine's fonts. With a much wider font, a long preview rides
  up over the coffee and "Shut your eyes".

## What's proved, and what's only tested

These are proved for every dream and every order of play.

- **Telling.** What can be told, the dashes, when it's over, and that nothing returns or is there twice
  are all proved. So is that a move says one sentence at most, tells just what was chosen, and carries on
  the same telling. That a dream is connected, with eighteen images and a heart in reach, and which
  sentence each leads on from, are only tested.
- **Her guesses.** It's proved that they fit, that she guesses when the rules say, and that agreeing and
  saying no do just what's described. Which gap she asks about, which worry she tries first, where she
  aims her paths and that she brings a second fragment at all are only tested. So is the distance between
  two spots, which a claim shares with the code.
- **Shutting your eyes.** What it gives back, that it changes nothing else, and that it can be done just
  once and just when the rules say are proved, for a kept telling too.
- **The comparison.** Each detail's credit, each image's fate, a morning's tally and a week's saved and
  hers are proved. So is that the score to beat can be matched, by an order that goes on until nothing is
  in reach but what came back. That it's a good score is only tested, as are the week's total lost, its
  hearts and its list of her details.
- **A week.** It's proved which details a night brings back, that one that came back before keeps its
  day, that every spot keeps its links, outline and dashes but for the heart's extra one, and that she
  never offers what came back or guesses at its gap. So are the rules for closing a morning, telling it
  again and starting the week over, and that a single dream wakes with nothing of hers. Which place each
  detail takes, and which gets the last one, are only tested, against a slow model. So is that each night
  is given the right dream, telling and day, which dates a new detail and keeps the heart's dash from
  accumulating.
- **A preview** is proved to list exactly what's lost and refreshed, and never her second fragment.
  Pointing and a first tap are proved to make no move.
- **What's kept.** It's proved that replaying it gives the very telling or week that was left, and that
  moves which the rules don't allow give a fresh telling. A soundly closed morning is proved to stay
  whatever known moves follow it, but finding it in a text that's garbled, cut short or has an unknown
  move is only tested. The page is proved to try keeping each sentence, answer and shutting of the eyes.
  That it does so on opening the comparison, closing a morning or starting over is only tested.

The proofs rely on a check that's made on every dream, with a panic if it fails. Its fragments must all
differ and have at most seven dashes, its opening and heart must be dreamt images, and its links must
join fragments.

The proofs stop in three places, and all beyond them is only tested.

- **They stop at the browser's storage.** Tests cover reloads, Back, links, second tabs, damage, full
  storage, the two messages and the diary. A fingerprint of sixty tellings notices a change that would
  replay kept moves differently.
- **They stop at the screen.** It's proved that the page makes moves only in the ways above, and that
  nothing at the table starts a telling over, which rests on Stet's experimental model of a page. No claim
  covers which move a button makes or how often, which presses are a finger's, the address, the layout,
  or any word or picture. Tests play whole tellings, read the canvas back, and try phones with the longest
  previews of 20,000 tellings. The sketches, the cup and the listener were only checked by eye.
- **They stop at an Undo.** No claim stops someone from adding a button that puts back an earlier
  telling, or one in the top bar that starts it over. So no_undo.tests presses every button and a few
  likely keys, and in a week the buttons at Tuesday's table and in the diary. It would miss an Undo by
  another key or gesture.

## The code

It's all in site/src. Each view has its own style sheet beside it, and site/style.css has what they share.

| Part | Files |
|-|-|
| The rules, with no vars or views | motifs, spots, dream, traces, **telling**, listener, conversation, preview, sitting, comparison, best_telling, days, **night**, week, entry, entry_text, review |
| The words | twists, wording, remarks, hints, verdict, diary |
| The state | breakfast has what's on screen, **presses** what a button may do, pointer what's being looked at, and address and shelf the browser's part |
| The views | app, and each `_view` |
| The drawing | surface, layout, sky, medallions, flourishes, and the pictures and sketches |
| The tests' helpers | samples for the rules, and visits, readings, pixels and kept_samples for the page |

A module's tests are beside it. A subject that spans modules has a file of its own, such as phones,
two_tabs, full_storage or damage.

The code has its own names for some things.

| In the code | It means |
|-|-|
| vividness | the number of dashes in a ring |
| link, thread | a link between fragments, and the line that's drawn for it |
| image, notion, motif | something dreamt, something of hers, and either of those |
| invention | her second fragment |
| echo | something of hers that came back in the night |
| trace | what's at a spot now, which is a fading fragment, a told one, a gap or nothing |
| unaided | the score to beat |
| sitting | a telling, with her side of it and the moves that led there |
| entry, title | a single dream or a week, and the number that names it |
| shelf, trouble | the browser's storage, and either message about it |
| ending, review | the comparison, and the finished week |

The page uses Stet's look, icons, dialog, toasts and list_keys, and leaves some parts that might have
fitted. Nothing is an extra/data_table, since the comparison is prose and the lists have one fixed order.
The two messages aren't toasts and hints aren't tooltips, since those would cover part of the game. Keys
only move the focus or press what has it, so widgets/shortcuts has nothing to do. The shelf uses `Storage`
and not `storage.slot`, since a slot has one key for life and the dream changes with the address.
