# Reviews

## 2027-01-09, at 8625abe

One small bug was found, and none in the rules.

**Tried,** on the built site in Chromium:

- 153 random weeks, by mouse and by touch at 360 by 640. Each preview was set against what the choice
  then did, each shutting of the eyes against the dashes just lost, each reload against the screen
  before it, and each tally against its lists and the week's totals. Nothing that had faded came back.
- 1,500 more random weeks through the rules alone, with no panic. Their 70 longest previews fit at 360
  by 640.
- Double clicks and taps on the buttons that open and leave the ending, at 21 sizes. Two tabs, Back, and
  odd, negative and 64-bit numbers in the address.
- Storage that's full, blocked, nonsense or against the rules, and a diary of 1,325 entries, which
  opens in 0.4 seconds.
- The score to beat against a full search of dreams 1 to 100. It's short only in dream 47, by one.

### Bugs

1. **"How to play" opens at its end on a phone or a short window.**
   - Input: at 360 by 640, open `?dream=7` and tap "How to play".
   - Right answer: it opens at its title and first rule. It's the page's only account of the rules,
     and the later ones rely on the earlier.
   - What it did: it opened scrolled to the bottom, 500 pixels down, and its first line was the stray
     word "yours." The title and the rules for choosing, fading and her guesses were all out of sight
     until you scrolled up. It also opens past its title and the start of its first rule at 390 by 844
     and 1280 by 600. At 1280 by 800 it all fits.

### For the owner to decide

README.md allows each of these, and each was seen. The worst is first.

1. **Full storage loses play without a word.** In week 7, tell the owl, fill the storage, and play on to
   Wednesday. The diary lists Wednesday, with two closed mornings. After a reload it's Monday, with 10
   sentences left. Likewise in dream 6: tell the orange, fill the storage, shut your eyes and reload,
   and you can shut them again, though the ticket says once "however you leave it and come back".
   Should the page say when it can't keep a telling?
2. **A tab that's still open from before "Shut your eyes" can wipe a week.** With the build at 0d1b413,
   close week 7's Monday and leave the tab open. In a new tab with today's build, tell the snowman and
   shut your eyes. The old tab jumps to Monday's opening. Tell the owl there, and both tabs are on
   Monday, with the closed morning gone for good. Any week that can't be read goes the same way: with one
   bad move in Friday, four sound mornings were dropped without a word, and the next press overwrote
   them. Should what can't be read be left alone, or its sound mornings kept?
3. **Shutting your eyes doesn't give back a last dash.** In dream 7, tell the owl and shut your eyes.
   The gramophone, the ball of wool and the island stay gone. The ticket gives a dash back to "each
   fragment that lost" one, but SPEC.md says that a fully faded fragment never returns. The page follows
   SPEC.md, which seems right.
4. **The new verdict isn't given if you agree to a guess first.** Week 87, Monday: choose the sailor,
   the theater, the pocket watch, her fountain, the fairy lights, the tortoise, her wet attic, the
   roofer, her dove, the ring and her damp stain. Tuesday: choose the night train, the moth, the
   tortoise, the library, the telephone, the bell and the king, which meets the score of 8. Then choose
   her sheep, the fairy lights, which came back, the steep hill and the fountain. Under 8 saved it says
   "There's a way to save 8 without her help." Read literally, the ticket asks for "It's hard to get
   further without something of hers."

## 2027-01-09, a second look, at 516d436

Two small bugs were found, both in how the page looks on a phone, and none in the rules. The code is
as the review above found it, so its bug and its questions are still open.

**Tried,** on the built site in Chromium, where that review hadn't looked:

- 31 random weeks by keyboard alone, against a model written from README.md, with the links read from
  the canvas. It agreed on every dash, what was in reach, what came back and where, the heart's dash,
  each credit and its day, and the week's totals and list.
- Double presses on Yes, No and "Shut your eyes", and 87 that closed a dialog over something that could
  be pressed. None made a second move. Also Enter held down, and Escape, Back and scrolling in the diary.
- About 2,000 tap previews at each of 17 sizes, with tall phones, phones on their side and tablets.
- 40 tellings at each of four sizes, for names that are covered and threads that cross a fragment. A
  thread only ever grazed a rim.
- Dark mode, forced colors, less motion, and 36 tellings in one tab, which left no drawing loops behind.

### Bugs

1. **On a phone, a fragment can be drawn over its neighbor's name.**
   - Input: open `?dream=21` at 360 by 640.
   - Right answer: the lit fragment at the top reads "greenhouse". The hints and her questions go by
     these names, and there's no other text on the fragment.
   - What it did: it reads "reenhouse", with the snowman over its first letter. Of dreams 1 to 40, five
     open with 5 pixels or more of a name covered at that size, one at 390 by 750, and none at 1280 by
     800. Her second fragment does it too: at 360 by 780, the telling of dream 15 below has "ocket watch".
2. **"Start the week over" opens Monday scrolled to the bottom, on a phone on its side.**
   - Input: at 667 by 375, finish week 44, scroll down to "Start the week over" and tap it.
   - Right answer: Monday opens at the top, with its lit fragments in sight, as it does from a link.
   - What it did: it opened 321 pixels down. It says "Choose a lit fragment", but all three, the opening
     and the top bar are out of sight until you scroll up. At 844 by 390 it opens 200 pixels down.

### For the owner to decide

1. **A tap's preview can be off the screen on phones other than 360 by 640,** the one size that the
   ticket and README.md promise. Should it always show? The marks on the web still do.
   - On a taller phone it's rare, and was seen after the heart's long sentence. At 360 by 780, in dream
     15, choose the owl, the pocket watch, the bridge, the elephant, her steering wheel and the
     staircase, and tap the comet once. Only the top 5 pixels of "Tap again to say it…" show. It's the
     same at 375 by 720, and the last line is cut at 390 by 844. At 360 by 640 it all shows.
   - At 375 by 553, one preview in five is cut short.
   - On its side, at 667 by 375 or 844 by 390, no preview's words show from the top of the page, so
     nothing says to tap again. At 667 by 375 her question and its Yes and No are out of sight too.
