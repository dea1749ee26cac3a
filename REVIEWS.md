# Reviews

## 2027-01-09, at 8625abe

One small bug was found, and none in the rules.

**Tried,** on the built site in Chromium:

- 153 random weeks, by mouse and by touch at 360 by 640. Each preview was set against what the choice
  then did, each shutting of the eyes against the dashes just lost, each reload against the screen
  before it, and each tally against its lists and the week's totals. Nothing that had faded came back.
- 1,500 more random weeks through the rules alone, with no panic. Their 70 longest previews fit at 360
  by 640.
- Double clicks and taps on the buttons that open and leave the ending, at 21 sizes. Two tabs, Back, and
  odd, negative and 64-bit numbers in the address.
- Storage that's full, blocked, nonsense or against the rules, and a diary of 1,325 entries, which
  opens in 0.4 seconds.
- The score to beat against a full search of dreams 1 to 100. It's short only in dream 47, by one.

### Bugs

1. **"How to play" opens at its end on a phone or a short window.**
   - Input: at 360 by 640, open `?dream=7` and tap "How to play".
   - Right answer: it opens at its title and first rule. It's the page's only account of the rules,
     and the later ones rely on the earlier.
   - What it did: it opened scrolled to the bottom, 500 pixels down, and its first line was the stray
     word "yours." The title and the rules for choosing, fading and her guesses were all out of sight
     until you scrolled up. It also opens past its title and the start of its first rule at 390 by 844
     and 1280 by 600. At 1280 by 800 it all fits.

### For the owner to decide

README.md allows each of these, and each was seen. The worst is first.

1. **Full storage loses play without a word.** In week 7, tell the owl, fill the storage, and play on to
   Wednesday. The diary lists Wednesday, with two closed mornings. After a reload it's Monday, with 10
   sentences left. Likewise in dream 6: tell the orange, fill the storage, shut your eyes and reload,
   and you can shut them again, though the ticket says once "however you leave it and come back".
   Should the page say when it can't keep a telling?
2. **A tab that's still open from before "Shut your eyes" can wipe a week.** With the build at 0d1b413,
   close week 7's Monday and leave the tab open. In a new tab with today's build, tell the snowman and
   shut your eyes. The old tab jumps to Monday's opening. Tell the owl there, and both tabs are on
   Monday, with the closed morning gone for good. Any week that can't be read goes the same way: with one
   bad move in Friday, four sound mornings were dropped without a word, and the next press overwrote
   them. Should what can't be read be left alone, or its sound mornings kept?
3. **Shutting your eyes doesn't give back a last dash.** In dream 7, tell the owl and shut your eyes.
   The gramophone, the ball of wool and the island stay gone. The ticket gives a dash back to "each
   fragment that lost" one, but SPEC.md says that a fully faded fragment never returns. The page follows
   SPEC.md, which seems right.
4. **The new verdict isn't given if you agree to a guess first.** Week 87, Monday: choose the sailor,
   the theater, the pocket watch, her fountain, the fairy lights, the tortoise, her wet attic, the
   roofer, her dove, the ring and her damp stain. Tuesday: choose the night train, the moth, the
   tortoise, the library, the telephone, the bell and the king, which meets the score of 8. Then choose
   her sheep, the fairy lights, which came back, the steep hill and the fountain. Under 8 saved it says
   "There's a way to save 8 without her help." Read literally, the ticket asks for "It's hard to get
   further without something of hers."
