# Reviews

## 2027-01-09, of f3ed3c2

**No bug found.**

### Tried

The built site, in Chromium alone and in real time. Nobody listened to the sound.

- 12 oaks and 8 practices with random answers, turning and reloads. Every tick, mistake count, step
  and run agreed with one worked out separately, and each group had just one match.
- About 400 quick random presses of the keys that pick, turn and flip. Each horn ended pointing the
  way that the ticket says.
- Through the renderer: all 2,754 pairs of a hole and a wrong horn show red, and all 54 kinds of horn
  keep their hand along the hole and upright, at seven leans and end for end.
- Double clicks, a held Enter, Ctrl and Alt with the keys, Back, two tabs answering at once, blocked
  storage, spoiled saves, odd addresses, and the site served from a folder.
- Each of Humphrey's lines before and after a verdict, in 24 windows from 320 to 2560 wide. None was
  cut off, and nothing scrolled sideways.

### For the owner to decide

Each of these was seen, and each looks deliberate.

1. **A kept game can be lost without a question.** Answer five holes of `?oak=41&level=sapling`, open
   `?level=old`, press "Sapling" and answer once. Nothing asks, and oak 41 is back at hole 1. README.md
   allows it, but nothing on the page says that an unfinished game is about to be replaced.
2. **Leaving in the last trial loses a mastery.** In Ridge count, give a seventh pass running, and
   press "Leave practice" once the horn is home but before the verdict. Nothing asks, the practice is
   dropped, and no best is kept. A few seconds later, the same press keeps a best of 7 holes.
3. **A lean stops at 40°,** though the ticket gives it no limit. From flat, K gives 15°, 30° and 40°.
   "Tip toward me" then stays enabled and does nothing, and the page doesn't say why.
4. **"How to play" lists no keys on a touch screen without a mouse,** though the ticket says that a
   practice lists them. That could include a tablet with a keyboard.
5. **It can't be played without sight.** The hole and the horns aren't described until the verdict.
