# Reviews

## 2027-01-09, of f3ed3c2

**No bug found.**

### Tried

The built site, in Chromium alone and in real time. Nobody listened to the sound.

- 12 oaks and 8 practices with random answers, turning and reloads. Every tick, mistake count, step
  and run agreed with one worked out separately, and each group had just one match.
- About 400 quick random presses of the keys that pick, turn and flip. Each horn ended pointing the
  way that the ticket says.
- Through the renderer: all 2,754 pairs of a hole and a wrong horn show red, and all 54 kinds of horn
  keep their hand along the hole and upright, at seven leans and end for end.
- Double clicks, a held Enter, Ctrl and Alt with the keys, Back, two tabs answering at once, blocked
  storage, spoiled saves, odd addresses, and the site served from a folder.
- Each of Humphrey's lines before and after a verdict, in 24 windows from 320 to 2560 wide. None was
  cut off, and nothing scrolled sideways.

### For the owner to decide

Each of these was seen, and each looks deliberate.

1. **A kept game can be lost without a question.** Answer five holes of `?oak=41&level=sapling`, open
   `?level=old`, press "Sapling" and answer once. Nothing asks, and oak 41 is back at hole 1. README.md
   allows it, but nothing on the page says that an unfinished game is about to be replaced.
2. **Leaving in the last trial loses a mastery.** In Ridge count, give a seventh pass running, and
   press "Leave practice" once the horn is home but before the verdict. Nothing asks, the practice is
   dropped, and no best is kept. A few seconds later, the same press keeps a best of 7 holes.
3. **A lean stops at 40°,** though the ticket gives it no limit. From flat, K gives 15°, 30° and 40°.
   "Tip toward me" then stays enabled and does nothing, and the page doesn't say why.
4. **"How to play" lists no keys on a touch screen without a mouse,** though the ticket says that a
   practice lists them. That could include a tablet with a keyboard.
5. **It can't be played without sight.** The hole and the horns aren't described until the verdict.

## 2027-01-09, a second look, of 3090683

**Two bugs found.** Both are about what the browser does to a page that's left open. Each was seen
more than once, on the built site in Chromium. A turn is written ↺ or ↻.

### Bugs

1. **A finished game can be answered again, from a tab that slept or by Back.**
   - **Input:** open `?oak=41&level=sapling`, answer D↺ and press "Next hole". In the same tab, open
     the plain address, which goes on at hole 2. Answer A↺ A↺ B↺ A↻ A↻, and unscrew Humphrey. The
     results say 1 of 6. Press Back.
   - **Right answer:** holes 2 to 6 of that game aren't offered again. README.md says that no hole is
     answered twice, across reloads and tabs too, and that two tabs of one game follow each other. A
     tab that stayed awake does follow it to the sixth verdict.
   - **What it did:** it showed "Hole 2 of 6 · 1 perfect" and took new answers. C↺ C↺ A↺ D↻ B↻ then
     gave 6 of 6, and ★1 became ★6.
   - A tab that's frozen while another finishes the game does the same, and so does a practice after
     its summary. I froze it with DevTools' `Page.setWebLifecycleState`.
   - It can cost real answers. The other tab had gone on to answer three holes of an old oak, and one
     answer in the woken tab replaced that kept game with the finished sapling, without asking.
2. **The hole and the horns go blank when the browser resets its graphics, and aren't drawn again.**
   - **Input:** open `?oak=41&level=sapling` with canvases drawn by the GPU, and have Chromium's GPU
     process restart, as it does after a driver's reset. I used SwiftShader, and DevTools'
     `Browser.crashGpuProcess`. The browser gives every canvas back, empty.
   - **Right answer:** the pictures come back, since the question can't be answered without them.
   - **What it did:** half a minute later, the cutaway, all four horns and the meadow's scenery were
     still empty. The unicorns went on moving, nothing said what was wrong, and an answer was taken
     and marked. A horn comes back when it's picked, and the hole only with the next one. The scenery
     stayed blank then too. A reload brings everything back, and loses no answer.

### For the owner to decide

1. **Other pages on the same site share its saves.** They're called just `game`, `practice`, `bests`
   and `muted`, whatever folder it's served from. With another page's data under those names, opening
   and leaving a practice deleted `practice`, and playing an oak deleted `game` and replaced `bests`.
2. **A verdict takes the focus from the open Practice menu.** Open it during a trial and move to a
   skill. After the verdict the menu is still open, but Enter presses "Next hole".
3. **The letter keys need a Latin keyboard layout.** On a Russian one, the A key picks nothing.

### Also tried, with nothing wrong

- Back to a page whose game another tab had played on but not finished, which catches up.
- Emulated touch on five phone screens, upright and sideways, and double taps and clicks with less
  motion. Also forced colors, a default font of 24px, and Caps Lock.
- Leaving a practice and sharing an oak at `index.html`, in nested folders and in ones with odd names,
  and with a fragment or a tracker in the address. Also a refused clipboard, and a star in full storage.
- Seven minutes of rolling and trying horns, at a steady 60 frames a second and with level memory. With
  the processor slowed 20 times, a trial still ended in under six seconds.
- The sound's signal, which is there after a key or a tap, and absent when it's switched off.

Not tried: other browsers, a real phone, and listening to the sound.
