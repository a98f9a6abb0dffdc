# Unscrew the Unicorn

Five unicorns have been pulled out of an oak, and Humphrey is still stuck. Study a cutaway of each
spiral hole, pick the horn that made it, and say which way it must turn to come out. Your horn then
tries to screw in, and turns red where it binds. The sixth hole is Humphrey's.

    stet run --watch    # serves it at http://127.0.0.1:8080
    stet prove          # proves the claims
    stet test           # runs the tests, which need Chromium
    stet test --scripts # also runs the scripts in test/, which need Python 3.10 or later
    stet release        # writes the site to site/dist

It's written in Stet, whose pages are experimental. It has only been tried in Chromium.

## Playing

Click a horn, and then a turn. Or press A to F, and then ← or →. T turns the horns end for end, and
S skips a trial. After the verdict, any horn can be tried in the hole. "How to play" has pictures.
The letter keys need a Latin keyboard layout. A verdict, the results and a summary take the focus as
they appear, unless the Practice menu is open.

- **The cutaway shows the hole's far wall,** so its grooves lean the opposite way from the stripes on
  the matching horn.
- **One ridge of each horn is gold,** so ridges can be counted from one gold stripe to the next.
- **A sapling** has four horns lying flat, and dots that trace the groove's near side. **An old oak**
  has four that lean, and no dots. **An ancient oak** has six that lean further.
- A link such as `?oak=41&level=old` always gives the same holes. Your best scores and the sound
  switch are kept in the browser.
- **The browser keeps one game,** from its first answer until its results. Any address that names no
  other oak or level brings it back at the same hole, with that hole's verdict if it was answered.
  Another oak replaces it at that oak's first answer. The page asks before a reload only if the game
  isn't kept. A kept game that's unreadable or impossible is ignored.
- **A page that comes back catches up,** by Back or from sleep, even if its game has since been
  finished, dropped or replaced. It leaves any newer kept game alone. For that the browser remembers
  **the last 100 games and the last 100 practices** that it has stopped keeping. One that's replaced
  and then answered again counts again. It can't catch up with answers that the browser refused to
  save. A finished oak's link, opened afresh, is a new game.
- **Every save's name starts with `unscrew-the-unicorn/`,** since a site's pages share their storage.
  An earlier version used `game`, `practice`, `bests`, `masteries` and `muted`. Whatever is readable
  there is carried over at the first visit, or the first with room for it, and is never changed.
- A level's button asks first if this game has answers, and agreeing drops it. Any button that starts
  a game changes the address to name just its level, with no step for Back.
- If the browser resets its graphics, every picture is drawn again as soon as it can be.
- In a small window, the cutaway is scrolled into sight for each trial. On an upright tablet, the
  meadow sits beside the turns until Humphrey's escape, so that nothing has to be scrolled to.

It's a test of the eye. The controls have labels and keys, but the spirals aren't described in words
until the verdict.

## Practising

"Practice" in the toolbar offers four skills, and "Practise this" in the results opens the tip's.
Either starts afresh without asking, and sets the address, with no step for Back.

| Skill | Address | Horns | Any two differ in just | A pass is a tick for |
|-|-|-|-|-|
| Left and right | `?practice=twist` | 2 | hand | Twist |
| Ridge count | `?practice=ridges` | 3 | ridge count | Shape |
| Spacing | `?practice=spacing` | 3 | spacing | Shape |
| Spacing and taper | `?practice=taper` | 3 | both | Shape |

- Each horn is as likely as another to fit, and no group comes twice in a practice.
- **Three steps** have the lean and dots of the three levels. Two passes running go up a step, and
  three at step 3 master the skill. A miss goes down a step, never below 1. A miss or a change of step
  restarts the run. A practice ends at mastery, or after 15 holes.
- An answer counts at its verdict, and the lean and dots change with the next hole. The browser keeps
  each skill's fewest holes to mastery, and shows it where the four are offered.
- **The oak waits.** "Leave practice" returns to it, with its address, hole and answers, even if the
  browser refused to keep it. An oak that had reached its results gives way to another of its level.
  If none was left since the page opened, it does what a plain address does. A level's button leaves
  too, and asks first just when that oak has answers. Practising never changes an oak or its stars.
- **The browser keeps one practice,** as it does a game but apart from it, from its first answer until
  its summary or until a button leaves it. Only its skill's address brings it back. That address
  outranks any oak or level beside it, and an unknown skill names nothing.

### Turning the picked horn

From picking a horn until answering, four buttons turn that horn alone. An oak has neither the
buttons nor their keys.

| Button | Key | The horn |
|-|-|-|
| Along the hole | H | lies flat, with its tip to the right |
| Upright | U | lies flat, with its tip to the top |
| Tip toward me | K | leans its tip 15° further toward you |
| Tip away | I | leans its tip 15° further away |

- **A lean stops at 40° from flat,** since the brief rules out views too near the tip or the base. From
  flat, K gives 15°, 30° and 40°, and then does nothing. I then gives 25°.
- Leaning keeps the horn's direction in the picture, and quick presses add up. It moves smoothly, or at
  once with less motion. "End for end" turns every horn from where it lies.
- Each horn stays as it was left through the verdict. The next hole and a reload show the horns as they
  were dealt.
- Turning never changes which horn fits, how an answer is marked, or the step.
- At steps 1 and 2 of Left and right, Humphrey says to lay the horn along the hole first.

## What was decided

- The ridge count is how many ridges wind side by side, from two to four. The spacing is the gap from
  one to the next. Together they set the steepness.
- A horn that differed only in taper would be a second match, so a wrong taper always comes with a
  wrong spacing.
- A turn is judged from behind the horn's base, facing the tree. It's asked about the hole and
  marked against it, and counts as a matter of twist.
- A mirror image binds before it can be turned out, so it's one mistake of twist, whichever turn came
  with it. Its verdict tells the hole's way out all the same.
- A wrong horn may be as steep as the hole, since counting ridges is part of the game.
- In an oak, every horn's mirror image is in its group. The hole is always chosen after the horns.
- A unicorn gets her horn back at the verdict only for a perfect answer. The others get theirs when
  Humphrey comes free, which he always does, however badly it went.
- `?oak=41` names no level, so it brings back a kept oak 41 of any level, and is otherwise a sapling.
  Nonsense in an address names nothing. A shared link always names both.
- Before a game's first answer, a level's button doesn't ask, and leaves any kept game alone.
- Two tabs of the same game follow each other. Of two different games, the one that was answered last
  is kept, so the other asks before a reload.
- With a star, a best or the sound switch, Stet's own storage code notes which build saved it. That
  one name is `stet:newest build` and then the address of this page's script, so it's no other page's.
- If the browser didn't hold the page, Back loads it afresh, and so does what a reload would.
- A verdict that's brought back shows the end of its trial, in silence.
- Every level has the same size of cutaway, so on a laptop an ancient oak's horns are smaller.
- The progress is on the picture, so that the toolbar has two rows at most from 360 wide up.
- The two big totals of the results or a summary are level, even where only one heading wraps.

About a practice:

- The step and the run change at the verdict, while that hole's horns still lie as they were dealt, or
  as you turned them.
- A squirrel climbs a rung of the elm for each pass running. Humphrey wears a cosy on his horn, since
  its ridges may be the answer to a waiting oak's last hole.
- The last hole has its verdict like any other, and a button then opens the summary. A best is kept
  from that verdict on, as a star is, or sooner if a button leaves the practice in its last trial. That
  doesn't ask. An oak's last trial is different: a level's button asks, and agreeing earns no star.
  The summary leaves the step and the run out of the progress.
- A button drops only the practice that it leaves. One that's kept from another visit or tab stays
  until the new one's first answer, as a kept game does. Until then, its address still brings it back.
- An oak that's left in a trial, or in Humphrey's escape, comes back at that hole's verdict, as after
  a reload. While it waits, it still follows another tab of the same game.
- A reload asks first if the practice or the waiting oak has answers that aren't kept.
- A press in the middle of a move, or of "End for end", counts from where the horn was going.
- A trial's horn swings in from the pose in which it was dealt, however it has been turned.
- The four buttons stay where they are through the verdict, disabled. At 40° they stay enabled, so
  that the focus isn't lost.
- The buttons take the empty place beside a third horn, or else a row under the horns. On a phone or a
  short tablet that might only just hold the game, that row's height comes out of the horns.

## The rules, and how they're kept

### Proved

The proofs are about the game's rules, and not the page around them. For every rule below, these parts
are **only tested:**

- what the page draws, and the words of a verdict
- getting a click or a key to the rule, with the horn, turn, move or replay that you chose
- saving in the browser, when a game or a practice is kept, brought back or dropped, and following
  another tab

Horns and holes:

- **Exactly one horn in a group matches the hole** in twist, ridge count and spacing. A wrong taper
  always comes with a wrong spacing. In an oak, every horn's mirror image is in its group.
- **No horn leans more than 40° from flat,** even in the middle of a move, so none is seen nearly end
  on. That's proved of its angle. The direction that's worked out from it is checked on every call.
- **Turning a horn never mirrors it,** end for end or otherwise. The proof rests on a fact about sines
  that's checked on every call. That the picture keeps the horn's hand is only tested.
- **An answer's trial uses that answer's hole, horn and turn,** in a replay too. A horn that gets all
  the way in comes out just when the turn is correct. That the matching horn gets all the way in, and
  that every other binds, is only tested.

Marks and results:

- **Twist and shape are marked apart.** An answer is perfect just when both the horn and the turn are
  correct. Each mistake that was made is counted once, and no other is.
- **The results' totals count just what happened.** Someone who always got the twist right has no
  mistake of twist counted against them, and the same goes for the shape.
- **An answer has at most one mistake of twist.** The two twist counts and the holes with a correct
  twist add up to the holes played.
- **The advice is the tip for the commonest mistake,** or praise if there was none. Ties go in this
  order: mirror image, turn, ridge count, taper, spacing. A tip about shape avoids a short list of
  words for twist, and the other way round. That a tip describes its own mistake is only tested.

An oak or a practice:

- **No hole is skipped or answered twice,** and each answer is marked against its own hole. That this
  holds across reloads and tabs is only tested.
- **What's saved is enough to bring it back exactly,** with the same holes and answers, at the same
  hole. A saved oak is refused just when it has no answers, or no game could have made it.
- **Catching up undoes no answer, and misses no later point of the game that's remembered.**
  Dropping a game leaves a newer one kept, unless that has all of its answers. These are only tested:
  that games are remembered, which of them count as newer, that a fresh link takes up no older one,
  and that going on to the next hole spares a newer one.
- **It's saved and removed only under one of this game's own names.** That the stars, the bests and the
  sound switch are too is only tested. No file but saved.stet may use the browser's storage.

A practice:

- **Any two horns in a group differ in just the skill.** A group has two horns for Left and right, and
  otherwise three. No group comes twice. That each horn is as likely to fit is only tested.
- **The step and the ending follow from the passes and misses alone,** as "Practising" says. A pass
  always gains ground and a miss never does. Mastery takes at least seven passes, and no hole comes
  after mastery or the fifteenth. The summary's highest step is one that was played. That a hole has
  its step's lean and dots is only tested.
- **Dropping a mastered practice asks for its best to be recorded.** That each button which leaves
  does drop it, and that the best is then saved and shown, is only tested.
- **An answer, or going on to the next hole, doesn't change the waiting oak.** That starting and
  leaving a practice don't, and that no star changes, is only tested.

The four buttons that turn a horn:

- **They change nothing in the practice or the oak:** not the fitting horn, the answers, the step or
  which horn is picked. That an answer given afterward is marked the same is only tested, and so is
  that "End for end" changes none of these.
- **They move no horn but the picked one,** and only in a practice, before the answer. It's proved
  that a press asks for no other horn, and that moving one disturbs no other. Passing the request from
  the one part to the other is only tested.
- **Each move aims the horn as "Turning the picked horn" says,** up to 40°, and after "End for end"
  too. Quick presses add up. That the horn then gets there, and smoothly, is only tested.

### Only tested

- Each of the 54 kinds of horn goes all the way into its own hole, and binds in every hole that it
  doesn't match. Binding is worked out from the two surfaces. On a sample of pairs, the red is there,
  and follows the bite from pixel to pixel.
- The way out that's marked correct is the way that the geometry unscrews, and is the true answer to
  the question on the page.
- **What's drawn is what's marked.** The tests have an eye, in eye.tests, that reads twist, ridge
  count, spacing and taper from pixels. It tells all 54 kinds of hole apart, and all 54 kinds of horn,
  flat and at the steepest tilts. On the page it plays one ancient oak from the pictures, given only
  the poses. It also reads a group at each level as it's turned end for end, a horn that has come out
  of its hole, the holes in replays, the guide's pictures and Humphrey's horn.
- **Each turn looks the way that it's named:** the buttons' icons, the arrows, and the spin of
  Humphrey's horn, for both hands.
- The eye can't see what a style does to a canvas, so tests refuse any transform in our style sheets,
  and any style in our markup.
- What the verdict says about twist never depends on shape, or the other way round, for any answer.
- Every tip can come up, and a sapling's is never about horns that lean.
- A link always gives the same holes. An oak at each level is written out in the tests, and one
  shared link is followed.
- The horns point in different directions, and neither position nor hand gives the answer away.
- In three small windows, each kind of trial is in sight as it starts and ends. A result's tick or
  cross stays beside its word, at widths from 320 to 1400.
- **A reload changes nothing.** At each level, a game that's reloaded at every stage of every hole
  shows what one that never is does. Also tested: which addresses bring a game back, spoiled saves,
  full storage, two tabs, and the address after each button that starts a game.
- **A tab that slept shows what one that never did shows,** however its oak or practice ended, and
  whatever was begun next. The rule is also compared with a plain model, on random turns by three tabs.
  test/coming_back.py has Chromium freeze a tab, and hold a page for Back.
- Nothing changes under another page's names, whatever is pressed. An earlier version's saves carry
  over once, together or apart, and show even in full storage.
- A level's button asks first at each stage of a game before its results, and so does a reload if the
  browser refused to keep the game.
- Which unicorns have their horns and smiles, at every hole and in the ending.
- Five upright tablets show the whole game at once. The toolbar's rows are full from 360 to 1100 wide,
  and there are two at most. In 21 windows, no harder level has a smaller cutaway.
- **A practice on the page:** each tip's skill, the steps and their dots, the horns that the eye sees
  at each step, the squirrel's rung, the summary and the bests. Also a reload at every hole, two tabs,
  full storage, each way of leaving, and the fit on a laptop, two tablets and a phone.
- **Turning on the page:** each horn's pixels are compared with a picture of the pose that it should
  have, after quick presses, end for end, a verdict, the next hole, a reload and a return to the oak.
  The practice still fits 20 windows that held it before, with a mouse or a touch screen.
- The two totals are level at nine widths from 320 to 1366, in the results and in a summary.
- **Every canvas comes back as it was,** in silence, when test/graphics_reset.py restarts Chromium's
  graphics process. How soon was only timed by hand, at under 1.5 seconds on a simulated GPU.
- Where the focus is after each kind of verdict and the results, with the menu open and closed.
- Which sound is played when, with motion, with less motion and after a skip.
- The page: picking, the trial, the results, the saved scores, the keys, and the fit on a laptop and
  a phone. After every event in these tests, claims in play.stet check that the stage agrees with the
  game, that a horn in the cutaway was dealt for that hole, and that no oak's horn has been turned.

The tests see which notes are asked for, but nobody has listened to them. The artwork of the meadow
and the elm was only checked by eye.

## The code

| In site/src | What's there |
|-|-|
| rules/ | Horns, poses, moves, puzzles, marking, fit, oaks, practices and the shelf that keeps them. It has no vars or views. |
| render/ | A small renderer that turns a spiral into pixels. It runs as Wasm. |
| paint/ | Everything that's drawn on a 2D canvas. |
| views/ | The markup, and its styles. |
| play, trying, tray, saved | The state of the game, the trial, the horns' poses, and what the browser keeps. |
| words, coaching | What the page and Humphrey say. |
| dice | The port that chooses a practice's holes, so that the tests can know them. |
| sound, speaker | Which notes go with what happens, and the port that plays them. |
| eye.tests, looking.tests, playing.tests, practising.tests | The tests' helpers, which read a picture, find one on the page and play an oak or a practice. |

It uses Stet's look, icons, dialog, menus, toasts, tooltips and shortcuts. It leaves out
extra/data_table, since the results are five counts and six replay buttons, with nothing to sort or
filter. It leaves out tabs, since a level's button starts a new game and doesn't show a panel.
