# Unscrew the Unicorn

Five unicorns have been pulled out of an oak, and Humphrey is still stuck. Study a cutaway of each
spiral hole, pick the horn that made it, and say which way it must turn to come out. Your horn then
tries to screw in, and turns red where it binds. The sixth hole is Humphrey's.

    stet run --watch    # serves it at http://127.0.0.1:8080
    stet prove          # proves the claims
    stet test           # runs the tests, which need Chromium
    stet release        # writes the site to site/dist

It's written in Stet, whose pages are experimental. It has only been tried in Chromium.

## Playing

Click a horn, and then a turn. Or press A to F, and then ← or →. T turns the horns end for end, and
S skips a trial. After the verdict, any horn can be tried in the hole. "How to play" has pictures.

- **The cutaway shows the hole's far wall,** so its grooves lean the opposite way from the stripes on
  the matching horn.
- **One ridge of each horn is gold,** so ridges can be counted from one gold stripe to the next.
- **A sapling** has four horns lying flat, and dots that trace the groove's near side. **An old oak**
  has four that lean, and no dots. **An ancient oak** has six that lean further.
- An address such as `?oak=41&level=old` always gives the same holes. Your best scores and the sound
  switch are kept in the browser. A game that's under way isn't.

It's a test of the eye. The controls have labels and keys, but the spirals aren't described in words
until the verdict.

## What was decided

- The ridge count is how many ridges wind side by side, from two to four. The spacing is the gap from
  one to the next. Together they set the steepness.
- A horn that differed only in taper would be a second match, so a wrong taper always comes with a
  wrong spacing.
- A turn is judged from behind the horn's base, facing the tree. It's marked against the hole, even
  if the wrong horn was picked, and counts as a matter of twist.
- Every horn's mirror image is in its group, and the hole is chosen after the horns.
- Humphrey always gets out, however badly it went.

## The rules, and how they're kept

Proved, in site/src/rules:

- **Exactly one horn in a group matches the hole** in twist, ridge count and spacing, and that one
  matches its taper too.
- **No pose is within 50° of end on,** even in the middle of a move. That a horn is drawn at its
  pose's tilt, and that its twist still shows in the pixels at the limit, are only tested.
- **No pose is a mirror image,** end for end or otherwise, so turning a horn can't change its hand.
  That's proved of the three directions that a pose gives, from a fact about sines that's checked on
  every call. That the drawn horn keeps its hand is only tested.
- **An answer's twist is marked without regard to its shape, and its shape without regard to its
  twist.** It's perfect just when both the horn and the turn are correct. Naming the mistakes within
  each kind, and adding them up for the results, are only tested.
- **No hole is skipped or answered twice,** and each answer records its own hole and the horn that
  was picked.

Only tested:

- Each of the 54 kinds of horn goes all the way into its own hole, and binds in every hole that it
  doesn't match. Binding is worked out from the two surfaces. The red is checked on a sample of pairs.
- The way out that's marked correct is the way that the geometry unscrews.
- The horns point in different directions, and neither position nor hand gives the answer away.
- The page: picking, the trial, the verdict's words, the results, the saved scores, the keys, and
  the fit on a laptop and a phone. Some tests read the canvases' pixels.

The sounds haven't been listened to or tested. The meadow's artwork was only checked by eye.

## The code

| In site/src | What's there |
|-|-|
| rules/ | Horns, poses, puzzles, marking and fit. It has no vars or views. |
| render/ | A small renderer that turns a spiral into pixels. It runs as Wasm. |
| paint/ | Everything that's drawn on a 2D canvas. |
| views/ | The markup, and its styles. |
| play, trying, tray, saved | The state of the game, the trial, the horns' poses and the saved scores. |

It uses Stet's look, icons, dialog, toasts and shortcuts. It leaves out extra/data_table, since the
results are five counts and six replay buttons, with nothing to sort or filter. It leaves out tabs,
since a level's button starts a new game and doesn't show a panel.
