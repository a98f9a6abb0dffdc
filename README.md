# Unscrew the Unicorn

This is a game for training the eye to read a spiral: which way it twists, how many ridges it has
and how far apart they are. Five unicorns have been pulled out of an oak, and Humphrey is still
stuck. You study a cutaway of each hole, pick the horn that made it, and say which way it must turn
to come out. Your horn then tries to screw in, and turns red where it binds. The results keep
mistakes of twist apart from mistakes of shape, and you can practise either.

## Running it, and playing a hole

It's a web page, written in Stet. Serve it with this command:

    stet run --watch

1. Open <http://127.0.0.1:8080/?oak=41&level=sapling>, which shows Clover's hole and four horns.
2. Click horn D, and then "Anticlockwise".
3. Watch the horn go in and come out, which is its *trial*. The *verdict* then says "A perfect fit,
   and out it comes!"
4. Click any other horn to see it bind, or click "Next hole".

On a keyboard, A to F pick a horn, and ← and → choose anticlockwise and clockwise. T turns the horns
end for end, and S skips a trial. "How to play" has pictures, and lists the keys.

These commands check the project and build it:

    stet prove          # proves the claims
    stet test           # runs the tests, which need Chromium
    stet test --scripts # also runs the scripts in test/, which need Python 3.10 or later
    stet release        # writes the site to site/dist

## The rules

### Horns and holes

- A horn is left-handed or right-handed, has two to four ridges that wind side by side, and has a
  spacing and a taper. One ridge is gold, so you can count from one gold stripe to the next.
- Exactly one horn matches the hole in twist, ridge count and spacing. A wrong taper always comes
  with a wrong spacing, and a wrong horn may be as steep as the hole. The hole is chosen after the
  horns, so the group gives no clue.
- The cutaway shows the hole's far wall, so its grooves lean the opposite way from the matching
  horn's stripes.
- No horn leans more than 40° from flat, and turning one never changes its hand.
- A turn is judged from behind the horn's base, facing the tree. It's marked against the hole, as a
  matter of twist. A mirror image is one mistake of twist, whichever turn came with it, and its
  verdict still tells the hole's way out.
- An answer counts at its verdict, and is perfect if both the horn and the turn are correct. A horn
  that's tried after the verdict isn't marked.

### An oak

- An oak has six holes, and the last is Humphrey's. Every horn's mirror image is in its group.
- A sapling has four horns lying flat, and dots that trace the groove's near side. An old oak has
  four that lean, and no dots. An ancient oak has six that lean further.
- A unicorn gets her horn back at a perfect verdict. The others get theirs when Humphrey comes free,
  which he always does.
- The results can replay each hole, and give a tip for the commonest mistake. Ties go to mirror
  image, turn, ridge count, taper and spacing, in that order.
- Each level's star is its best score, and is earned at the last verdict. Starting another oak
  during the last trial earns none.
- A level's button starts a new oak. If the oak that you're playing or would return to has answers
  and no results yet, it asks first, and agreeing drops that oak.

### A practice

"Practice" in the toolbar offers four skills, and "Practise this" in the results opens the tip's.
Either starts afresh without asking.

| Skill | Address | Horns | Any two differ in just | A pass needs the correct |
|-|-|-|-|-|
| Left and right | `?practice=twist` | 2 | hand | horn and turn |
| Ridge count | `?practice=ridges` | 3 | ridge count | horn |
| Spacing | `?practice=spacing` | 3 | spacing | horn |
| Spacing and taper | `?practice=taper` | 3 | both | horn |

- Each horn is as likely as another to fit, and no group comes twice.
- Three steps have the lean and dots of the three levels. Two passes running go up a step, and three
  at step 3 master the skill. A miss goes down a step, but never below 1. A miss or a change of step
  restarts the run, and the lean and dots change with the next hole.
- A squirrel climbs the elm as you do, and Humphrey gives a hint for each step. He wears a cosy on
  his horn, since it may be the answer to a waiting oak's last hole.
- A practice ends at mastery or after 15 holes, and a button then opens its summary. Each skill's
  best is its fewest holes to mastery, and is earned even if you leave during the last trial.
- Your oak waits, and practising never changes it or its stars. "Leave practice" returns to its
  address, hole and answers, even if the browser refused to keep them. An oak that had reached its
  results gives way to another of its level. If the page opened with the practice, leaving does what
  a plain address does.

From picking a horn until answering, four buttons turn that horn alone, and otherwise they're
disabled. An oak has neither the buttons nor their keys.

| Button | Key | The horn |
|-|-|-|
| Along the hole | H | lies flat, with its tip to the right |
| Upright | U | lies flat, with its tip to the top |
| Tip toward me | K | leans its tip 15° further toward you |
| Tip away | I | leans its tip 15° further away |

Quick presses add up, leaning keeps the horn's direction in the picture, and "End for end" turns
every horn from where it lies. Turning never changes which horn fits or how an answer is marked. A
horn stays as you left it through the verdict, but its trial, the next hole and a reload use the
poses as dealt.

### Addresses

- An address such as `?oak=41&level=old` always gives the same holes, and "Share this oak" copies
  one.
- An address brings back the kept oak unless it names another oak or level. So `?oak=41` brings back
  a kept oak 41 of any level, and is otherwise a sapling. A finished oak's link starts a new game.
- Only its skill's address brings back the kept practice. A skill outranks any oak or level beside
  it, and nonsense names nothing.
- A button that starts an oak or a practice puts just its level or skill in the address, with no
  step for Back.

### What the browser keeps

- It keeps the stars, the bests, the sound switch, one oak and one practice. A save that's
  unreadable or impossible is ignored.
- An oak or a practice is kept from its first answer until its results or summary, or until a button
  drops it. A button drops only what it leaves.
- It comes back at the same hole. If that was answered, it shows the verdict and the end of the
  trial, in silence.
- Another oak or practice replaces the kept one at its own first answer, and nothing warns of that.
  So of two in different tabs, the one that was answered last is kept.
- The page asks before a reload only if it has answers that aren't kept, which includes a waiting
  oak's.
- Two tabs of the same oak or practice follow each other, and so does a waiting oak. A page that
  comes back, by Back or from sleep, catches up even if its game has since been finished, dropped or
  replaced, and leaves a newer one alone.
- For that, the browser remembers the last 100 oaks and the last 100 practices that it has stopped
  keeping. One that's replaced and then answered again counts again. A page can't catch up with
  answers that full storage refused, and if the browser didn't hold the page, Back does what a
  reload would.
- Every save's name starts with `unscrew-the-unicorn/`, since a site's pages share their storage.
  With a star, a best or the sound switch, Stet adds a note of its own. It's no other page's, since
  its name is `stet:newest build` and then the address of this page's script.
- An earlier version used the names `game`, `practice`, `bests`, `masteries` and `muted`. Whatever
  is readable there is carried over at the first visit that has room for it, and is never changed.

### The screen and the keyboard

- A verdict, the results and a summary take the focus as they appear, unless the Practice menu is
  open.
- If you ask for less motion, trials and turns happen at once.
- The cutaway is the same size at every level, so on a laptop an ancient oak's horns are smaller. In
  a small window, it's scrolled into sight for each trial. An upright tablet shows the whole game at
  once.
- The toolbar has two rows at most, in a window that's 360 pixels wide or more. The two totals of
  the results or a summary are always level.
- On a phone or a short tablet, a row of turning buttons may take its height from the horns.
- If the browser resets its graphics, every picture is drawn again.

### Limits

- The game can't be played without sight. The controls have labels and keys, but the spirals aren't
  described until the verdict.
- The letter keys need a Latin keyboard layout.
- On a touch screen with no mouse, "How to play" doesn't list the keys, even if there's a keyboard.
- At 40°, a leaning button stays enabled so that it keeps the focus. It does nothing, and doesn't
  say why.
- Stet's pages are experimental, and this one has only been tried in Chromium, and not on a real
  phone.

## What's proved, and what's only tested

### Proved

The proofs are about the game's rules, and not the page around them. For every line below, it's only
tested that the page draws and says the right thing, that a click or a key reaches the rule, and
that the browser saves, brings back, drops and follows a game when it should.

- **Each group has exactly one match,** and a wrong taper comes with a wrong spacing. An oak's
  groups have their mirror images. A practice's have the number of horns in the table, differ in
  just the skill, and never repeat.
- **No horn leans beyond 40°,** even in the middle of a move, and **no turn mirrors one.** The
  direction that's worked out from its angles, and a fact about sines that the proof needs, are
  checked on every call.
- **A trial uses its answer's hole, horn and turn,** in a replay too. A horn that gets all the way
  in comes out just when the turn is correct. Which horns get all the way in is only tested.
- **Twist and shape are marked apart.** An answer is perfect just when its horn and turn are
  correct, and has at most one mistake of twist. The totals count each mistake that was made once,
  and no other.
- **The advice is the tip for the commonest mistake,** or praise if there was none. A tip about
  shape avoids a short list of words for twist, and the other way round. That a tip describes its
  own mistake is only tested.
- **No hole is skipped or answered twice,** and each answer is marked against its own hole. That
  this holds across reloads and tabs is only tested.
- **What's saved is enough to bring an oak or a practice back exactly.** A saved oak is refused just
  when it has no answers, or no game could have made it.
- **Catching up undoes no answer, and misses no later point that's remembered.** Dropping a game
  leaves a newer one kept, unless that has all of its answers. It's only tested that games are
  remembered, which count as newer, that a fresh link takes up no older one, and that going on
  spares a newer one.
- **An oak or a practice is saved and removed only under this game's own names,** and no file but
  saved.stet may use the browser's storage. The other saves' names are only tested.
- **A practice's step and ending follow from its passes and misses alone.** A pass always gains
  ground and a miss never does. Mastery takes at least seven passes, and the summary's highest step
  is one that was played. That a hole has its step's lean and dots is only tested.
- **A mastered practice asks for its best to be recorded,** at its verdict and when it's dropped.
  That each button drops it, and that the best is then saved and shown, is only tested.
- **A practice's answer, or its next hole, doesn't change the waiting oak.** That starting and
  leaving don't, and that no star changes, is only tested.
- **The four buttons change no answer, step or pick, and ask to move only the picked horn,** in a
  practice and before its answer. Each move aims the horn as the table says, after "End for end"
  too, and disturbs no other. Quick presses add up. It's only tested that the request reaches that
  horn, that it gets there smoothly, and that "End for end" changes no answer.

### Only tested

- Each of the 54 kinds of horn goes all the way into its own hole, and binds in every hole that it
  doesn't match. The way out that's marked correct is the way that the geometry unscrews.
- What's drawn is what's marked. The tests have an eye that reads twist, ridge count, spacing and
  taper from pixels, and it plays an ancient oak from the pictures. Each icon, arrow and spin goes
  the way that it's named. The eye can't see what a style does to a canvas, so tests refuse any
  transform in the style sheets, and any style in the markup.
- A link always gives the same holes, and neither position nor hand gives an answer away.
- A game that's reloaded at every stage shows what one that never is does, and a tab that slept
  shows what one that never did. Catching up is also compared with a plain model of three tabs.
- Most of the other rules above are tested on the page, with spoiled saves, full storage, two tabs,
  less motion and windows from a small phone to a desktop. After every event, claims in play.stet
  check that the stage agrees with the game.

Some things have no test. The tests see which notes are played, but nobody has listened to them. The
meadow and the elm were only checked by eye. Drawing again after a graphics reset was only timed by
hand, at under 1.5 seconds on a simulated GPU.

## Where things are

| In site/src | What's there |
|-|-|
| rules/ | These are the horns, puzzles, marking, oaks and practices, with most of the claims. They have no vars or views. |
| render/ | This small renderer turns a spiral into pixels, and runs as Wasm. |
| paint/ | These files draw on the 2D canvases. |
| app.stet, views/ | These have the markup. Each view's styles are beside it, and the page's are in site/style.css. |
| play.stet | This holds what's being played, and takes each hole through its stages. |
| trying.stet, tray.stet, freeing.stet | These time a trial, the horns' turning and Humphrey's escape. |
| switching.stet, leaving.stet | These start or leave an oak or a practice, and ask before a reload loses answers. |
| address.stet, dice.stet | These read and write the address, and choose new holes. |
| saved.stet, earlier_saves.stet | These keep today's saves, and carry over an earlier version's. |
| words.stet, coaching.stet | These have what the page and Humphrey say. |
| keys.stet, sound.stet, speaker.stet, frames.stet | These handle the keys, the sounds and the clock. |
| helpers/ | The tests use these to open the page, play it and read its pictures. They write an answer as in "D↺". |

A file's tests are beside it, as x.tests is beside x.stet. The other .tests files in site/src try
the whole page, and are named for their subjects. Spec functions, the eye and the plain models
repeat the code on purpose, so don't merge any of them with what it checks.

The scripts in test/ drive a real Chromium, through chromium.py, for what a page test can't make a
browser do. coming_back.py freezes a tab and goes Back, graphics_reset.py restarts the graphics, and
refused_copy.py refuses to copy a link. Stet writes saved/ and proofs/, which record the saved types
and the slow proofs. Run `stet accept` after changing a saved type.

The page uses Stet's look, icons, dialog, menus, toasts, tooltips and shortcuts. It leaves out
extra/data_table, since the results have nothing to sort or filter. It leaves out tabs, since a
level's button starts a new game and doesn't show a panel.
