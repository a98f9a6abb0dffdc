// The state of the oak or the practice that's being played.
import router
import ./address
import ./dice { Dice, any_oak }
import ./frames
import ./paint/escape
import ./rules/game { Game, Round }
import ./rules/handling { Move }
import ./rules/horn { Turn }
import ./rules/marking { Answer }
import ./rules/practice { Practice }
import ./rules/puzzle { Level }
import ./rules/skill { Skill }
import ./rules/trial { Trial }
import ./saved
import ./tray
import ./trying

// A practice has no `freeing`, and its summary is `finished`.
pub type Stage = choosing | trying | judged | freeing | finished

pub var session = address.named_session()
pub var stage = Stage.choosing

// Just one of these is being played.
pub live game: Game? = if @session is :playing(game) { game } else { none }
pub live practice = @session.practice()

pub live puzzle = @session.puzzle()

// The position of the horn that's picked. It can be changed until a turn is chosen.
pub var picked: Int? = none

pub live can_move_horn = @practice is not none and @picked is not none and @stage == :choosing

// The turn that the pointer or the focus is on, which the cutaway shows as an arrow.
pub var considered: Turn? = none

// An answer isn't counted while its horn is still trying the hole, which would spoil the suspense.
pub live marked: List<Answer> = if @stage == :trying {
  @session.answers()[..@session.round()].list()
} else {
  @session.answers()
}

pub live verdict = if @stage is :judged | :freeing { @marked.last() } else { none }

pub live has_results = @practice is none and @stage == :finished

// The oak that's being played or would be returned to, if it has answers whose results haven't been
// shown yet.
pub live oak_under_way: Game? = match @session.oak() {
  none => saved.kept_game
  some(oak) if oak.answers.is_empty() or @has_results => none
  some(oak) => oak
}

// A hole can be answered for just as long as its horns are offered.
tested claim (@stage == :choosing) == not @session.is_answered()
tested claim if @stage is :freeing | :finished { @session.is_complete() }

// An oak's horns are never moved, and no hole begins with a horn that has been.
tested claim if tray.has_moved { @practice is not none and @picked is not none }

// The horn in the cutaway belongs with its hole, which is this round's until the results.
tested claim if trying.shown is some(shown) {
  puzzles = if @has_results and @game is some(game) { game.puzzles } else { [@puzzle].list() }
  puzzles.any(dealt => {
    dealt.hole == shown.trial.hole
      and dealt.candidates.get(shown.position)?.horn == shown.trial.horn
  })
}

pub fn practise(skill: Skill) {
  if @has_results { start(@session.level()) }
  if @practice is none { address.mark_way_back() }
  drop_practice()
  @session = :practising(Practice(skill, Dice.roll()), @session.oak())
  saved.update(@session, :dealt)
  address.name_skill(skill)
  start_choosing()
}

pub fn leave_practice() {
  drop_practice()
  if @session.oak() is some(waiting) {
    @session = :playing(waiting)
  } else {
    @session = :playing(address.plain_game())
    saved.update(@session, :dealt)
  }

  address.go_back()
  if not catch_up() { take_up_hole() }
}

fn drop_practice() {
  if @practice is some(played) { saved.update_practice(played, :ended) }
}

pub fn start(level: Level) {
  drop_practice()
  if @oak_under_way is some(oak) { saved.update_oak(oak, :ended) }
  @session = :playing(Game(level, any_oak()))
  saved.update(@session, :dealt)

  // If the address still named another oak, a reload would open that one.
  address.name_level(level)
  start_choosing()
}

task follow_what_is_kept {
  restart on saved.shelves

  _ = catch_up()
}

// Takes up any later point of what's being played, and returns whether there was one. There is
// after a reload, and when another page has played on, even if it has since finished or moved on.
fn catch_up() -> Bool {
  if not saved.catch_up(edit @session) { return false }
  take_up_hole()
  true
}

// Shows the hole that the session is at, with its verdict if it has been answered.
fn take_up_hole() {
  start_choosing()
  given = @session.answers().get(@session.round()) else return
  @picked = given.position
  @stage = :trying
  trying.show_missed(@session.trial(), given.position)
}

task drop_finished {
  run while @stage == :finished

  saved.update(@session, :ended)
}

task guard_answers {
  run while @oak_under_way is not none and @oak_under_way != saved.kept_game

  await router.ask_before_leaving("Leave this oak? Your answers so far will be lost.")
}

task guard_practice {
  run while @practice is some(played)
    and not played.answers.is_empty()
    and @stage != :finished
    and saved.kept_practice != played

  await router.ask_before_leaving("Leave this practice? Your answers so far will be lost.")
}

// Once the verdict is in, any horn can be tried in the hole, and that isn't marked.
pub fn pick(position: Int) {
  candidate = @puzzle.candidates.get(position) else return
  match @stage {
    :choosing => @picked = position
    :judged => trying.start(Trial(@puzzle.hole, candidate, none), position)
    else => return
  }
}

pub fn move_horn(move: Move) {
  // Which horn fits, the answers and the step are all in the session.
  claim identical(@session, old @session) and @picked == old @picked and @stage == old @stage

  // Only the picked horn moves, and only in a practice, before its answer.
  claim before tray.move(position, _, _) {
    @session.practice() is not none and @picked == position and @stage == :choosing
  }

  position = @picked else return
  if @can_move_horn { tray.move(position, @puzzle.candidates[position].pose, move) }
}

pub fn consider(turn: Turn?) { @considered = turn }

pub fn answer(turn: Turn) {
  position = @picked else return
  if catch_up() or not @session.answer(position, turn) { return }
  saved.update(@session, :answered)
  @stage = :trying
  trying.start(@session.trial(), position)
}

// Shows the trial of the answer that was given for one of the oak's holes.
pub fn replay(game: Game, round: Round) {
  trying.start(game.trial_of(round), game.answers[round].position)
}

task await_verdict {
  run while @stage == :trying and trying.is_over

  saved.update(@session, :judged)
  @stage = :judged
}

pub fn go_on() {
  if @stage != :judged or catch_up() { return }
  if @session.is_complete() {
    @stage = if @practice is none { :freeing } else { :finished }
  } else {
    @session.advance()
    saved.update(@session, :gone_on)
    start_choosing()
  }
}

// The seconds since the last unicorn began to be unscrewed.
pub var escape_seconds = 0.0
pub live is_escaping = @practice is none and @stage is :freeing | :finished

task free_unicorn {
  run while @is_escaping

  @escape_seconds = 0.0
  if frames.prefers_stillness() {
    @escape_seconds = escape.settles
    @stage = :finished
    return
  }

  var clock = await frames.Ticker()
  loop {
    step = await clock.tick()
    @escape_seconds += step
    if @escape_seconds >= escape.lands { @stage = :finished }
  }
}

fn start_choosing() {
  trying.clear()
  tray.reset()
  @picked = none
  @considered = none
  @stage = :choosing
}
