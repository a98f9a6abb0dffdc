// What's being played, and the stages that each of its holes goes through.
import ./address
import ./rules/game { Game, Round }
import ./rules/handling { Move }
import ./rules/horn { Turn }
import ./rules/marking { Answer }
import ./rules/session { Session }
import ./rules/trial { Trial }
import ./saved
import ./tray
import ./trying

// A practice has no `freeing`, and its summary is `finished`.
pub type Stage = choosing | trying | judged | freeing | finished

pub var session = address.named_session()
pub var stage = Stage.choosing

// Just one of these is being played.
pub live game: Game? = if @session is :playing(game) { game } else { none }
pub live practice = @session.practice()

live card = @session.card()
pub live puzzle = @session.puzzle()

// The position of the horn that's picked. It can be changed until a turn is chosen.
pub var picked: Int? = none

pub live can_move_horn = @practice is not none and @picked is not none and @stage == :choosing

// The turn that the pointer or the focus is on, which the cutaway shows as an arrow.
pub var considered: Turn? = none

// An answer isn't counted while its horn is still trying the hole, which would spoil the suspense.
pub live marked: List<Answer> = if @stage == :trying {
  @card.answers[..@card.round].list()
} else {
  @card.answers
}

pub live verdict = if @stage is :judged | :freeing { @marked.last() } else { none }

pub live has_results = @practice is none and @stage == :finished

// A hole can be answered for just as long as its horns are offered.
tested claim (@stage == :choosing) == not @card.is_answered()
tested claim if @stage is :freeing | :finished { @session.is_complete() }

// An oak's horns are never moved, and no hole begins with a horn that has been.
tested claim if tray.has_moved { @practice is not none and @picked is not none }

// The horn in the cutaway belongs with its hole, which is this round's until the results.
tested claim if trying.shown is some(shown) {
  puzzles = if @has_results and @game is some(game) { game.card.puzzles } else { [@puzzle].list() }
  puzzles.any(dealt => {
    dealt.hole == shown.trial.hole
      and dealt.candidates.get(shown.position)?.horn == shown.trial.horn
  })
}

pub fn take_up(session: Session) {
  @session = session
  show_hole()
}

// Shows the hole that the session is at, with its verdict if it has been answered.
fn show_hole() {
  trying.clear()
  tray.reset()
  @picked = none
  @considered = none
  @stage = :choosing

  given = @card.answers.get(@card.round) else return
  @picked = given.position
  @stage = :trying
  trying.show_missed(@session.trial(), given.position)
}

task follow_what_is_kept {
  restart on saved.shelves

  catch_up()
}

// Shows any later point of what's being played, and returns whether there was one. There is after
// a reload, and when another page has played on, even if it has since finished or moved on.
pub fn catch_up() -> ignorable Bool {
  has_moved_on = saved.catch_up(edit @session)
  if has_moved_on { show_hole() }
  has_moved_on
}

// Once the verdict is in, any horn can be tried in the hole, and that isn't marked.
pub fn pick(position: Int) {
  candidate = @puzzle.candidates.get(position) else return
  match @stage {
    :choosing => @picked = position
    :judged => trying.start(Trial(@puzzle.hole, candidate, none), position)
    else => return
  }
}

pub fn move_horn(move: Move) {
  // Which horn fits, the answers and the step are all in the session.
  claim identical(@session, old @session) and @picked == old @picked and @stage == old @stage

  // Only the picked horn moves, and only in a practice, before its answer.
  claim before tray.move(position, _, _) {
    @session.practice() is not none and @picked == position and @stage == :choosing
  }

  position = @picked else return
  if @can_move_horn { tray.move(position, @puzzle.candidates[position].pose, move) }
}

pub fn consider(turn: Turn?) { @considered = turn }

pub fn answer(turn: Turn) {
  position = @picked else return
  if catch_up() or not @session.answer(position, turn) { return }
  saved.update(@session, :answered)
  @stage = :trying
  trying.start(@session.trial(), position)
}

task await_verdict {
  run while @stage == :trying and trying.is_over

  saved.update(@session, :judged)
  @stage = :judged
}

pub fn go_on() {
  if @stage != :judged or catch_up() { return }
  if @session.is_complete() {
    @stage = if @practice is none { :freeing } else { :finished }
  } else {
    @session.advance()
    saved.update(@session, :gone_on)
    show_hole()
  }
}

pub fn show_results() { @stage = :finished }

task drop_finished {
  run while @stage == :finished

  saved.update(@session, :ended)
}

// Shows the trial of the answer that was given for one of the oak's holes.
pub fn replay(game: Game, round: Round) {
  trying.start(game.trial_of(round), game.card.answers[round].position)
}
