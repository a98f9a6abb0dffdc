// The horn that's in the cutaway, and how far through its trial it is.
import ./frames
import ./rules/trial { Trial }

// `position` is where the horn lies in its group. A trial `was_missed` if this page didn't start
// it.
pub data Shown { trial: Trial, position: Int, was_missed: Bool = false }

pub var shown: Shown? = none
pub var seconds = 0.0

// This changes whenever a trial starts, even if it's the same as the last one.
pub var starts = 0

pub live is_over = @shown is some(shown) and @seconds >= shown.trial.seconds()

pub action start(trial: Trial, position: Int) {
  restart if running

  @shown = Shown { trial, position }
  @seconds = 0.0
  @starts += 1
  if frames.prefers_stillness() { skip() }
  var clock = await frames.Ticker()
  while @seconds < trial.seconds() {
    step = await clock.tick()
    @seconds += step
  }
}

// Shows how a trial ended.
pub fn show_missed(trial: Trial, position: Int) {
  start.stop()
  @shown = Shown { trial, position, was_missed: true }
  skip()
}

pub fn skip() {
  if @shown is some(shown) { @seconds = shown.trial.seconds() }
}

pub fn clear() {
  start.stop()
  @shown = none
}
