// Times Humphrey's escape, which comes between an oak's last verdict and its results.
import ./frames
import ./paint/escape
import ./play

// He goes on celebrating beside the results.
pub live is_escaping = play.game is not none and play.stage is :freeing | :finished

// The seconds since he began to be unscrewed.
pub var seconds = 0.0

task free_humphrey {
  run while @is_escaping

  @seconds = 0.0
  if frames.prefers_stillness() {
    @seconds = escape.settles
    play.show_results()
    return
  }

  var clock = await frames.Ticker()
  loop {
    step = await clock.tick()
    @seconds += step
    if @seconds >= escape.lands { play.show_results() }
  }
}
