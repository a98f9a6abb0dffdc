// The cutaway of the hole that's being studied, with any horn that's trying it.
import browser
import ../paint/attempt
import ../paint/cutaway
import ../paint/easel { Easel }
import ../paint/horn_tile
import ../play
import ../rules/trial
import ../trying
import ../words

pub view Cutaway() {
  var oak: Easel? = none
  var overlay: Easel? = none
  live hole = trying.shown?.trial.hole else play.puzzle.hole
  live level = play.session.level()

  // The oak has a canvas of its own, so that it needn't be drawn again as a horn moves.
  task paint_oak {
    restart on @oak, @hole

    pen = cutaway.pen_for(@oak else return) else return
    cutaway.draw_oak(pen, @hole)
  }

  task paint_overlay {
    restart on @overlay, @hole, trying.shown, trying.seconds, @level, play.considered

    pen = cutaway.pen_for(@overlay else return) else return
    if trying.shown is some(shown) {
      attempt.draw(pen, shown.trial, trying.seconds, horn_tile.pearls[shown.position])
      return
    }

    cutaway.draw_viewpoint(pen)
    if @level.traces_groove { cutaway.trace_groove(pen, @hole) }
    if play.considered is some(turn) { attempt.draw_arrow(pen, turn, -22.0) }
  }

  // In a small window, the button that starts a trial is a long way below the cutaway.
  task show_trial {
    restart on trying.starts

    if trying.shown?.was_missed != false { return }
    await next_draw()
    Window.scroll_into_view("cutaway")
  }

  <figure id="cutaway">
    <canvas
      class="oak"
      width={cutaway.width}
      height={cutaway.height}
      role="img"
      aria-label="A cutaway of the hole"
      on.mount={await easel.watch(element, empty => @oak = empty)}
    ></canvas>
    <canvas
      class="overlay"
      width={cutaway.width}
      height={cutaway.height}
      on.mount={await easel.watch(element, empty => @overlay = empty)}
    ></canvas>
    <figcaption>
      match trying.shown {
        none
          if @level.traces_groove => "You see the far wall. Dots trace the gold groove across the near side."
        none => "You see the far wall. The near half has been cut away."
        some(shown) if trying.is_over => "{words.outcome(shown.trial, shown.position)}"
        some(_) if trying.seconds > trial.rested => "Now it's turned your way…"
        some(shown) => "Horn {words.letters[shown.position]} tries to screw in…"
      }
    </figcaption>
    if trying.shown is not none and not trying.is_over {
      <button class="small" on.click={trying.skip()}>"Skip"</button>
    }
  </figure>
}
