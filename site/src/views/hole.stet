// The cutaway of the hole that's being studied.
import browser
import ../paint/cutaway
import ../play
import ../words

pub view Cutaway() {
  var canvas: HTMLCanvasElement? = none
  live hole = play.game.puzzle().hole
  live is_traced = play.game.level.traces_groove

  task paint {
    restart on @canvas, @hole, @is_traced

    pen = cutaway.pen_for(@canvas else return) else return
    cutaway.draw_oak(pen, @hole)
    if @is_traced { cutaway.trace_groove(pen, @hole) }
  }

  <canvas
    class="cutaway"
    width={cutaway.width}
    height={cutaway.height}
    role="img"
    aria-label="A cutaway of {words.unicorns[play.game.round]}'s hole"
    on.mount={@canvas = element}
  ></canvas>
}
