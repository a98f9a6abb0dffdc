// An oak's meadow and a practice's elm, each with the progress and what Humphrey has to say.
import browser
import ../coaching
import ../frames
import ../freeing
import ../paint/easel { Easel }
import ../paint/elm
import ../paint/escape
import ../paint/landscape
import ../paint/meadow
import ../paint/pen { Stamp }
import ../play
import ../rules/game { Game, hole_count }
import ../rules/marking
import ../rules/practice { Practice, climb_of, most_holes }
import ../switching
import ../words

var seconds = 0.0

task keep_time {
  if frames.prefers_stillness() { return }
  var clock = await frames.Ticker()
  loop {
    step = await clock.tick()
    @seconds += step
  }
}

pub view Meadow(game: Game) {
  var canvas: Easel? = none
  var horns = List<Stamp>()
  live holes = game.card.puzzles.map(puzzle => puzzle.hole)
  live marks = play.marked.map(answer => answer.is_perfect())

  // On a phone, the meadow may have been scrolled away.
  task show_escape {
    run while freeing.is_escaping

    Window.scroll_into_view("meadow")
  }

  // A stamp is a canvas too, and is wiped along with the others.
  task cast_horns {
    restart on @holes, @canvas

    @horns = @holes.map(hole => meadow.horn_stamp(hole))
  }

  task paint {
    restart on @canvas,
      @horns,
      @seconds,
      @marks,
      game.card.round,
      freeing.is_escaping,
      freeing.seconds

    pen = landscape.pen_for(@canvas else return) else return
    if freeing.is_escaping { escape.draw_rainbow(pen, freeing.seconds) }
    is_free = freeing.is_escaping and freeing.seconds >= escape.pops
    meadow.draw(pen, @seconds, game.card.round, @marks, @horns, is_free)
    if freeing.is_escaping and @horns.last() is some(horn) {
      escape.draw(pen, freeing.seconds, game.puzzle().hole, horn)
    } else {
      meadow.draw_stuck(pen, @seconds)
    }
  }

  <div id="meadow" class="scene meadow">
    <canvas
      width="1440"
      height="680"
      role="img"
      aria-label="An oak at dusk, with five holes in its trunk, and a herd of unicorns"
      on.mount={await easel.watch(element, draw_landscape)}
    ></canvas>
    <canvas
      class="actors"
      width="1440"
      height="680"
      on.mount={await easel.watch(element, empty => @canvas = empty)}
    ></canvas>
    <p class="progress">
      "Hole {game.card.round + 1} of {hole_count} · {marking.score(play.marked)} perfect"
    </p>
    match play.stage {
      :freeing => {}
      :finished => <p class="speech free">"Free! Now, who's for a run at that elm?"</p>
      else => <p class="speech">{words.remark(game.card.round, play.verdict)}</p>
    }
  </div>
}

fn draw_landscape(canvas: Easel) { landscape.draw(landscape.pen_for(canvas) else return) }

pub view Elm(practice: Practice) {
  var canvas: Easel? = none
  live climb = climb_of(practice.skill, play.marked)
  live remark = coaching.remark(practice, play.marked)

  task paint {
    restart on @canvas, @seconds, @climb

    pen = elm.pen_for(@canvas else return) else return
    elm.draw_climb(pen, @seconds, @climb.height())
  }

  <div class="scene elm">
    <div class="picture">
      <canvas
        width="1440"
        height="560"
        role="img"
        aria-label="Humphrey beside an elm, where a squirrel has climbed {@climb.height()} of 7 rungs"
        on.mount={await easel.watch(element, draw_elm)}
      ></canvas>
      <canvas
        class="actors"
        width="1440"
        height="560"
        on.mount={await easel.watch(element, empty => @canvas = empty)}
      ></canvas>
      <p class="speech">{@remark}</p>
    </div>
    <footer>
      <div>
        <h3>{practice.skill.label}</h3>
        <p class="progress">
          "Hole {practice.card.round + 1} of {most_holes}"
          if play.stage != :finished {
            " · Step {@climb.step} of 3 · Run {@climb.run} of {@climb.goal()}"
          }
        </p>
      </div>
      <button class="small" on.click={switching.leave_practice()}>"Leave practice"</button>
    </footer>
  </div>
}

fn draw_elm(canvas: Easel) { elm.draw_scenery(elm.pen_for(canvas) else return) }
