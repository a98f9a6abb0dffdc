// The group of horns to choose from.
import browser
import ../paint/horn_tile
import ../play
import ../render/color { Color }
import ../rules/horn { Horn }
import ../rules/pose { Pose }
import ../words

pub view Group() {
  live candidates = play.game.puzzle().candidates

  <div class="horns" class.six={@candidates.size > 4} role="group" aria-label="Horns">
    for i, candidate in @candidates key i {
      <button
        class="plain horn"
        class.fitting={play.verdict is not none and play.game.puzzle().answer() == i}
        class.judged={play.verdict is not none}
        aria-label="Horn {words.letters[i]}"
        aria-pressed={play.picked == i}
        on.click={play.pick(i)}
      >
        <Tile horn={candidate.horn} pose={candidate.pose} pearl={horn_tile.pearls[i]}/>
        <span class="letter">{words.letters[i]}</span>
        if play.verdict is not none { <small>{words.describe(candidate.horn)}</small> }
      </button>
    }
  </div>
}

pub view Tile(horn: Horn, pose: Pose, pearl: Color) {
  var canvas: HTMLCanvasElement? = none

  task paint {
    restart on @canvas, horn, pose

    if @canvas is some(canvas) { horn_tile.draw(canvas, horn, pose, 0.0, pearl) }
  }

  <canvas width={horn_tile.size} height={horn_tile.size} on.mount={@canvas = element}></canvas>
}
