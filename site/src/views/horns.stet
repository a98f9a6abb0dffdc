// The group of horns to choose from.
import browser
import ../frames
import ../paint/easel { Easel }
import ../paint/horn_tile
import ../play
import ../render/color { Color }
import ../rules/handling { Move }
import ../rules/horn { Horn }
import ../rules/pose { Pose }
import ../tray
import ../words

pub view Group() {
  live candidates = play.puzzle.candidates

  <div
    class="horns"
    class.two={@candidates.size == 2}
    class.three={@candidates.size == 3}
    class.six={@candidates.size > 4}
    role="group"
    aria-label="Horns"
  >
    for i, candidate in @candidates key i {
      <button
        class="plain horn"
        class.fitting={play.verdict is not none and play.puzzle.answer() == i}
        class.judged={play.verdict is not none}
        aria-label="Horn {words.letters[i]}"
        aria-describedby={if play.verdict is none { none } else { "description-{i}" }}
        aria-pressed={play.picked == i}
        on.click={play.pick(i)}
      >
        <Tile
          horn={candidate.horn}
          pose={tray.pose_of(i, candidate.pose)}
          is_rolling={play.picked == i and play.stage == :choosing}
          pearl={horn_tile.pearls[i]}
        />
        <span class="letter">{words.letters[i]}</span>
        if play.verdict is not none {
          <small id="description-{i}">{words.describe(candidate.horn)}</small>
        }
      </button>
    }
    if play.practice is not none { <Moves/> }
  </div>
}

view Moves() {
  <div class="moves" role="group" aria-label="Turn the picked horn">
    for move in Move.all {
      <button class="small" disabled={not play.can_move_horn} on.click={play.move_horn(move)}>
        {move.label}
      </button>
    }
  </div>
}

// A horn that's rolling turns slowly about its axis, always the same way, to show all its sides.
pub view Tile(horn: Horn, pose: Pose, pearl: Color, is_rolling: Bool = false) {
  var canvas: Easel? = none
  var spin = 0.0

  task roll {
    run while is_rolling

    if frames.prefers_stillness() { return }
    var clock = await frames.Ticker()
    loop {
      seconds = await clock.tick()
      @spin += 1.4 * seconds
    }
  }

  task paint {
    restart on @canvas, horn, pose, @spin

    if @canvas is some(canvas) { horn_tile.draw(canvas, horn, pose, @spin, pearl) }
  }

  <canvas
    width={horn_tile.size}
    height={horn_tile.size}
    on.mount={await easel.watch(element, empty => @canvas = empty)}
  ></canvas>
}
