// The keyboard's shortcuts.
import widgets/shortcuts { Command }
import ./play
import ./rules/handling { Move }
import ./rules/horn { Turn }
import ./tray
import ./trying
import ./words

pub type Action = pick(Int) | turn(Turn) | flip | skip | move(Move)

pub live commands: List<Command<Action>> = List.filled_by(play.puzzle.candidates.size, i => {
  Command {
    id: Action.pick(i),
    label: "Horn {words.letters[i]}",
    keys: words.letters[i].lower_ascii(),
  }
})
  + [
    Command { id: Action.turn(:anticlockwise), label: "Anticlockwise", keys: "left" },
    Command { id: Action.turn(:clockwise), label: "Clockwise", keys: "right" },
    Command { id: Action.flip, label: "End for end", keys: "t" },
    Command { id: Action.skip, label: "Skip the trial", keys: "s" },
  ]
  + if play.practice is none { [] } else { moves() }

fn moves() -> List<Command<Action>> {
  Move.all.map(move => Command { id: Action.move(move), label: move.label, keys: move.key })
}

var listener = shortcuts.Listener()

pub fn press(event: KeyEvent) {
  chosen = @listener.press(event, @commands) else return
  match chosen {
    :pick(position) => play.pick(position)
    :turn(turn) => play.answer(turn)
    :flip => tray.flip()
    :skip => trying.skip()
    :move(move) => play.move_horn(move)
  }
}
