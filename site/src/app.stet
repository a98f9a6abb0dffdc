// Unscrew the Unicorn: match spiral horns to the holes that they left in an oak.
import site
import widgets/dialog
import widgets/toasts
import widgets/tooltips
import ./dice { Dice, FairDice }
import ./keys
import ./play
import ./rules/puzzle { Level }
import ./speaker { Speaker, WebAudio }
import ./views/hole
import ./views/questions
import ./views/results
import ./views/scene
import ./views/toolbar

// The horns are drawn a pixel at a time in every frame, which is quicker as Wasm.
const config = site.Config { base: "./", wasm: ["site/src/render/models"] }

with Dice = FairDice {}, Speaker = WebAudio {}

view Page() {
  <main
    class="dark game"
    class.ancient={play.game?.level == Level.ancient}
    class.ending={play.stage is :freeing | :finished}
    on.keydown={keys.press(event)}
  >
    <toolbar.Toolbar/>
    <div class="scenes">
      match play.session {
        :playing(game) => <scene.Meadow game={game}/>
        :practising(practice, _) => <scene.Elm practice={practice}/>
      }
      <hole.Cutaway/>
    </div>
    <div class="bench">
      match play.session {
        _ if play.stage != :finished => <questions.Questions/>
        :playing(game) => <results.Results game={game}/>
        :practising(practice, _) => <results.Summary practice={practice}/>
      }
    </div>
    <dialog.ConfirmDialog/>
    <toasts.ToastList/>
    <tooltips.Tooltips/>
  </main>
}
