// Unscrew the Unicorn: match spiral horns to the holes that they left in an oak.
import site
import widgets/dialog
import widgets/toasts
import widgets/tooltips
import ./dice { Dice, FairDice }
import ./keys
import ./play
import ./speaker { Speaker, WebAudio }
import ./views/hole
import ./views/questions
import ./views/results
import ./views/scene
import ./views/toolbar

// The horns are drawn a pixel at a time in every frame, which is quicker as Wasm.
const config = site.Config { base: "./", wasm: ["site/src/render/models"] }

with Dice = FairDice {}, Speaker = WebAudio {}

view Page() {
  <main
    class="dark game"
    class.ancient={play.practice is none and play.game.level == :ancient}
    class.ending={play.stage is :freeing | :finished}
    on.keydown={keys.press(event)}
  >
    <toolbar.Toolbar/>
    <div class="scenes">
      if play.practice is some(practice) {
        <scene.Elm practice={practice}/>
      } else {
        <scene.Meadow/>
      }
      <hole.Cutaway/>
    </div>
    <div class="bench">
      if play.stage != :finished {
        <questions.Questions/>
      } else if play.practice is some(practice) {
        <results.Summary practice={practice}/>
      } else {
        <results.Results/>
      }
    </div>
    <dialog.ConfirmDialog/>
    <toasts.ToastList/>
    <tooltips.Tooltips/>
  </main>
}
