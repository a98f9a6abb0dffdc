// Unscrew the Unicorn: match spiral horns to the holes that they left in an oak.
import site
import widgets/dialog
import widgets/toasts
import widgets/tooltips
import ./keys
import ./play
import ./speaker { Speaker, WebAudio }
import ./views/hole
import ./views/questions
import ./views/results
import ./views/scene
import ./views/toolbar

// The horns are drawn a pixel at a time in every frame, which is quicker as Wasm.
const config = site.Config { base: "./", wasm: ["site/src/render/models"] }

with Speaker = WebAudio {}

view Page() {
  <main
    class="dark game"
    class.ancient={play.game.level == :ancient}
    class.escaping={play.is_escaping}
    on.keydown={keys.press(event)}
  >
    <toolbar.Toolbar/>
    <div class="scenes"><scene.Meadow/><hole.Cutaway/></div>
    <div class="bench">
      if play.stage == :finished { <results.Results/> } else { <questions.Questions/> }
    </div>
    <dialog.ConfirmDialog/>
    <toasts.ToastList/>
    <tooltips.Tooltips/>
  </main>
}
