// Unscrew the Unicorn: match spiral horns to the holes that they left in an oak.
import site
import ./play
import ./views/hole
import ./views/questions
import ./views/results
import ./views/scene

// The horns are drawn a pixel at a time in every frame, which is quicker as Wasm.
const config = site.Config { base: "./", wasm: ["site/src/render/models"] }

view Page() {
  <main class="dark game">
    <header><h1>"Unscrew the Unicorn"</h1></header>
    <div class="scenes"><scene.Meadow/><hole.Cutaway/></div>
    <div class="bench">
      if play.stage == :finished { <results.Results/> } else { <questions.Questions/> }
    </div>
  </main>
}
