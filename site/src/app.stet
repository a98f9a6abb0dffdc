// Unscrew the Unicorn: match spiral horns to the holes that they left in an oak.
import ./views/hole
import ./views/questions

view Page() {
  <main class="dark game">
    <header><h1>"Unscrew the Unicorn"</h1></header>
    <div class="scenes"><hole.Cutaway/></div>
    <div class="bench"><questions.Questions/></div>
  </main>
}
