// The results, which keep mistakes about the twist apart from mistakes about the shape.
import icons { Icon }
import ../play
import ../rules/game { hole_count }
import ../rules/marking { Answer, Family, Mistake }
import ../words

pub view Results() {
  live answers = play.game.answers

  <h2 id="results" tabindex="-1" autofocus>
    "Humphrey is free! {marking.score(@answers)} of {hole_count} were perfect."
  </h2>
  <div class="families">
    for family in Family.all { <Totals family={family} answers={@answers}/> }
  </div>
  <p class="panel advice">{words.advice(@answers)}</p>
  <ol aria-label="Holes">
    for round, answer in @answers key round { <Hole round={round} answer={answer}/> }
  </ol>
}

view Totals(family: Family, answers: List<Answer>) {
  <section class="panel {family.name}">
    <h3>
      if family == :twist { "Left and right" } else { "Spacing, taper and ridges" }
    </h3>
    <p class="total">
      <strong>{marking.times_right(answers, family)}</strong>" of {answers.size} correct"
    </p>
    <dl>
      for mistake in Mistake.all if mistake.family == family {
        times = marking.times_made(answers, mistake)
        <div class.made={times > 0}><dt>{mistake.label}</dt>" "<dd>{times}</dd></div>
      }
    </dl>
  </section>
}

view Hole(round: Int, answer: Answer) {
  <li>
    <button
      class="plain"
      aria-label="Replay {words.unicorns[round]}'s hole"
      on.click={play.replay(round)}
    >
      <b><Icon name={icons.play}/>{words.unicorns[round]}</b>
      <span class="marks">
        for family in Family.all {
          is_right = answer.is_right_about(family)
          <span class.made={not is_right}>
            " {if is_right { "✓" } else { "✗" }} {family.label}"
          </span>
        }
      </span>
    </button>
  </li>
}
