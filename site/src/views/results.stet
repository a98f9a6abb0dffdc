// An oak's results and a practice's summary, which keep mistakes about the twist apart from
// mistakes about the shape.
import browser
import icons { Icon }
import widgets/toasts
import ../play
import ../rules/game { Game, hole_count }
import ../rules/marking { Answer, Family, Mistake }
import ../rules/practice { Practice }
import ../rules/puzzle { Level }
import ../rules/skill { remedy }
import ../switching
import ../words
import ./toolbar

pub view Results(game: Game) {
  live answers = game.card.answers
  live harder = Level.all.get(Int(game.level) + 1)

  <Heading>"Humphrey is free! {marking.score(@answers)} of {hole_count} were perfect."</Heading>
  <div class="families">
    for family in Family.all { <Totals family={family} answers={@answers}/> }
  </div>
  <div class="panel tip">
    <p class="advice">{words.advice(@answers)}</p>
    if marking.commonest_mistake(@answers) is some(mistake) {
      <button class="small" on.click={switching.start_practice(remedy(mistake))}>
        "Practise this"
      </button>
    }
  </div>
  <ol aria-label="Holes">
    for round, answer in @answers key round {
      <Hole round={round} answer={answer} on.replay={play.replay(game, round)}/>
    }
  </ol>
  <footer>
    <button class="ghost" on.click={copy_link(game)}>
      <Icon name={icons.link}/>"Share this oak"
    </button>
    <button class.primary={@harder is none} on.click={switching.start_oak(game.level)}>
      "Play again"
    </button>
    if @harder is some(level) {
      <button class="primary" on.click={switching.start_oak(level)}>"Next: {level.label}"</button>
    }
  </footer>
}

pub view Summary(practice: Practice) {
  <Heading>
    if practice.mastered_in() is some(holes) {
      "Mastered in {holes} holes"
    } else {
      "Not mastered yet"
    }
  </Heading>
  if practice.mastered_in() is none {
    <p class="highest">"The highest that you played was step {practice.highest_step()}."</p>
  }
  <div class="families brief">
    for family in Family.all {
      <Totals family={family} answers={practice.card.answers}/>
    }
  </div>
  <footer>
    <button class="primary" on.click={switching.start_practice(practice.skill)}>
      "Practise again"
    </button>
  </footer>
}

view Heading(children: view()) {
  <h2 tabindex="-1" on.mount={toolbar.offer_focus(element)}>children()</h2>
}

action copy_link(game: Game) {
  skip if running

  here = "{window.location.origin}{window.location.pathname}"
  link = "{here}?oak={game.number}&level={game.level.name}"
  if await Clipboard.write(link) {
    toasts.show("Link copied. It opens these same six holes.", kind: :success)
  } else {
    toasts.show("This browser wouldn't copy the link, which is {link}", kind: :error, duration: 0s)
  }
}

view Totals(family: Family, answers: List<Answer>) {
  <section class="panel {family.name}">
    <h3>
      if family == :twist { "Left and right" } else { "Spacing, taper and ridges" }
    </h3>
    <p class="total">
      <strong>{marking.times_right(answers, family)}</strong>" of {answers.size} correct"
    </p>
    <dl>
      for mistake in Mistake.all if mistake.family == family {
        times = marking.times_made(answers, mistake)
        <div class.made={times > 0}><dt>{mistake.label}</dt>" "<dd>{times}</dd></div>
      }
    </dl>
  </section>
}

view Hole(round: Int, answer: Answer, on.replay) {
  <li>
    <button
      class="plain"
      aria-label="Replay {words.unicorns[round]}'s hole"
      aria-describedby="marks-{round}"
      on.click={on.replay()}
    >
      <b><Icon name={icons.play}/>{words.unicorns[round]}</b>
      <span id="marks-{round}" class="marks">
        for family in Family.all {
          is_right = answer.is_right_about(family)
          <span class.made={not is_right}>
            " {if is_right { "✓" } else { "✗" }} {family.label}"
          </span>
        }
      </span>
    </button>
  </li>
}
