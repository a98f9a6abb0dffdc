// The two questions about a hole, and the verdict on their answers.
import browser
import icons { Icon }
import ../play
import ../rules/horn { Turn, way_out }
import ../rules/marking { Answer, Family }
import ../rules/practice { is_pass }
import ../tray
import ../words
import ./horns
import ./toolbar

pub view Questions() {
  <header>
    <h2 aria-live="polite">
      if play.verdict is some(answer) {
        {words.headline(answer, play.puzzle.answer())}
      } else if play.game is some(game) {
        {words.question(game.card.round)}
      } else {
        "Which horn made this hole?"
      }
    </h2>
    if play.verdict is none {
      <button class="flip small" aria-pressed={tray.is_flipped} on.click={tray.flip()}>
        <Icon name={icons.arrow_left_right}/>
        "End for end"
      </button>
    }
  </header>
  <horns.Group/>
  if play.verdict is some(answer) { <Verdict answer={answer}/> } else { <Turns/> }
}

view Turns() {
  <section class="panel">
    <h3>
      if play.picked is none {
        "Pick a horn, then say which way this hole unscrews."
      } else {
        "Which way must a horn turn to come out of this hole?"
      }
    </h3>
    <div class="turns">
      for turn in Turn.all {
        <button
          disabled={play.picked is none or play.stage != :choosing}
          on.click={play.answer(turn)}
          on.pointerenter={play.consider(turn)}
          on.pointerleave={play.consider(none)}
          on.focus={play.consider(turn)}
          on.blur={play.consider(none)}
        >
          <Icon name={if turn == :clockwise { icons.rotate_cw } else { icons.rotate_ccw }}/>
          {turn.label}
        </button>
      }
    </div>
    <p class="muted">"As seen from behind the horn's base, facing the tree."</p>
  </section>
}

view Verdict(answer: Answer) {
  <section class="panel">
    for family in Family.all {
      is_right = answer.is_right_about(family)
      <p class="finding" class.right={is_right}>
        <strong>
          <Icon name={if is_right { icons.check } else { icons.x }}/>{family.label}
        </strong>
        <span>{words.explain(answer, family)}</span>
      </p>
    }
    <footer>
      <p class="muted">
        if play.practice?.skill is some(skill) {
          <b class="mark">
            if is_pass(skill, answer) { "That's a pass." } else { "That's a miss." }
          </b>
          " "
        }
        "Pick any horn to try it in the hole."
      </p>
      // Scrolling to this would take a small window away from the horn just as it binds.
      <button
        class="primary"
        disabled={play.stage != :judged}
        on.mount={toolbar.offer_focus(element, prevent_scroll: true)}
        on.click={play.go_on()}
      >
        if not play.session.is_complete() {
          "Next hole"
        } else if play.practice is not none {
          "See the summary"
        } else {
          "Unscrew Humphrey {way_out(answer.hole.hand).name}"
        }
      </button>
    </footer>
  </section>
}
