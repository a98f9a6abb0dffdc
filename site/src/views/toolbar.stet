// The bar along the top, which has the title and the choice of oak or practice.
import browser
import icons { Icon }
import widgets/dialog
import widgets/menus
import ../leaving
import ../play
import ../rules/game { hole_count }
import ../rules/puzzle { Level }
import ../rules/skill { Skill }
import ../saved
import ../sound
import ../switching
import ./guide

pub view Toolbar() {
  var is_guide_open = false

  <header>
    <h1>"Unscrew the Unicorn"</h1>
    <div class="segmented" role="group" aria-label="Level">
      for level in Level.all {
        best = saved.best(level)
        <button
          aria-pressed={play.game?.level == level}
          data-tip={best.map(score => "Your best is {score} of {hole_count}")}
          on.click={change_level(level)}
        >
          {level.label}
          if best is some(score) { <small>" ★{score}"</small> }
        </button>
      }
    </div>
    <PracticeMenu/>
    <button aria-label="How to play" on.click={@is_guide_open = true}>
      <Icon name={icons.book_open}/>
      <span class="wide-only">"How to play"</span>
    </button>
    <sound.Switch/>
  </header>
  if @is_guide_open { <guide.Guide on.close={@is_guide_open = false}/> }
}

// Gives the focus to something that has just appeared, unless the keyboard is in use in the open
// Practice menu. It doesn't get the focus later, when the menu closes.
pub fn offer_focus(element: HTMLElement, prevent_scroll: Bool = false) {
  is_menu_open = not Window.find(".practice [aria-expanded=true]", "").is_empty()
  if not is_menu_open { element.focus(prevent_scroll: prevent_scroll) }
}

view PracticeMenu() {
  <div class="practice">
    <menus.Menu popup_label="Skills">
      view label() { "Practice" }
      for skill in Skill.all {
        <menus.MenuItem on.click={switching.start_practice(skill)}>
          {skill.label}
          if saved.fewest_holes(skill) is some(holes) {
            <small class="fewest">" Best: {holes} holes"</small>
          }
        </menus.MenuItem>
      }
    </menus.Menu>
  </div>
}

action change_level(level: Level) {
  skip if running

  if leaving.oak_under_way is not none {
    is_sure = await dialog.confirm(
      "Leave this oak?",
      detail: if play.practice is none {
        "Your answers so far will be lost."
      } else {
        "The answers in the oak that's waiting will be lost."
      },
      accept: "Start a new oak",
      decline: "Keep playing",
    )
    if not is_sure { return }
  }

  switching.start_oak(level)
}
