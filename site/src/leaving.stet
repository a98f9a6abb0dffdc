// The answers that leaving could lose, and asking before a reload does.
import router
import ./play
import ./rules/game { Game }
import ./rules/practice { Practice }
import ./saved

// The oak that's being played or would be returned to, if it has answers and no results yet.
pub live oak_under_way: Game? = match play.session.oak() {
  none => saved.kept_game
  some(oak) if oak.card.answers.is_empty() or play.has_results => none
  some(oak) => oak
}

// The practice, if it has answers and no summary yet.
live practice_under_way: Practice? = match play.practice {
  some(played) if played.card.answers.is_empty() or play.stage == :finished => none
  else => play.practice
}

live oak_guard = guard("oak", @oak_under_way, saved.kept_game)
live practice_guard = guard("practice", @practice_under_way, saved.kept_practice)

// Has the browser ask first, for as long as what's under way isn't what's kept.
helper guard<T: Equal>(name: Str, under_way: T?, kept: T?) {
  task ask {
    run while under_way is not none and under_way != kept

    await router.ask_before_leaving("Leave this {name}? Your answers so far will be lost.")
  }
}
