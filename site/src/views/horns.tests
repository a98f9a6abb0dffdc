import test_tabs { BrowserTab, css, wait }
import ../dice { Dice }
import ../helpers/looking { expect_group, hole_on_screen, horns_on_screen, look_at, tile }
import ../helpers/oaks { open_oak }
import ../helpers/page { answer, open_still, written }
import ../helpers/practices { CountingDice, dealt, give }
import ../rules/game { Game }
import ../rules/puzzle { Level }
import ../rules/skill { Skill }

with test_tabs

// Horn B of the first hole lies nearly level, so one end of its tile has its base and the other has
// its tip. This says how much of it is in a column, which is given as a share of the tile's width.
fn thickness(tab: BrowserTab, across: F64) -> Int {
  tile = css("[aria-label='Horn B'] canvas")
  size = tab.bounding_box(tile).width
  List
    .filled_by(20, i => tab.color_at(tile, size * across, size * (0.25 + F64(i) / 40.0)))
    .count(color => color.a > 0)
}

fn points_right(tab: BrowserTab) -> Bool { thickness(tab, 0.2) > thickness(tab, 0.8) }

test "turning the horns end for end doesn't change which one fits" {
  tab = open_oak()
  expect points_right(tab)
  tab.click("End for end")
  wait(2s)
  expect not points_right(tab)
  answer(tab, "B↺")
  expect tab.is_visible("A perfect fit, and out it comes!")

  tab.click("Next hole")
  expect tab.attribute(css(".flip"), "aria-pressed") == "false"
}

test "a second press in the middle of the turn brings them back" {
  tab = open_oak()
  tab.click("End for end")
  wait(700ms)
  tab.click("End for end")
  wait(2s)
  expect points_right(tab)
}

// Only the poses come from the game, to say where to look. The answers come from the pixels.
test "someone who goes by the pictures alone gets every hole right" {
  set_time_limit(240s)
  tab = open_oak(level: "ancient")
  for round, puzzle in Game(:ancient, 3).card.puzzles {
    if round > 0 { tab.click("Next hole") }
    hole = hole_on_screen(tab) else panic("the cutaway shows no hole")
    horns = horns_on_screen(tab, puzzle.candidates.map(candidate => candidate.pose))
    expect horns.count(horn => horn == hole) == 1

    position = horns.find(some(hole)) else panic("no horn looks like the hole")
    answer(tab, written(position, if hole.hand == :right { :anticlockwise } else { :clockwise }))
    expect tab.is_visible("A perfect fit, and out it comes!")

    // Each horn is then described as what it looked like.
    expect tab.texts(css(".horn small")) == horns.filter_map(seen => {
      horn = try seen
      "{horn.hand.name}-handed, {horn.ridges} {horn.spacing.name} ridges, {horn.taper.name}"
    })
  }
}

test "each horn on the screen is the one that was dealt, end for end and halfway round" {
  set_time_limit(240s)
  level = each(Level.sapling, Level.old, Level.ancient)
  tab = open_oak(level: level.name)
  tab.set_frame_rate(20)
  group = Game(level, 3).puzzle().candidates
  horns = group.map(candidate => some(candidate.horn))

  tab.click("End for end")
  wait(450ms)
  halfway = group.map(candidate => Pose { heading: candidate.pose.heading + 90.0, tilt: 0.0 })
  expect horns_on_screen(tab, halfway) == horns

  wait(1s)
  reversed = group.map(candidate => {
    Pose { heading: candidate.pose.heading + 180.0, tilt: -candidate.pose.tilt }
  })

  expect horns_on_screen(tab, reversed) == horns
}

test "the horn that's picked rolls, and is still the same horn" {
  tab = open_oak(level: "old")
  picked = Game(:old, 3).puzzle().candidates[1]
  place = tile("[aria-label='Horn B'] canvas", picked.pose)
  still = look_at(tab, place)
  tab.click("Horn B")
  wait(2s)
  rolled = look_at(tab, place)
  expect still?.horn == picked.horn and rolled?.horn == picked.horn
  expect rolled?.spin != still?.spin
}

test "a practice shows its own hole and horns, which lean as at their step until the next hole"
    with Dice = CountingDice {} {
  set_time_limit(240s)
  skill = Skill.all[each(0..4)]
  tab = open_still("/?practice={skill.name}")
  for round, puzzle in dealt(skill)[..5] {
    if round > 0 { tab.click("Next hole") }
    if round == 4 { expect hole_on_screen(tab) == puzzle.hole }
    give(tab, puzzle, '+')

    // The second and fourth verdicts go up a step.
    if round is 0 | 2 { continue }
    expect_group(tab, puzzle, [0.0, 0.7, 1.0][round / 2])
  }
}
