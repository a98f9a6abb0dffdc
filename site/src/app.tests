// The whole page, under presses that nobody planned.
import test_tabs
import ./helpers/oaks { open_oak }
import ./helpers/page { open_still }

with test_tabs

test "random clicks and keys break nothing in a practice" {
  set_time_limit(240s)
  open_still("/?practice=ridges").run_random_steps(60)
}

test "random clicks and keys break nothing" {
  set_time_limit(240s)
  open_oak(level: "ancient").run_random_steps(60)
}
