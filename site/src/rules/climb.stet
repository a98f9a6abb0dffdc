// How a practice's passes and misses take it up and down its three steps.
import ./puzzle { Level }

pub type Step = Int where 1 <= it <= 3

// `run` is the passes running at this step.
pub type Climb { pub readonly step: Step = 1, pub readonly run: Int = 0 }
  claim 0 <= @run <= if @step == 3 { 3 } else { 1 }

// The passes running that this step asks for.
pub fn Climb.goal(self) -> Int {
  if @step == 3 { 3 } else { 2 }
}

pub fn Climb.is_mastered(self) -> Bool {
  claim result == (@step == 3 and @run == 3)

  @run == @goal()
}

// How many passes running it takes to get here from the start.
pub fn Climb.height(self) -> Int { 2 * (@step - 1) + @run }

// The level whose lean and dots this step has.
pub fn Climb.level(self) -> Level {
  claim result == [Level.sapling, Level.old, Level.ancient][@step - 1]

  Level.all[@step - 1]
}

fn Climb.after(self, is_pass: Bool) -> Climb {
  if @is_mastered() { return self }
  if not is_pass { return Climb { step: max(1, @step - 1) } }
  if @step < 3 and @run + 1 == @goal() { return Climb { step: @step + 1 } }
  Climb { ..self, run: @run + 1 }
}

// The step and the run, case by case. It's kept apart from `Climb.after`, so that a slip can't
// change both.
pub spec fn standing(passes: [Bool]) -> (Int, Int) {
  is_pass = passes.last() else return (1, 0)
  match (standing(passes[..passes.size - 1]), is_pass) {
    ((3, 3), _) => (3, 3)
    ((3, _), false) => (2, 0)
    (_, false) => (1, 0)
    ((3, run), true) => (3, run + 1)
    ((step, 0), true) => (step, 1)
    ((step, _), true) => (step + 1, 0)
  }
}

pub fn Climb.of(passes: [Bool]) -> Climb {
  claim (result.step, result.run) == standing(passes)

  // Nobody is higher than their passes could take them, so mastery takes at least seven.
  claim result.height() <= passes.count(is_pass => is_pass)

  var climb = Climb {}
  for done, is_pass in passes {
    invariant (climb.step, climb.run) == standing(passes[..done])

    climb = climb.after(is_pass)
  }

  climb
}

// A pass never costs anything, a miss never earns anything, and no answer skips a step.
pub proof fn moves_fairly(climb: Climb) {
  require not climb.is_mastered()

  claim climb.after(true).height() == climb.height() + 1
  claim climb.after(false).height() <= climb.height() and not climb.after(false).is_mastered()
  claim every is_pass: Bool { (climb.after(is_pass).step - climb.step).abs() <= 1 }
}
