// One hole, and the group of horns to choose from.
import random { Rng }
import ./horn { Horn, Ridges, Spacing, Taper }
import ./pose { Pose, Tilt }

// `lean` is the most that a horn tilts toward the viewer, or away.
pub table Level | label: Str    | lean: Tilt | traces_groove: Bool {
  sapling       | "Sapling"     | 0.0        | true
  old           | "Old oak"     | 28.0       | false
  ancient       | "Ancient oak" | 40.0       | false
}

pub data Candidate { horn: Horn, pose: Pose }

pub type Puzzle { pub readonly hole: Horn, pub readonly candidates: List<Candidate> }
  // Exactly one horn matches the hole in twist, ridges and spacing.
  claim @candidates.count(candidate => candidate.horn.matches(@hole)) == 1
  // Nobody who picks that one is then told that its taper is wrong.
  claim every candidate in @candidates {
    if candidate.horn.matches(@hole) { candidate.horn == @hole }
  }
  // A wrong taper always comes with a wrong spacing.
  claim every candidate in @candidates {
    if candidate.horn.taper != @hole.taper { candidate.horn.spacing != @hole.spacing }
  }

pub fn Puzzle.horns(self) -> List<Horn> { @candidates.map(candidate => candidate.horn) }

// Every horn's mirror image is there too, so the twist always has to be judged.
pub spec fn has_mirror_images(puzzle: Puzzle) -> Bool {
  every candidate in puzzle.candidates {
    puzzle.candidates.map(other => other.horn).has(candidate.horn.mirrored())
  }
}

// One of an oak's holes.
pub fn Puzzle.new(level: Level, edit rng: Rng) -> Puzzle {
  claim result.candidates.size == if level == :ancient { 6 } else { 4 }
  claim has_mirror_images(result)

  horns = lineup(level, edit rng)
  Puzzle.among(horns, level, edit rng)
}

// The hole is chosen last, from among the horns, so that the group gives no clue to the answer.
pub fn Puzzle.among(take horns: List<Horn>, level: Level, edit rng: Rng) -> Puzzle {
  proved require not horns.is_empty()
  proved require every hole in horns { horns.count(horn => horn.matches(hole)) == 1 }
  proved require every hole in horns {
    every horn in horns {
      if horn.spacing == hole.spacing { horn.taper == hole.taper }
    }
  }

  claim is_permutation(result.horns(), old horns)

  hole = horns[rng.below(horns.size)]
  rng.shuffle(edit horns)
  candidates = scatter(horns, level, edit rng)

  // Neither shuffling the horns nor giving them poses changes how many match.
  prove candidates.map(candidate => candidate.horn).count(horn => horn.matches(hole)) == 1
  Puzzle { hole, candidates }
}

// The position of the horn that made the hole.
pub fn Puzzle.answer(self) -> Int {
  claim 0 <= result < @candidates.size and @candidates[result].horn == @hole

  @candidates.find_where(candidate => candidate.horn.matches(@hole)) else panic("no horn matches")
}

// The same horns in the same places, with an ancient oak's lean brought down to this level's.
pub fn Puzzle.with_lean_of(self, level: Level) -> Puzzle {
  claim result.hole == @hole and result.horns() == @horns()

  share = level.lean / Level.ancient.lean
  candidates = @candidates.map(candidate => {
    Candidate { ..candidate, pose: Pose { ..candidate.pose, tilt: share * candidate.pose.tilt } }
  })

  Puzzle { ..self, candidates }
}

// Each shape comes with its mirror image, so that the twist always has to be judged.
fn lineup(level: Level, edit rng: Rng) -> List<Horn> {
  claim result.size == if level == :ancient { 6 } else { 4 }
  claim every hole in result { result.count(horn => horn.matches(hole)) == 1 }
  claim every hole in result {
    every horn in result {
      if horn.spacing == hole.spacing { horn.taper == hole.taper }
    }
  }

  claim every horn in result { result.has(horn.mirrored()) }

  first = any_horn(edit rng)
  recounted = with_other_ridges(first, edit rng)
  respaced = with_other_spacing(first, edit rng)
  second = match level {
    :sapling => Horn { ..respaced, ridges: recounted.ridges }
    :old if rng.chance(0.6) => respaced
    else => recounted
  }

  if level == :ancient {
    [first, first.mirrored(), second, second.mirrored(), respaced, respaced.mirrored()]
  } else {
    [first, first.mirrored(), second, second.mirrored()]
  }
}

fn any_horn(edit rng: Rng) -> Horn {
  Horn {
    hand: :right,
    ridges: 2 + rng.below(3),
    spacing: Spacing.all[rng.below(3)],
    taper: Taper.all[rng.below(3)],
  }
}

fn with_other_ridges(horn: Horn, edit rng: Rng) -> Horn {
  claim result.ridges != horn.ridges

  Horn { ..horn, ridges: 2 + other_of_three(horn.ridges - 2, edit rng) }
}

// A horn that differed only in taper would be a second match, so the taper changes with the
// spacing.
fn with_other_spacing(horn: Horn, edit rng: Rng) -> Horn {
  claim result.spacing != horn.spacing

  spacing = Spacing.all[other_of_three(Int(horn.spacing), edit rng)]
  Horn { ..horn, spacing, taper: Taper.all[rng.below(3)] }
}

fn other_of_three(taken: Int, edit rng: Rng) -> Int { (taken + 1 + rng.below(2)) % 3 }

// Spreads the horns round the compass, in no order.
fn scatter(horns: [Horn], level: Level, edit rng: Rng) -> List<Candidate> {
  claim result.map(candidate => candidate.horn) == horns

  var sectors = List.filled_by(horns.size, i => F64(i))
  rng.shuffle(edit sectors)
  start = 360.0 * rng.float()
  var candidates = List<Candidate>()
  for i, horn in horns {
    heading = start + (sectors[i] + 0.4 * rng.float()) * 360.0 / F64(horns.size)
    lean = level.lean * (0.4 + 0.6 * rng.float())
    tilt = if rng.chance(0.5) { lean } else { -lean }
    candidates.push(Candidate { horn, pose: Pose { heading: heading % 360.0, tilt } })
  }

  candidates
}
