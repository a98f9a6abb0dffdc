// The four things that can be practised, and the groups of horns that try each of them alone.
import random { Rng }
import ./horn { Hand, Horn, Spacing, Taper }
import ./marking { Family, Mistake }
import ./puzzle { Level, Puzzle, any_horn }

// An answer is a pass if it's right about the skill's `family`.
pub table Skill | label: Str          | family: Family {
  twist         | "Left and right"    | :twist
  ridges        | "Ridge count"       | :shape
  spacing       | "Spacing"           | :shape
  taper         | "Spacing and taper" | :shape
}

pub table remedy(mistake: Mistake) -> Skill {
  :mirror or :turn => :twist
  :ridges          => :ridges
  :spacing         => :spacing
  :taper           => :taper
}

// Whoever goes on making a mistake can't pass the practice that it led to.
claim every mistake: Mistake { remedy(mistake).family == mistake.family }

spec fn differ_in_just(skill: Skill, one: Horn, other: Horn) -> Bool {
  (one.hand != other.hand) == (skill == :twist)
    and (one.ridges != other.ridges) == (skill == :ridges)
    and (one.spacing != other.spacing) == (skill is :spacing | :taper)
    and (one.taper != other.taper) == (skill == :taper)
}

// There are two horns or three, and any two of them differ in just the skill.
pub spec fn isolates(skill: Skill, horns: [Horn]) -> Bool {
  horns.size == (if skill == :twist { 2 } else { 3 }) and every i, one in horns {
    every j, other in horns { i == j or differ_in_just(skill, one, other) }
  }
}

// No group comes twice, even with its horns in other places.
pub spec fn are_all_different(puzzles: [Puzzle]) -> Bool {
  every later in 0..puzzles.size {
    every earlier in 0..later {
      any horn in puzzles[later].horns() { not puzzles[earlier].horns().has(horn) }
    }
  }
}

// A group that has come already is drawn again. The skills with the fewest groups have 18.
pub fn Skill.deal(self, count: Size, level: Level, edit rng: Rng) -> List<Puzzle> {
  require count <= 18

  claim result.size == count and are_all_different(result)
  claim every puzzle in result { isolates(self, puzzle.horns()) }

  var puzzles = List<Puzzle>()
  while puzzles.size < count {
    drawn = Puzzle.among(@lineup(edit rng), level, edit rng)
    if puzzles.all(earlier => drawn.horns().any(horn => not earlier.horns().has(horn))) {
      puzzles.push(drawn)
    }
  }

  puzzles
}

fn Skill.lineup(self, edit rng: Rng) -> List<Horn> {
  claim isolates(self, result)

  base = Horn { ..any_horn(edit rng), hand: Hand.all[rng.below(2)] }
  match self {
    :twist => [base, base.mirrored()]
    :ridges => List.filled_by(3, i => Horn { ..base, ridges: 2 + i })
    :spacing => Spacing.all.map(spacing => Horn { ..base, spacing })
    :taper => {
      tapers = rng.sample(Taper.all, 3)
      List.filled_by(3, i => Horn { ..base, spacing: Spacing.all[i], taper: tapers[i] })
    }
  }
}
