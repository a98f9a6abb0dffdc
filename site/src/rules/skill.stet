// The four things that can be practised, and the groups of horns that try each of them alone.
import random { Rng }
import ./horn { Hand, Horn, Spacing, Taper }
import ./marking { Family, Mistake }
import ./puzzle { Level, Puzzle }

// An answer is a pass if it's right about the skill's `family`.
pub table Skill | label: Str          | family: Family | group_count: Int {
  twist         | "Left and right"    | :twist         | 27
  ridges        | "Ridge count"       | :shape         | 18
  spacing       | "Spacing"           | :shape         | 18
  taper         | "Spacing and taper" | :shape         | 36
}

pub table remedy(mistake: Mistake) -> Skill {
  :mirror or :turn => :twist
  :ridges          => :ridges
  :spacing         => :spacing
  :taper           => :taper
}

// Whoever goes on making a mistake can't pass the practice that it led to.
claim every mistake: Mistake { remedy(mistake).family == mistake.family }

spec fn differ_in_just(skill: Skill, one: Horn, other: Horn) -> Bool {
  (one.hand != other.hand) == (skill == :twist)
    and (one.ridges != other.ridges) == (skill == :ridges)
    and (one.spacing != other.spacing) == (skill is :spacing | :taper)
    and (one.taper != other.taper) == (skill == :taper)
}

// There are two horns or three, and any two of them differ in just the skill.
pub spec fn isolates(skill: Skill, horns: [Horn]) -> Bool {
  horns.size == (if skill == :twist { 2 } else { 3 }) and every i, one in horns {
    every j, other in horns { i == j or differ_in_just(skill, one, other) }
  }
}

// No group comes twice, even with its horns in other places.
pub spec fn are_all_different(puzzles: [Puzzle]) -> Bool {
  every later in 0..puzzles.size {
    every earlier in 0..later {
      has_another_horn(puzzles[later].horns(), puzzles[earlier].horns())
    }
  }
}

spec fn has_another_horn(horns: [Horn], others: [Horn]) -> Bool {
  any horn in horns { not others.has(horn) }
}

pub fn Skill.deal(self, count: Size, level: Level, edit rng: Rng) -> List<Puzzle> {
  proved require count <= 18

  claim result.size == count and are_all_different(result)
  claim every puzzle in result { isolates(self, puzzle.horns()) }

  numbers = rng.sample(List.filled_by(@group_count, number => number), count)
  var puzzles = List<Puzzle>()
  for number in numbers {
    invariant every i, puzzle in puzzles { is_permutation(puzzle.horns(), @group(numbers[i])) }

    puzzles.push(Puzzle.among(@group(number), level, edit rng))
  }

  prove every later in 0..puzzles.size {
    every earlier in 0..later {
      has_another_horn(puzzles[later].horns(), puzzles[earlier].horns())
    }
  } by {
    groups_differ(self, numbers[later], numbers[earlier])
    order_is_no_difference(
      @group(numbers[later]),
      @group(numbers[earlier]),
      puzzles[later].horns(),
      puzzles[earlier].horns(),
    )
  }

  puzzles
}

proof fn order_is_no_difference(
  one: [Horn],
  other: [Horn],
  shuffled: [Horn],
  other_shuffled: [Horn],
) {
  require has_another_horn(one, other)
  require is_permutation(shuffled, one) and is_permutation(other_shuffled, other)

  claim has_another_horn(shuffled, other_shuffled)
}

proof fn groups_differ(skill: Skill, one: Int, other: Int) {
  require 0 <= one < skill.group_count and 0 <= other < skill.group_count and one != other

  claim has_another_horn(skill.group(one), skill.group(other))
}

// The number's digits, in base three, choose what the horns share. Where the tapers differ, they
// also choose which goes with which spacing.
fn Skill.group(self, number: Int) -> List<Horn> {
  proved require 0 <= number < @group_count

  claim isolates(self, result)

  (a, b, c) = (number % 3, number / 3 % 3, number / 9)
  match self {
    :twist => [horn_at(0, a, b, c), horn_at(1, a, b, c)]
    :ridges => List.filled_by(3, i => horn_at(c, i, a, b))
    :spacing => List.filled_by(3, i => horn_at(c, a, i, b))
    :taper =>
      List.filled_by(3, i => horn_at(c % 2, a, i, (if c < 2 { b + i } else { b + 3 - i }) % 3))
  }
}

fn horn_at(hand: Int, ridges: Int, spacing: Int, taper: Int) -> Horn {
  Horn {
    hand: Hand.all[hand],
    ridges: 2 + ridges,
    spacing: Spacing.all[spacing],
    taper: Taper.all[taper],
  }
}
