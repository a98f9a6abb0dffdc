type Count = Int where 0 <= it <= 18

fn dealt(skill: Skill, seed: Int, count: Count = 15) -> List<Puzzle> {
  var rng = random.new(seed)
  skill.deal(count, :ancient, edit rng)
}

// How many hands, ridge counts, spacings and tapers a group has.
fn variety(horns: [Horn]) -> List<Int> {
  [
    Set.of(horns.map(horn => horn.hand)).size,
    Set.of(horns.map(horn => horn.ridges)).size,
    Set.of(horns.map(horn => horn.spacing)).size,
    Set.of(horns.map(horn => horn.taper)).size,
  ]
}

test "a group's horns differ in its skill, and share all else" (seed: u32) {
  for (skill, size, expected) in [
    (Skill.twist, 2, [2, 1, 1, 1]),
    (Skill.ridges, 3, [1, 3, 1, 1]),
    (Skill.spacing, 3, [1, 1, 3, 1]),
    (Skill.taper, 3, [1, 1, 3, 3]),
  ] {
    for puzzle in dealt(skill, seed) {
      expect puzzle.horns().size == size and variety(puzzle.horns()) == expected
    }
  }
}

// The same for any order of the same horns.
fn group_of(puzzle: Puzzle) -> List<Horn> {
  puzzle.horns().sorted_by(horn => (Int(horn.hand), horn.ridges, Int(horn.spacing)))
}

test "every skill has enough groups to deal 18 different ones" (skill: Skill, seed: u32) {
  expect Set.of(dealt(skill, seed, count: 18).map(group_of)).size == 18
}

fn is_near_share(times: Int, total: Int, ways: Int) -> Bool {
  F64(times).is_near(F64(total) / F64(ways), 0.03 * F64(total))
}

test "each horn is as likely as another to fit, by its place and by its kind" {
  (skill, groups) =
    each((Skill.twist, 27), (Skill.ridges, 18), (Skill.spacing, 18), (Skill.taper, 36))
  puzzles = List.filled_by(200, seed => dealt(skill, seed)).flat_map(holes => holes)
  expect Set.of(puzzles.map(group_of)).size == groups
  expect Set.of(puzzles.map(puzzle => puzzle.hole)).size == 54

  size = puzzles[0].candidates.size
  for i in 0..size {
    expect is_near_share(puzzles.count(puzzle => puzzle.answer() == i), 3000, size)
    expect is_near_share(puzzles.count(puzzle => group_of(puzzle)[i] == puzzle.hole), 3000, size)
  }
}

test remedy {
  :mirror  => :twist
  :turn    => :twist
  :ridges  => :ridges
  :spacing => :spacing
  :taper   => :taper
}
