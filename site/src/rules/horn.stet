// What a horn is, and when it matches a hole. A hole is described by the horn that made it.

pub table Hand | label: Str     | sign: F64 {
  left         | "left-handed"  | -1.0
  right        | "right-handed" | 1.0
}

// How many ridges wind round a horn side by side, like the strands of a rope.
pub type Ridges = Int where 2 <= it <= 4

// `gap` is the distance from one ridge to the next, along a horn that is 120 long.
pub table Spacing | gap: F64 {
  close           | 8.0
  medium          | 11.0
  wide            | 15.0
}

// Every horn has the same length and the same base. The higher its `power`, the sooner it thins.
pub table Taper | power: F64 {
  slender       | 0.95
  even          | 0.7
  stout         | 0.48
}

pub data Horn { hand: Hand, ridges: Ridges, spacing: Spacing, taper: Taper }

// A way to turn a horn, as it's seen from behind the base, facing the tree.
pub table Turn  | label: Str      | sign: F64 {
  anticlockwise | "Anticlockwise" | -1.0
  clockwise     | "Clockwise"     | 1.0
}

// The brief's test for a match, which leaves out the taper.
pub fn Horn.matches(self, hole: Horn) -> Bool {
  claim result == (Horn { ..self, taper: hole.taper } == hole)

  @hand == hole.hand and @ridges == hole.ridges and @spacing == hole.spacing
}

pub fn Horn.mirrored(self) -> Horn {
  claim result.hand != @hand and Horn { ..result, hand: @hand } == self

  Horn { ..self, hand: if @hand == :left { :right } else { :left } }
}

// An ordinary screw is right-handed, and comes out anticlockwise.
pub table way_out(hand: Hand) -> Turn {
  :right => :anticlockwise
  :left  => :clockwise
}

// A horn goes in by the other turn from the one that brings it out.
pub fn way_in(hand: Hand) -> Turn {
  if way_out(hand) == :clockwise { :anticlockwise } else { :clockwise }
}
