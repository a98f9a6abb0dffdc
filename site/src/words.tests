const hole = Horn { hand: :left, ridges: 3, spacing: :medium, taper: :even }

fn shape_of(horn: Horn) -> Text {
  explain(Answer { hole, position: 0, horn, turn: :clockwise }, :shape)
}

expect shape_of(hole.mirrored()) == "The ridge count, spacing and taper all agree."
expect shape_of(Horn { ..hole, ridges: 4 }) == "It has 4 ridges, and the hole has 3."

expect shape_of(Horn { ..hole, spacing: :close, taper: :stout })
  == "Its ridges are too close together. It's too stout."

expect shape_of(Horn { ..hole, spacing: :wide, taper: :slender })
  == "Its ridges are too far apart. It's too slender."
