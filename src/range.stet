// A number that's only known to be between two others.
pub data Range { low: F64, high: F64 }

// Returns the range of a root, given its square to within `slip`, which has then moved by `move`.
pub fn Range.root_of(square: F64, slip: F64, move: F64) -> Range {
  Range {
    low: max(max(square - slip, 0.0).sqrt() - move, 0.0),
    high: max(square + slip, 0.0).sqrt() + move,
  }
}

// Returns a distance as the report shows it.
pub fn shown(distance: F64) -> Text { distance.to_fixed(4) }

// Returns none unless every distance in the range is shown alike.
pub fn Range.shown(self) -> Text? {
  if shown(@low) == shown(@high) { shown(@low) } else { none }
}

expect Range.root_of(0.25, 1e-6, 1e-5).shown() == "0.5000"
expect Range.root_of(0.25, 0.0, 1e-4).shown() is none
expect Range.root_of(-1e-20, 1e-19, 1e-9).shown() == "0.0000"
