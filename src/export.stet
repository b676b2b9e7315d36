// Writes every pair's distance as a CSV.
import csv
import io
import ./pairs { Pairs }
import ./sheet { Wing }
import ./study { Study }

pub fn write_distances(study: Study, add: fn([u8]) fails io.Error) {
  add("wing_a,colony_a,district_a,wing_b,colony_b,district_b,distance\n")
  names = List.filled_by(study.size(), at => name_cells(study.wing(at)))
  Pairs.of(study.shapes()).each_row(0, study.size(), (wing, squares) => {
    var lines = ""
    for other, square in squares {
      lines.add("{names[other]},{names[wing]},{square.sqrt().to_fixed(9)}\n")
    }

    add(lines)
  })
}

// Each wing is on many lines, so its names are quoted just once.
fn name_cells(wing: Wing) -> Text {
  var writer = csv.Writer.for_people(',', line_ending: :lf)
  writer.write_row([wing.name, wing.colony, wing.district])
  writer.take_text().trim_suffix("\n")
}
