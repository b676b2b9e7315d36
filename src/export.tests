import ./samples { Site, all_wings, sample_wings, study_of }

fn check_number(distance: F64) {
  var out = [u8(0); number_size]
  square = distance * distance
  write_number(billionths(square.sqrt()), square, edit out)
  expect out[..].utf8() == "{square.sqrt().to_fixed(9)}\n"
}

test "a distance is written as to_fixed would, even near a tie" (units: u32, nudge: i8) {
  tie = (F64(units % 1_000_000_000) + 0.5) / 1e9
  check_number(tie + F64(nudge) * 1e-17)
  check_number(tie + F64(nudge) * 1e-12)
}

test "a distance near 0 or 1 is written as to_fixed would" {
  check_number(each(0.0, 1e-300, 0.0009765625, 0.999_999_999_4, 0.999_999_999_6, 1.0))
}

test "the lines of --distances are the plain ones, for names of any length" {
  sites = [
    Site { name: "A", colonies: 3 },
    Site { name: "é".repeat(each(4, 40)), colonies: 5, wings: 3 },
  ]
  study = study_of(sample_wings(sites, 1))
  var written = List<u8>(), ahead = List<u8>()
  var plain = "wing_a,colony_a,district_a,wing_b,colony_b,district_b,distance\n"
  write_distances(study, bytes => written.extend(bytes))
  write_distances_ahead(study, bytes => ahead.extend(bytes))
  wings = all_wings(study)
  for at, wing in wings {
    for other in wings[..at] {
      distance = wing.shape.squared_distance(other.shape).sqrt()
      plain.add("{name_cells(other)},{name_cells(wing)},{distance.to_fixed(9)}\n")
    }
  }

  expect written.utf8() == plain
  expect ahead == written
}
