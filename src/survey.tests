import random
import ./samples { Site, jittered, plain_wing, sample_wings, all_wings, study_of }
import ./sheet { Wing }

// The plain version averages each colony's projection matrices, and uses no pair of wings.
fn average_matrix(wings: [Wing]) -> List<F64> {
  size = wings[0].shape.points.size
  var matrix = List.filled(2 * size * size, 0.0)
  for wing in wings {
    for i, p in wing.shape.points {
      for j, q in wing.shape.points {
        matrix[2 * (i * size + j)] += (p.x * q.x + p.y * q.y) / F64(wings.size)
        matrix[2 * (i * size + j) + 1] += (p.y * q.x - p.x * q.y) / F64(wings.size)
      }
    }
  }

  matrix
}

test "a distance between colonies is the distance between their averages" {
  var rng = random.new(1)
  study = study_of(
    sample_wings(
      [
        Site { name: "Hills", colonies: 3, wings: each(1, 2, 20) },
        Site { name: "Lake", colonies: 2, wings: 3, marks: jittered(plain_wing(), 40.0, edit rng) },
      ],
      seed: 2,
    )
  )
  matrices = study.colonies.map(
    colony => average_matrix(all_wings(study)[colony.first_wing..colony.end_wing])
  )

  rows = Distances.of(study).rows
  expect rows.map(row => row.size) == [0, 1, 2, 3, 4]
  for a, row in rows {
    for b, square in row {
      var plain = 0.0
      for i, entry in matrices[a] { plain += (entry - matrices[b][i]).powi(2) / 2.0 }
      expect (square - plain).abs() < 1e-14
    }
  }
}

test "distances can be picked out for some colonies, and give their typical distance" {
  distances = Distances { rows: [[], [1.0], [9.0, 2.0]] }
  expect distances.among([2, 0]).rows == [[], [9.0]]
  expect distances.typical() == 2.0
  expect distances.among([1]).typical() is none
}

test "some districts, measured alone, have the very same distances" (seed: u32) {
  var rng = random.new(seed)
  study = samples.any_study(edit rng)
  (survey, whole) = (samples.survey_of(study), Distances.of(study))
  last = study.districts.size - 1
  expect survey.exact([0, last])
    == whole.among(study.districts[0].colonies + study.districts[last].colonies)
  expect survey.spread(last)
    == whole.among(study.districts[last].colonies).typical().map(it => it.to_fixed(4))
}
