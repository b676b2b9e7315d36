import ./samples { Site, sample_wings, all_wings, study_of }
import ./sheet { Wing }

test "skipping wings is like never sampling them, but every district stays" (skip: [Bool; 8]) {
  wings = sample_wings([Site { name: "Hills", colonies: 1 }, Site { name: "Lake", colonies: 3 }], 1)
  var skipped = Set<Size>(), kept = List<Wing>()
  for at, wing in wings {
    if skip[at] { _ = skipped.add(at) } else { kept.push(wing) }
  }

  rest = study_of(wings).without(skipped)
  expect all_wings(rest) == kept
    and rest.districts.map(district => district.name) == ["Hills", "Lake"]

  sampled = rest.districts.filter(district => not district.colonies.is_empty())
  if kept.is_empty() {
    expect sampled.is_empty() and rest.colonies.is_empty()
  } else {
    expect sampled == study_of(kept).districts and rest.colonies == study_of(kept).colonies
  }
}

// Two spellings of one name, and two other names.
type Name = a | upper_a | b | c

fn Name.key(self) -> Str {
  if self == :upper_a { "a" } else { @name }
}

fn Name.spelled(self) -> Str {
  if self == :upper_a { " A" } else { @name }
}

data Row { wing: Name, colony: Name, is_astray: Bool, starts_sheet: Bool }

// Colonies a and b are in one district and c in another, unless a row has gone astray.
fn Row.district(self) -> Name {
  if (@colony == :c) != (@is_astray and @wing == :c) {
    :b
  } else if @wing == :a {
    :upper_a
  } else {
    :a
  }
}

type Rows = List<Row> where 1 <= it.size <= 7

test "rows are grouped by their names, and refused only for a clash" (rows: Rows) {
  shape = samples.shape_of(samples.plain_wing()[..3])
  var pieces = List<List<Wing>>(), clashes = false
  for at, row in rows {
    if at == 0 or row.starts_sheet { pieces.push([]) }
    (colony, district) = (row.colony.spelled(), row.district().spelled())
    pieces[pieces.size - 1].push(Wing {
      name: row.wing.spelled(),
      colony,
      district,
      line: at,
      shape,
    })

    for other in rows[..at] {
      if other.colony.key() != row.colony.key() { continue }
      if other.wing.key() == row.wing.key() or other.district().key() != row.district().key() {
        clashes = true
      }
    }
  }

  found = Study.of(pieces.map(piece => Sheet.of(piece)))
  expect (found is none) == clashes
  study = found else return

  expected = List
    .filled_by(rows.size, at => at)
    .sorted_by(at => (rows[at].district().key(), rows[at].colony.key(), rows[at].wing.key()))
    .chunks_by(at => rows[at].district().key())
    .map(district => district.chunks_by(at => rows[at].colony.key()).map(colony => copy colony))
  expect lines_of(study) == expected
  expect lines_of(study.only([expected.size - 1])) == expected[expected.size - 1..]
}

fn lines_of(study: Study) -> List<List<List<Int>>> {
  study.districts.map(district => district.colonies.map(at => {
    colony = study.colonies[at]
    List.filled_by(colony.wing_count(), wing => study.line(colony.first_wing + wing))
  }))
}
