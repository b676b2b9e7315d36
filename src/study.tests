import ./samples { Site, sample_wings, all_wings, study_of }
import ./sheet { Wing }

test "skipping wings is like never sampling them, but every district stays" (skip: [Bool; 8]) {
  wings = sample_wings([Site { name: "Hills", colonies: 1 }, Site { name: "Lake", colonies: 3 }], 1)
  var skipped = Set<Size>(), kept = List<Wing>()
  for at, wing in wings {
    if skip[at] { _ = skipped.add(at) } else { kept.push(wing) }
  }

  rest = study_of(wings).without(skipped)
  expect all_wings(rest) == kept
    and rest.districts.map(district => district.name) == ["Hills", "Lake"]

  sampled = rest.districts.filter(district => not district.colonies.is_empty())
  if kept.is_empty() {
    expect sampled.is_empty() and rest.colonies.is_empty()
  } else {
    expect sampled == study_of(kept).districts and rest.colonies == study_of(kept).colonies
  }
}
