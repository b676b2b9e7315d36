import ./samples { Site, nudged, plain_wing, sample_wings, study_of }
import ./shuffles { Plan }
import ./sheet { Wing }

fn picture_of(wings: [Wing], skip_flagged: Bool = false) -> Text {
  svg(Analysis.of(study_of(wings), Plan { shuffles: 99, seed: 1 }, skip_flagged))
}

test "it has the averages, and a panel for a difference and for a flag" {
  var wings = sample_wings(
    [
      Site { name: "Hills", colonies: 8, marks: nudged(plain_wing(), 3, 20.0) },
      Site { name: "<Island>", colonies: 1 },
      Site { name: "Lake", colonies: 8 },
    ],
    1,
  )
  wings[0].shape = wings[0].shape.swapped(8, 9)
  picture = picture_of(wings, skip_flagged: true)
  expect picture.count("class='average'") == 3 and picture.count("class='panel'") == 5
  expect picture.contains("&lt;Island&gt;") and picture.count("too few colonies") == 1
  expect picture.count("class='highlight'") == 3
  expect picture.contains("Line 2: junctions 9 and 10 are swapped")
  expect picture.contains("were left out") and picture_of(wings).contains("still count")
}

test "districts with no verdict get no highlights" {
  far = Site { name: "Hills", colonies: 4, wings: 5, marks: nudged(plain_wing(), 3, 20.0) }
  picture = picture_of(sample_wings([far, Site { name: "Lake", colonies: 8 }], 1))
  expect not picture.contains("Where districts differ")
    and not picture.contains("class='highlight'")
}

test "small shifts are enlarged, and large ones are left alone" {
  from = [Point { x: 1.0, y: 0.0 }]
  expect enlarged(from, [Point { x: 1.0, y: 0.0078125 }]) == ([Point { x: 1.0, y: 0.03125 }], 4)
  expect enlarged(from, [Point { x: 1.0, y: 0.5 }]) == ([Point { x: 1.0, y: 0.5 }], 1)
}
