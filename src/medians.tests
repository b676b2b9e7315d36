import ./samples { Site, plain_wing, sample_wings, study_of }

fn check_medians(study: Study) {
  found = over_wings(study, 2, (edit bundle, edit values) => {
    values[0] = bundle.strips[0].x
    for k, y in bundle.strips[1].y { values[1][k] = y.sign() }  // Nearly all of these tie.
  })

  shapes = samples.all_shapes(study)
  expect found[0] == median(shapes.map(shape => shape.points[0].x))
  expect found[1] == median(shapes.map(shape => shape.points[1].y.sign()))
}

fn site(colonies: Int) -> Site {
  Site { name: "Hills", colonies, wings: 1, marks: plain_wing()[..3] }
}

test "the medians over the wings are the plain ones, with or without a sample" {
  check_medians(study_of(sample_wings([site(each(1, 2, 65, 199, 200, 201, 1100))], 1)))
}

test "the medians over the wings are the plain ones when the sample misleads" {
  var wings = sample_wings([site(1)], 1)
  usual = sample_wings([site(300)], 2)
  for at in 1..300 {
    wings.push(if at % 6 == 0 { wings[0] } else { usual[at] })
    (wings[at].name, wings[at].colony) = (at.zero_pad(3), wings[0].colony)
  }

  check_medians(study_of(wings))
}
