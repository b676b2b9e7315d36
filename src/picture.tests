import random
import ./junctions
import ./samples { Site, nudged, plain_wing, sample_wings, study_of, zone_sites }
import ./shuffles { Plan }
import ./sheet { Wing }

fn picture_of(wings: [Wing], skip_flagged: Bool = false) -> Text {
  svg(Analysis.of(study_of(wings), Plan { shuffles: 99, seed: 1 }, skip_flagged))
}

test "the picture has the averages, and a panel for a difference and for a flag" {
  var wings = sample_wings(
    [
      Site { name: "Hills", colonies: 8, marks: nudged(plain_wing(), 3, 20.0) },
      Site { name: "<Island>", colonies: 1 },
      Site { name: "Lake", colonies: 8 },
    ],
    1,
  )
  wings[0].shape = wings[0].shape.swapped(8, 9)
  picture = picture_of(wings, skip_flagged: true)
  expect picture.count("class='average'") == 3 and picture.count("class='panel'") == 5
  expect picture.contains("&lt;Island&gt;") and picture.count("too few colonies") == 1
  expect picture.count("class='highlight'") == 3
  expect picture.contains("Line 2: junctions 9 and 10 are swapped")
  expect picture.contains("were left out") and picture_of(wings).contains("still count")
}

test "districts with no verdict get no highlights" {
  far = Site { name: "Hills", colonies: 4, wings: 5, marks: nudged(plain_wing(), 3, 20.0) }
  picture = picture_of(sample_wings([far, Site { name: "Lake", colonies: 8 }], 1))
  expect not picture.contains("Where districts differ")
    and not picture.contains("class='highlight'")
}

test "small shifts are enlarged, and large ones are left alone" {
  from = [Point { x: 1.0, y: 0.0 }]
  expect enlarged(from, [Point { x: 1.0, y: 0.0078125 }]) == ([Point { x: 1.0, y: 0.03125 }], 4)
  expect enlarged(from, [Point { x: 1.0, y: 0.5 }]) == ([Point { x: 1.0, y: 0.5 }], 1)
}

// Returns each caption of the picture's panels that's too wide for one, by the narrow measure of
// half its font's size for a character.
fn overflowing(picture: Str) -> List<Text> {
  var found = List<Text>()
  for panel in picture.split_text("<g transform='translate(").list()[1..] {
    for element in panel.cut_text("</g>\n<text class='heading'").0.split_text("<text class='") {
      size = if element.starts_with("title") {
        16.0
      } else if element.starts_with("note") {
        13.0
      } else {
        continue
      }

      (attributes, rest) = element.cut('>')
      words = (rest else "").cut_text("</text>").0
        .split('<')
        .map(part => part.cut('>').1 else part)
        .join("")
      scale =
        (attributes.cut_text("scale(").1 else "1").cut(')').0.to_float() else panic("it's a number")
      if 16.0 + F64(words.char_count()) * scale * size / 2.0 > F64(panel_width) {
        found.push(words)
      }
    }
  }

  found
}

fn picture_of_pair(hills: Str, lake: Str, shifted: Size) -> Text {
  var marks = plain_wing()
  for at, edit mark in marks[..shifted] {
    mark = mark.plus(Point { x: (2.4 * F64(at)).cos(), y: (2.4 * F64(at)).sin() }.scaled(15.0))
  }

  var wings =
    sample_wings([Site { name: hills, colonies: 8, marks }, Site { name: lake, colonies: 8 }], 1)
  wings[0].shape = wings[0].shape.swapped(8, 9)
  picture_of(wings, skip_flagged: true)
}

test "where every junction differs, the panel still shows how much the shifts are enlarged" {
  picture = picture_of_pair("Hills", "Lake", 19)
  expect picture.contains("17, 18, 19") and picture.contains("× life size")
  expect overflowing(picture) == []
}

test "every caption fits its panel, however long the names and the lists are" {
  name = "Hills".repeat(each(1, 5, 30))
  expect overflowing(picture_of_pair(name, name + "ide", each(1, 10, 19))) == []
}

// Lake's first district has most of its colonies, and is shifted as the Hills are.
fn lopsided_zones() -> List<Wing> {
  var rng = random.new(1)
  (plain, shifted) = (Site { name: "", colonies: 2 }, nudged(plain_wing(), 3, 20.0))
  var sites = zone_sites("Hills", 6, Site { ..plain, marks: shifted }, edit rng)
    + zone_sites("<Island>", 1, plain, edit rng)
    + zone_sites("Lake", 7, plain, edit rng)
    + zone_sites(
      "Lost",
      1,
      Site { ..plain, marks: plain_wing().map(mark => Point { x: -mark.x, y: mark.y }) },
      edit rng,
    )
  sites[7] = Site { ..sites[7], colonies: 20, marks: shifted }
  sample_wings(sites, 1)
}

test "zones come first in the picture, and the rest is drawn as it is without them" {
  wings = lopsided_zones()
  picture = picture_of(wings, skip_flagged: true)
  sections = picture.split_text("<text class='heading'").list()[1..]
  expect sections.map(section => (section.cut('>').1 else "").cut('<').0)
    == ["Average wings of zones", "Where zones differ", "Average wings", "Likely marking mistakes"]

  expect sections[0].count("class='average'") == 3 and sections[0].count("&lt;Island&gt;") == 1
  expect sections[0].contains("1 district, 2 colonies, 4 wings: too few districts for a verdict<")
  expect sections[0].contains("7 districts, 32 colonies, 64 wings<")
  expect sections[1].count("class='panel'") == 1 and sections[1].count("class='highlight'") == 1
  expect sections[1].contains("'first'>Hills<") and sections[1].contains("differ at junction 4.")
  expect overflowing(picture) == []

  without = picture_of(wings.map(wing => Wing { ..wing, zone: none }), skip_flagged: true)
  panels = without.split_text("<rect class='panel'")
    .list()[1..]
    .map(panel => panel.cut_text("</text></g>").0)
  expect panels.size == 18 and panels.all(panel => picture.contains(panel))
}

test "each district counts once in a zone's average wing" {
  wings = lopsided_zones()
  analysis = Analysis.of(study_of(wings), Plan { shuffles: 19, seed: 1 }, skip_flagged: false)
  (zones, typical) = (analysis.zones else panic("there are zones"), analysis.typical)
  (zone, districts) = (zones.average_wing(2, typical).points, zones.summaries[2].members)
  plain =
    junctions.average(districts.map(at => analysis.districts.average_wing(at, typical).points))
  for at, point in zone { expect point.minus(plain[at]).length() < 1e-4 }
}
