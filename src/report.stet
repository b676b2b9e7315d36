// The text that the command prints.
import printf
import unicode
import ./analysis { Analysis }
import ./level { Level }
import ./mistakes { Flag, Mistake }
import ./shuffles { Chance }
import ./study { Study }
import ./verdicts { Verdict, Verdicts }
import ./zones { Zone }

pub fn text(analysis: Analysis) -> Text {
  claim result.ends_with(flags(analysis))

  var sections: List<Text> = [
    overview(analysis.study, analysis.spreads),
    unjudged(analysis.study),
    comparisons(analysis),
  ]
  if not analysis.zones.is_empty() {
    sections.extend([
      zone_overview(analysis),
      unjudged_zones(analysis.zones),
      zone_comparisons(analysis),
    ])
  }

  sections.filter(section => not section.is_empty()).join("\n") + "\n" + flags(analysis)
}

fn overview(study: Study, spreads: [Text?]) -> Text {
  var rows: List<List<Text>> = [["District", "Colonies", "Wings", "Distance between its colonies"]]
  for at, district in study.districts {
    spread = spreads[at] else "-"
    rows.push([district.name, "{district.colonies.size}", "{study.wing_count(district)}", spread])
  }

  wings = study.size().with_noun("wing", "wings")
  colonies = study.colonies.size.with_noun("colony", "colonies")
  "{wings} from {colonies}, with {study.junction_count} junctions each.\n\n"
    + unicode.format_table(rows, [:left, :right, :right, :right])
}

// Says which districts get no verdict, or nothing if they all have one.
fn unjudged(study: Study) -> Text {
  var lines = ""
  for district in study.districts {
    if Level.districts.is_enough(district.colonies.size) { continue }
    name = printf.replace_control_chars(district.name)
    colonies = district.colonies.size.with_noun("colony", "colonies")
    lines.add(
      "No verdict for {name}: it has {colonies}, and needs {Level.districts.min_members}.\n"
    )
  }

  lines
}

fn comparisons(analysis: Analysis) -> Text {
  found = analysis.verdicts else {
    nothing = if analysis.zones.is_empty() { "Nothing was" } else { "No districts were" }
    return "{nothing} compared. That takes two districts with {Level.districts.min_members} colonies each.\n"
  }

  names = analysis.study.districts.map(district => district.name)
  headline(found, "districts") + pair_table(found, "District", names)
}

fn pair_table(found: Verdicts, heading: Str, names: [Text]) -> Text {
  var rows: List<List<Text>> = [[heading, "Against", "Distance", "p", "Verdict"]]
  for pair in found.comparisons {
    rows.push([
      names[pair.first],
      names[pair.second],
      pair.gap,
      decimal(pair.chance),
      verdict(pair.verdict, pair.junctions),
    ])
  }

  unicode.format_table(rows, [:left, :left, :right, :right, :left])
}

fn zone_overview(analysis: Analysis) -> Text {
  var rows: List<List<Text>> = [
    ["Zone", "Districts", "Colonies", "Wings", "Distance between its districts"],
  ]
  for at, zone in analysis.zones {
    (colonies, wings) = (zone.colony_count(analysis.study), zone.wing_count(analysis.study))
    spread = analysis.zone_spreads[at] else "-"
    rows.push([zone.name, "{zone.districts.size}", "{colonies}", "{wings}", spread])
  }

  unicode.format_table(rows, [:left, :right, :right, :right, :right])
}

fn unjudged_zones(zones: [Zone]) -> Text {
  var lines = ""
  for zone in zones {
    if Level.zones.is_enough(zone.districts.size) { continue }
    name = printf.replace_control_chars(zone.name)
    districts = zone.districts.size.with_noun("district", "districts")
    lines.add(
      "No verdict for zone {name}: it has {districts}, and needs {Level.zones.min_members}.\n"
    )
  }

  lines
}

fn zone_comparisons(analysis: Analysis) -> Text {
  found = analysis.zone_verdicts
    else return "No zones were compared. That takes two zones with {Level.zones.min_members} districts each.\n"

  headline(found, "zones") + pair_table(found, "Zone", analysis.zones.map(zone => zone.name))
}

pub fn verdict(found: Verdict, junctions: [Size]) -> Text {
  if found != :differ { return found.words }
  if junctions.is_empty() { return "{found.words}, though no one junction stands out" }
  noun = if junctions.size == 1 { "junction" } else { "junctions" }
  "{found.words} at {noun} {junctions.map(junction => "{junction + 1}").join(", ")}"
}

expect verdict(:differ, [0, 6]) == "differ at junctions 1, 7"
expect verdict(:differ, []) == "differ, though no one junction stands out"

fn headline(found: Verdicts, noun: Str) -> Text {
  answer = if found.overall.is_beyond_chance() {
    "differ by more than chance"
  } else {
    "show no clear difference"
  }

  tried = if found.has_every_split {
    "all {found.overall.out_of.with_commas()} splits"
  } else {
    "{(found.overall.out_of - 1).with_commas()} shuffles"
  }

  "The {found.judged.size} {noun} that were compared {answer} "
    + "(p = {decimal(found.overall)}, {tried}).\n\n"
}

fn flags(analysis: Analysis) -> Text {
  // If a wing is left out, the report says so, above the table of flags.
  claim if any wing in 0..analysis.sampled.size() {
    not analysis.study.has_wing_of(analysis.sampled, wing)
  } {
    result.starts_with("Left out of everything above: ") and result.ends_with(flag_table(analysis))
  }

  if analysis.flags.is_empty() { return "No marking mistakes were found.\n" }

  count = analysis.flagged_wings().size.with_noun("wing", "wings")
  heading = if analysis.has_skipped_wings() {
    "Left out of everything above: {count} with a likely marking mistake."
  } else {
    "Careful: the results above include {count} with a likely marking mistake, which can hide\n"
      + "a difference or fake one. Mend the markings, or run again with --skip-flagged."
  }

  heading + "\n\n" + flag_table(analysis)
}

fn flag_table(analysis: Analysis) -> Text {
  header: List<Text> = ["Line", "Wing", "Colony", "District", "Likely mistake"]
  unicode.format_table([header] + flag_rows(analysis), [:right])
}

fn flag_rows(analysis: Analysis) -> List<List<Text>> {
  // Each wing that's left out is listed, by its line in the file.
  claim every wing in 0..analysis.sampled.size() {
    analysis.study.has_wing_of(analysis.sampled, wing)
      or any row in result { row.first() == "{analysis.sampled.line(wing)}" }
  }

  analysis.flags_by_line().map(flag => flag_row(flag, analysis.sampled))
}

fn flag_row(flag: Flag, sampled: Study) -> List<Text> {
  claim result.first() == "{sampled.line(flag.wing)}"

  wing = sampled.wing(flag.wing)
  ["{wing.line}", wing.name, wing.colony, wing.district, describe(flag.mistake, sampled)]
}

pub fn describe(mistake: Mistake, sampled: Study) -> Text {
  match mistake {
    :mirrored => "a mirror image of most wings"
    :swapped(a, b) => "junctions {a + 1} and {b + 1} are swapped"
    :stray(junction, ratio) =>
      "junction {junction + 1} is {ratio.to_fixed(0)} times further off than usual"
    :repeats(wing) => "the same markings as line {sampled.line(wing)}"
  }
}

// Rounding up means that a chance is never shown as 0, or as 0.05 when it's just above that.
pub fn decimal(chance: Chance) -> Text {
  units = (10_000 * chance.ways).ceil_div(chance.out_of)
  "{units / 10_000}.{(units % 10_000).zero_pad(4)}"
}

expect decimal(Chance { ways: 1, out_of: 1_000_000 }) == "0.0001"
expect decimal(Chance { ways: 5001, out_of: 100_000 }) == "0.0501"
expect decimal(Chance { ways: 20, out_of: 20 }) == "1.0000"
