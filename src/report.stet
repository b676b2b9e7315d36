// The text that the command prints.
import printf
import unicode
import ./analysis { Analysis }
import ./mistakes { Flag, Mistake }
import ./results { Results }
import ./shuffles { Chance }
import ./study { Study }
import ./verdicts { Verdict, Verdicts }

pub fn text(analysis: Analysis) -> Text {
  claim result.ends_with(flags(analysis))

  (districts, zones) = (analysis.districts, analysis.zones)
  none_compared = if zones is none { "Nothing was" } else { "No districts were" }
  var sections = [totals(analysis.study)] + level_sections(districts, none_compared)
  if zones is some(found) { sections.extend(level_sections(found, "No zones were")) }
  sections.filter(section => not section.is_empty()).join("\n") + "\n" + flags(analysis)
}

fn totals(study: Study) -> Text {
  wings = study.size().with_noun("wing", "wings")
  colonies = study.colonies.size.with_noun("colony", "colonies")
  "{wings} from {colonies}, with {study.junction_count} junctions each.\n"
}

// `none_compared` begins the sentence that says that there are no verdicts.
fn level_sections(results: Results, none_compared: Str) -> List<Text> {
  [overview(results), unjudged(results), comparisons(results, none_compared)]
}

fn overview(results: Results) -> Text {
  level = results.level
  var rows: List<List<Text>> = [
    [level.heading, "Colonies", "Wings", "Distance between its {level.members}"],
  ]
  if level == :zones { rows[0].insert(1, "Districts") }
  for own in results.summaries {
    var row: List<Text> = [own.name, "{own.colony_count}", "{own.wing_count}", own.spread else "-"]
    if level == :zones { row.insert(1, "{own.members.size}") }
    rows.push(row)
  }

  unicode.format_table(rows, [:left, :right, :right, :right, :right])
}

// Says which districts or zones get no verdict, or nothing if they all have one.
fn unjudged(results: Results) -> Text {
  level = results.level
  prefix = if level == :zones { "zone " } else { "" }
  var lines = ""
  for own in results.summaries {
    if level.is_enough(own.members.size) { continue }
    (name, members) = (printf.replace_control_chars(own.name), level.count(own.members.size))
    lines.add("No verdict for {prefix}{name}: it has {members}, and needs {level.min_members}.\n")
  }

  lines
}

fn comparisons(results: Results, none_compared: Str) -> Text {
  level = results.level
  found = results.verdicts else {
    needed = "two {level.groups} with {level.count(level.min_members)} each"
    return "{none_compared} compared. That takes {needed}.\n"
  }

  names = results.summaries.map(own => own.name)
  headline(found, level.groups) + pair_table(found, level.heading, names)
}

fn pair_table(found: Verdicts, heading: Str, names: [Text]) -> Text {
  var rows: List<List<Text>> = [[heading, "Against", "Distance", "p", "Verdict"]]
  for pair in found.comparisons {
    rows.push([
      names[pair.first],
      names[pair.second],
      pair.gap,
      decimal(pair.chance),
      verdict(pair.verdict, pair.junctions),
    ])
  }

  unicode.format_table(rows, [:left, :left, :right, :right, :left])
}

pub fn verdict(found: Verdict, junctions: [Size]) -> Text {
  if found != :differ { return found.words }
  if junctions.is_empty() { return "{found.words}, though no one junction stands out" }
  noun = if junctions.size == 1 { "junction" } else { "junctions" }
  "{found.words} at {noun} {junctions.map(junction => "{junction + 1}").join(", ")}"
}

expect verdict(:differ, [0, 6]) == "differ at junctions 1, 7"
expect verdict(:differ, []) == "differ, though no one junction stands out"

fn headline(found: Verdicts, noun: Str) -> Text {
  answer = if found.overall.is_beyond_chance() {
    "differ by more than chance"
  } else {
    "show no clear difference"
  }

  tried = if found.has_every_split {
    "all {found.overall.out_of.with_commas()} splits"
  } else {
    "{(found.overall.out_of - 1).with_commas()} shuffles"
  }

  "The {found.judged.size} {noun} that were compared {answer} "
    + "(p = {decimal(found.overall)}, {tried}).\n\n"
}

fn flags(analysis: Analysis) -> Text {
  // If a wing is left out, the report says so, above the table of flags.
  claim if any wing in 0..analysis.sampled.size() {
    not analysis.study.has_wing_of(analysis.sampled, wing)
  } {
    result.starts_with("Left out of everything above: ") and result.ends_with(flag_table(analysis))
  }

  if analysis.flags.is_empty() { return "No marking mistakes were found.\n" }

  count = analysis.flagged_wings().size.with_noun("wing", "wings")
  heading = if analysis.has_skipped_wings() {
    "Left out of everything above: {count} with a likely marking mistake."
  } else {
    "Careful: the results above include {count} with a likely marking mistake, which can hide\n"
      + "a difference or fake one. Mend the markings, or run again with --skip-flagged."
  }

  heading + "\n\n" + flag_table(analysis)
}

fn flag_table(analysis: Analysis) -> Text {
  header: List<Text> = ["Line", "Wing", "Colony", "District", "Likely mistake"]
  unicode.format_table([header] + flag_rows(analysis), [:right])
}

fn flag_rows(analysis: Analysis) -> List<List<Text>> {
  // Each wing that's left out is listed, by its line in the file.
  claim every wing in 0..analysis.sampled.size() {
    analysis.study.has_wing_of(analysis.sampled, wing)
      or any row in result { row.first() == "{analysis.sampled.line(wing)}" }
  }

  analysis.flags_by_line().map(flag => flag_row(flag, analysis.sampled))
}

fn flag_row(flag: Flag, sampled: Study) -> List<Text> {
  claim result.first() == "{sampled.line(flag.wing)}"

  wing = sampled.wing(flag.wing)
  ["{wing.line}", wing.name, wing.colony, wing.district, describe(flag.mistake, sampled)]
}

pub fn describe(mistake: Mistake, sampled: Study) -> Text {
  match mistake {
    :mirrored => "a mirror image of most wings"
    :swapped(a, b) => "junctions {a + 1} and {b + 1} are swapped"
    :stray(junction, ratio) =>
      "junction {junction + 1} is {ratio.to_fixed(0)} times further off than usual"
    :repeats(wing) => "the same markings as line {sampled.line(wing)}"
  }
}

// Rounding up means that a chance is never shown as 0, or as 0.05 when it's just above that.
pub fn decimal(chance: Chance) -> Text {
  units = (10_000 * chance.ways).ceil_div(chance.out_of)
  "{units / 10_000}.{(units % 10_000).zero_pad(4)}"
}

expect decimal(Chance { ways: 1, out_of: 1_000_000 }) == "0.0001"
expect decimal(Chance { ways: 5001, out_of: 100_000 }) == "0.0501"
expect decimal(Chance { ways: 20, out_of: 20 }) == "1.0000"
