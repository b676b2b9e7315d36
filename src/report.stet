// The text that the command prints.
import unicode
import ./study { Study }
import ./survey { Distances }

pub fn overview(study: Study, distances: Distances) -> Text {
  var rows: List<List<Text>> = [["District", "Colonies", "Wings", "Distance between its colonies"]]
  for district in study.districts {
    spread = distances.among(district.colonies).typical().map(it => it.to_fixed(4)) else "-"
    rows.push([district.name, "{district.colonies.size}", "{study.wing_count(district)}", spread])
  }

  wings = study.wings.size.with_noun("wing", "wings")
  colonies = study.colonies.size.with_noun("colony", "colonies")
  "{wings} from {colonies}, with {study.junction_count()} junctions each.\n\n"
    + unicode.format_table(rows, [:left, :right, :right, :right])
}
