// The text that the command prints.
import unicode
import ./study { Study }

pub fn overview(study: Study) -> Text {
  var rows: List<List<Text>> = [["District", "Colonies", "Wings"]]
  for district in study.districts {
    rows.push([district.name, "{district.colonies.size}", "{study.wing_count(district)}"])
  }

  wings = study.wings.size.with_noun("wing", "wings")
  colonies = study.colonies.size.with_noun("colony", "colonies")
  "{wings} from {colonies}, with {study.junction_count()} junctions each.\n\n"
    + unicode.format_table(rows, [:left, :right, :right])
}
