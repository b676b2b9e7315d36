import random
import ./markings
import ./samples { all_wings }

const header = "wing,colony,district,x1,y1,x2,y2,x3,y3\n"
const wing = "1,a,Hills,0,0,4,0,0,3\n"

fn emptied(text: Str) -> Text { take_out(copy text.bytes).0.utf8_lossy() }

fn warned_of(text: Str) -> List<Int> {
  wing_warnings(take_out(copy text.bytes).1, 3).map(warning => warning.line)
}

test "a remark may stand anywhere, and ends with its line" {
  remark = each("#", "# Marked in March", "   #x", "# a,b;\"c", "# 2\" lens\r", "#\"\"\"")
  expect emptied("{remark}\n{header}{remark}\n{remark}\n{wing}{remark}") == "\n{header}\n\n{wing}"
  expect emptied("\u{feff}{remark}\n{header}{remark}\n") == "\n{header}\n"
}

test "a # that's later in a line, or inside a quoted cell, is ordinary text" {
  row = each("1,Hive #2", ",#1", "\t#1\ta", "\"#1\",a", "1,\"torn\n# 3\"", "\"a\"\"\n #\n#\",1")
  expect emptied("{header}{row}\n# Last") == "{header}{row}\n"
}

test "a quoted first cell is a remark if the cells after it are empty" {
  cell = each(`"#"`, `"# Kabale, second visit"`, `"  # The 2"" lens"`, ` "# ""a"";b"""`)
  remark = cell + each("", "\r", ",,,,\r", ";;", "\t\t", "| |", `,""," ",`)
  expect emptied("\u{feff}{remark}\n{header}{remark}\n{wing}{remark}") == "\n{header}\n{wing}"
}

test "a quoted first cell isn't a remark if it's left open, or anything follows it" {
  row = each(`"# a`, `"# a""`, `"# a"b`, `"# a",,b`, `"# a",""""`, `"# a",","`, `"# a","`, `"a #"`)
  expect emptied(header + row) == header + row
}

test "a quoted remark may run over several lines, but not over a wing" {
  expect emptied("\"# Kabale,\r\n\nsecond visit\",,,\r\n{header}") == "\n\n\n{header}"

  text = "{header}{wing}\"# Kabale\n2,a,Hills,0,0,4,0,1,3\n# Lens: 2\"{each("", ",,,,,,,,")}\n"
  expect markings.read(emptied(text)) fails markings.Problem { line: 3, .. }
}

test "whatever remarks hold, just they become empty lines" (seed: u32) {
  var rng = random.new(seed), remarked = "", plain = ""
  separator = rng.choice([",", ";", "\t", "|"]) else ","
  notes: List<Text> = ["", "Hive #2", "\"# a\"", "\"a\n# b\"", "\"#\"\"\n\"\"#\n\""]
  odd = "\"\",;|\t\r #1aé".char_list()
  for row in 0..rng.between(1, 6) {
    while rng.chance(0.5) {
      words = Text.from_chars(List.filled_by(rng.below(12), _ => rng.choice(odd) else ' '))
      typed = " ".repeat(rng.below(3)) + "#" + words
      quoted = "\"" + typed.replace("\"", "\"\"") + "\"" + separator.repeat(rng.below(12))
      remarked.add((if rng.chance(0.5) { typed } else { quoted }) + "\n")
      plain.add("\n")
    }

    cells: Text = if row == 0 { header } else { "{row},a,Hills,0,0,4,0,{row},3\n" }
    line = "{rng.choice(notes) else ""},{cells}".replace(",", separator)
    remarked.add(line)
    plain.add(line)
  }

  expect emptied(remarked) == plain
}

test "a remark needn't be UTF-8" {
  file = concat(["# Ren", [0xE9], "\n", header])
  expect take_out(file).0 == "\n{header}".bytes
}

test "a remark that looks like a wing is found, even with a typo" {
  row = each("#3,a,Hills,0,0,4,0,0,3", "# 3;a;Hills;0;NA;4;;0;3\r", "# Lost:\r3,a,b,0,0,4,0,0,3")
  expect warned_of("# First\n{header}{row}\n{wing}") == [3]
}

test "an ordinary remark doesn't look like a wing" {
  remark = each("# Wakiso,,,,,,,,", "# Hives 1, 2, 3, 4", "# 2026-03-01, Ann", "#{header}")
  expect warned_of(header + remark).is_empty()
}

// The plain reader knows nothing of remarks, so it says which rows are wings.
test "every wing is still read, or else its line is given" (seed: u32) {
  var rng = random.new(seed), text = header.replace("wing", "notes,wing")
  notes: List<Text> = ["", "#", " # faint", "\"#1\"", "\"# a\n# b\"", "\"a\"\"\n#\"", "wet #2"]
  zeros: List<Text> = ["0", "\"0\"", " -0.0 ", "0E1", "+0e-1", "\u{a0}0"]
  for name in 0..rng.between(1, 8) {
    zero = rng.choice(zeros) else ""
    text.add("{rng.choice(notes) else ""},w{name},a,Hills,{zero},{zero},4,{zero},{zero},3\n")
  }

  text =
    (text + ",last,a,Hills,0,0,4,0,0,3").replace(",", rng.choice([",", ";", "\t", "|"]) else "")
  kept = all_wings(markings.read(emptied(text))).map(found => found.line)
  expect (kept + warned_of(text)).sorted()
    == all_wings(markings.read(text)).map(found => found.line).sorted()
}
