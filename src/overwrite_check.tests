// These tests run the real main, to see which old files its outputs replace.
import random
import server/scenarios { read_file, read_file_bytes, run_command, write_file }
import ./main { triangles, with_file }

// Returns markings that the program reads, in any of the forms that it accepts.
fn any_markings(edit rng: random.Rng) -> Text {
  var columns: List<(Text, Text)> = [
    (rng.choice(["wing", "\"Wing\"", " WING\u{a0}"]) else "", "1"),
    (rng.choice(["colony", "\" Colony \"", "\"colony\n\""]) else "", "a"),
    ("district", "Hills"),
    (rng.choice(["", "notes", "\"2\"\" lens\n# used\""]) else "", "wet"),
  ]
  for at, name in ["x1", "y1", "x2", "y2", "x3", "y3"] { columns.push((name, "{at * at}")) }
  rng.shuffle(edit columns)

  var lines = List<Text>()
  above: List<Text> = ["", ",,", "\"\", ", "# A 2\" lens", " #", "\"# Kabale,\nagain\",,"]
  while rng.chance(0.6) { lines.push(rng.choice(above) else "") }
  lines.push(columns.map(column => column.0).join(","))
  lines.push(columns.map(column => column.1).join(","))
  text = lines.join(rng.choice(["\n", "\r\n"]) else "")
  (if rng.chance(0.3) { "\u{feff}" } else { "" })
    + text.replace(",", rng.choice([",", ";", "\t", "|"]) else "")
}

// The other output is a new file, which mustn't be written either.
fn expect_spared(old_file: [u8], is_picture: Bool) {
  write_file("last.csv", old_file)
  (picture, distances) = if is_picture { ("last.csv", "new") } else { ("new", "last.csv") }
  refusal = run_command("in.csv --picture {picture} --distances {distances}")
  expect refusal.exit_code == 2
    and refusal.stdout == ""
    and refusal.stderr.contains("would overwrite")
  expect read_file_bytes("last.csv") == old_file and read_file("new") is none
}

test "no file that can be read as markings is overwritten" (seed: u32) with scenarios {
  var rng = random.new(seed)
  text = any_markings(edit rng)
  with_file(triangles, () => {
    expect_spared(text, rng.chance(0.5))
    expect run_command("last.csv").exit_code == 0
  })
}

test "markings that need mending, or have many remarks, aren't overwritten" with scenarios {
  old_file: List<u8> = each(
    concat([triangles.cut('\n').0]),
    concat([triangles.replace("18", "l8")]),
    concat([triangles.replace("wing,", "2\" lens,wing,")]),
    concat([triangles.replace("\n", "\r")]),
    concat(["#,", triangles]),
    concat([triangles.bytes.replace("x1", [0xC9])]),
    concat([[0xFF, 0xFE], triangles.bytes.flat_map(byte => [byte, 0])]),
    concat([
      "\"# Kabale,\nagain\",,\n".repeat(9000),
      "# ",
      "long ".repeat(300_000),
      "\n",
      triangles,
    ]),
  )
  with_file(triangles, () => expect_spared(old_file, each(false, true)))
}

test "an old output that holds no markings is replaced" with scenarios {
  old_file: Text = each(
    "",
    "# wing,colony,district\n",
    "# wing,colony,district\nwing_a,colony_a,district_a\n1,a,Hills\n",
    triangles.replace("district", "parish"),
    "name,count\nwing,colony,district\n",
    "<svg id=\"wing\" class=\"colony\" name=\"district\"/>",
  )
  with_file(triangles, () => {
    write_file("old", old_file)
    expect run_command("in.csv {each("--picture", "--distances")} old").exit_code == 0
    expect read_file("old") is some(saved) and saved.contains("Hills") and saved != old_file
  })
}
