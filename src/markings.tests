import random
import tasks
import ./samples { all_wings }
import ./study { Colony, District }

const header = "wing,colony,district,x1,y1,x2,y2,x3,y3\n"

fn problem(text: Str, zones: ZoneColumn? = none) -> Text {
  _ = read(text, zones) catch e { return "{e.line}: {e.message}" }
  "none"
}

test "wings are grouped by name, whatever their order, case and spaces" {
  study = read(
    header + """
      1,c,Lake,0,0,4,0,0,3
      2, B ,hills,0,0,4,0,1,3
      1,a,Hills,0,0,4,0,2,3
      ,,,,,,,,
      1,b,HILLS ,0,0,4,0,3,3
      """
  )
  expect all_wings(study).map(wing => wing.line) == [4, 6, 3, 2]
  expect study.colonies.map(colony => (colony.first_wing, colony.end_wing))
    == [(0, 1), (1, 3), (3, 4)]
  expect study.districts
    == [District { name: "Hills", colonies: [0, 1] }, District { name: "Lake", colonies: [2] }]
}

test "columns are found by name, and others are ignored" {
  plain = read(header + "1,a,Hills,0,0,4,0,1,3")
  mixed =
    "\u{feff}Y3,notes,x3,District,x1,y1,x2,y2,Wing,colony\r\n3,torn,1,Hills,0,0,4e0, 0,1,a\r\n"
  expect all_wings(read(mixed.replace(",", each(",", ";", "\t")))) == all_wings(plain)
}

test "commas in the notes don't hide that a file is separated by semicolons" {
  text = "wing;colony;district;x1;\"torn, wet\";y1;x2;y2;x3;y3\n"
    + "1;a;Hills;0;\"torn,\nwet; 1, 2\n\";0;4;0;1;3\n"
  expect problem(text) == "none"
}

test "other columns are ignored even if two have the same name" {
  expect problem(header.replace("y3", "y3,notes,notes") + "1,a,Hills,0,0,4,0,0,3,torn,wet")
    == "none"
}

test "a row of empty cells is passed over, even if it's short or above the header" {
  (row, empty) = ("1,a,Hills,0,0,4,0,0,3\n", each(",,,,,,,,\n", ",,\n", " \n"))
  expect problem(header + row + empty) == "none" and problem(empty + header + row) == "none"
  expect problem(empty + header.replace("colony", "hive")) == "2: there's no column named colony"
}

test "a bad header is refused" {
  expect problem("") == "1: there's no column named wing"
  expect problem(header) == "1: there are no wings below the header"
  expect problem("wing,colony,district,x1,y1,x2,y2\n") == "1: there's no column named x3"
  expect problem(header.replace("y3", "y3,x5,y5")) == "1: there's no column named x4"
  expect problem(header.replace("y3", "y3,x4")) == "1: there's no column named y4"
  expect problem(header.replace("y3", "y3,Wing")) == "1: there's more than one column named wing"
}

test "a bad row is refused" {
  expect problem(header + "1,,Hills,0,0,4,0,0,3") == "2: colony is empty"
  expect problem(header + "1,a,Hills,0,0,4,,0,3") == "2: y2 is empty"
  expect problem(header + "1,a,Hills,2,2,2,2,2,2") == "2: all of the junctions are on one spot"
  expect problem(header + "1,a,Hills,0,0,4,0,0").starts_with("2: ")

  bad = each("NA", "nan", "inf", "1e999", "4px")
  expect problem(header + "1,a,Hills,0,0,{bad},0,0,3") == "2: x2 isn't a number: {bad}"
}

test "a colony has one district, and a wing has one row" {
  first = header + "1,a,Hills,0,0,4,0,0,3\n"
  expect problem(first + "2,A,Lake,0,0,4,0,1,3")
    == "3: colony A is in Lake here, but in Hills on line 2"
  expect problem(first + "1,a,Hills,0,0,4,0,1,3") == "3: wing 1 of colony a is already on line 2"
}

test "a damaged file is read or refused" (position: u8, new_byte: u8?) {
  var input = (header + "1,a,Hills,0,0,4,0,0,3\n\"2\",b,Lake,0,0,4.5,0,1,3\n").into_bytes()
  at = Int(position) % input.size
  if new_byte is some(byte) { input[at] = byte } else { input.truncate(at) }
  _ = problem(input.utf8_lossy())
}

// Returns whether the file was simple.
fn check_simple(text: Str, piece_size: Size, zones: ZoneColumn? = none) -> Bool {
  simple = read_simple(text, piece_size, zones) else return false
  plain = read_any(text, zones)
  expect all_wings(simple) == all_wings(plain)
  expect simple.colonies == plain.colonies and simple.districts == plain.districts
  true
}

const varied = "notes,wing,colony,district,x1,y1,x2,y2,x3,y3\n"
  + ",1,é,Hills,0,0,4,0,0,3\r\n\n"
  + "\"torn, wet\",\"2\", É ,hills,-1,+2,4.5,1e1,\"1\", 3\n"
  + ",,,,,,,,,\n"
  + "x,1,b,Lake,007,0,1234567890123456789,0,999999999999999,3"

test "what spreadsheets usually write is simple, in pieces of any size" {
  text = each("", "\u{feff}") + varied.replace(",", each(",", ";", "\t")) + each("", "\n", "\r\n")
  expect check_simple(text, each(1, 30, 1000))
}

test "a file is still simple with empty rows above its header" {
  above = each("\n", "\u{feff}\r\n\r\n", " \n,,\n", "\"\n\",\n")
  expect check_simple(above + varied, each(1, 30, 1000))
}

test "a header of several lines is left to the plain reader" {
  text = "\n" + varied.replace("notes", "\"my\nnotes\"")
  expect read_simple(text) is none and problem(text) == "none"
}

test "a file that's read as simple has what the plain reader finds" (seed: u32) {
  var rng = random.new(seed), chars = varied.char_list()
  for _ in 0..rng.between(1, 3) {
    at = rng.below(chars.size)
    odd = rng.choice("\"\",,;\r\n\n \t10.-eaéb\u{a0}\u{feff}".char_list()) else ' '
    match rng.below(3) {
      0 => chars[at] = odd
      1 => chars.insert(at, odd)
      else => chars.remove(at)
    }
  }

  (text, piece_size) = (Text.from_chars(chars), rng.between(1, 100))
  _ = check_simple(text, piece_size)
  _ = check_simple(text.replace("\n,1,", "\n X,1,").replace("torn, wet", "x"), piece_size, "notes")
}

test "a number that's too large, or a lone carriage return, is left to the plain reader" {
  expect read_simple(varied.replace("4.5", each("1e999", "inf", "4\r5")), 30) is none
}

test "every row that isn't empty becomes a wing, with its own line" (seed: u32) {
  var rng = random.new(seed), text = copy header, lines = List<Int>()
  for line in 2..rng.between(3, 30) {
    if line > 2 and rng.chance(0.3) {
      text.add(rng.choice(["", ",,,,,,,,"]) else "")
    } else {
      colony = rng.below(4)
      text.add("{line},{colony},{colony % 2},0,0,4,0,{rng.below(3)},3")
      lines.push(line)
    }

    text.add(rng.choice(["\n", "\r\n"]) else "")
  }

  simple = read_simple(text, rng.between(1, 100)) else panic("the file is simple")
  expect all_wings(simple).map(wing => wing.line).sorted() == lines
  expect all_wings(read_any(text)).all(wing => wing.name == "{wing.line}")
  expect all_wings(read_any(text)) == all_wings(simple)
}

test "ditto marks in a column of notes don't swallow the wings between them" {
  text = "wing,colony,district,x1,y1,x2,y2,x3,y3,notes\n"
    + "1,a,Hills,0,0,4,0,0,3,torn\n"
    + "2,a,Hills,0,0,4,0,1,3,\"\n"
    + "3,a,Hills,0,0,4,0,2,3,\"\n"
  expect problem(text) == "3: a quote isn't closed on this line, and hides the rows below it"
}

// A wing is left out without a word if its row ends up inside another's cell.
test "whatever the notes hold, a file gives all of its wings or is refused" (seed: u32) {
  var rng = random.new(seed), text = "", is_sound = true
  (count, column) = (rng.between(1, 6), rng.between(0, 9))
  separator = rng.choice([",", ";", "\t"]) else ","
  sound: List<Text> = ["", "torn", "\"torn, wet\"", "\"\"\"\"", "\"torn,\nwet; 1, 2\n\""]
  stray: List<Text> = ["\"", "\"torn", "wet\""]
  for row in 0..=count {
    line: Text = if row == 0 { header.trim() } else { "{row},a,Hills,0,0,4,0,{row},3" }
    var cells = line.split(',').map(cell => "{cell}")
    is_stray = rng.chance(0.4)
    is_sound = is_sound and not is_stray
    cells.insert(column, rng.choice(if is_stray { stray } else { sound }) else "")
    text.add(cells.join(separator) + "\n")
  }

  study = read(text) catch _ {
    expect not is_sound
    return
  }

  expect study.size() == count
}

test "other columns and empty rows change no wing" (seed: u32) {
  var rng = random.new(seed), text = "", lines = List<Int>(), line = 1
  separator = rng.choice([",", ";", "\t"]) else ","
  plain = header + "1,a,Hills,0,0,4,0,0,3\n2,b,Lake,0,0,4,0,1,3\n"
  columns = List.filled_by(rng.below(4), _ => rng.between(0, 9))
  for row in plain.lines() + [""] {
    while rng.chance(0.3) {
      empty = List.filled_by(rng.between(1, 14), _ => rng.choice(["", " "]) else "")
      text.add(empty.join(separator) + "\n")
      line += 1
    }

    if row.is_empty() { break }
    var cells = row.split(',').map(cell => "{cell}")
    for column in columns {
      cells.insert(column, rng.choice(["", "notes", "Notes"]) else "")
    }

    text.add(cells.join(separator) + "\n")
    lines.push(line)
    line += 1
  }

  var expected = all_wings(read(plain))
  for at, edit wing in expected { wing.line = lines[at + 1] }
  expect all_wings(read(text)) == expected
}

const zoned = "wing,colony,district,x1,y1,x2,y2,x3,y3, Habitat\n1,a,Kisoro,0,0,4,0,0,3,Hills\n"

test "a district's zone is read from the column that's named, in any case" {
  text = zoned + "2,a,Kisoro,0,0,4,0,1,3, HILLS\n1,b,Jinja,0,0,4,0,2,3,\"Lake \"\n"
  expect read(text, "habitat ").districts.map(district => district.zone) == ["Lake", "Hills"]
  expect check_simple(text, each(1, 1000), "HABITAT")
  expect read(text).districts.all(district => district.zone is none)
}

test "the column of zones has to be there once, and be filled in" {
  expect problem(zoned, "Zone") == "1: there's no column named zone"
  expect problem(zoned.replace("y3", "y3,habitat"), "habitat")
    == "1: there's more than one column named habitat"

  gap = zoned + "1,b,Jinja,0,0,4,0,1,3,{each("", " ")}"
  expect problem(gap, "habitat") == "3: habitat is empty" and problem(gap) == "none"
}

test "a district has one zone, in every colony and for every wing" {
  text = zoned + "1,b,Jinja,0,0,4,0,1,3,Lake\n{each("2,a", "1,c")},kisoro,0,0,4,0,2,3,Lake\n"
  expect problem(text, "habitat") == "4: district kisoro is in Lake here, but in Hills on line 2"
  expect problem(text) == "none"
}

test "a file is refused just if a district is in two zones" (seed: u32) {
  var rng = random.new(seed), text = header.replace("y3", "y3,zone"), rows = List<(Int, Int)>()
  for at in 0..rng.between(1, 8) {
    colony = rng.below(6)
    (district, zone) = (colony / 2, if rng.chance(0.2) { rng.below(2) } else { colony / 4 })
    text.add("{at},{colony},{district},0,0,4,0,0,3,{rng.choice(["z", " Z"]) else ""}{zone}\n")
    rows.push((district, zone))
  }

  clashes = rows.any(a => rows.any(b => a.0 == b.0 and a.1 != b.1))
  expect problem(text, "zone").contains("here, but in") == clashes
  expect check_simple(text, rng.between(1, 100), "zone") != clashes
  if clashes { return }
  for district in read(text, "zone").districts {
    expect rows.any(
      ((at, zone)) => district.name == "{at}" and district.zone?.lower_ascii() == "z{zone}"
    )
  }
}
