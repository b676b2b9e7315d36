// These tests run the real main on a simulated machine.
import server/scenarios { CommandResult, read_file, run_command, write_file }
import ./samples { Site, as_csv, nudged, plain_wing, sample_wings }

pub const triangles = """
  wing,colony,district,x1,y1,x2,y2,x3,y3
  1,a,Hills,0,0,4,0,0,3
  2,a,Hills,10,10,10,18,4,10
  1,b,Lake,0,0,3,0,0,4
  """

pub fn with_file(text: Str, scene: fn()) {
  scenarios.run(main, autostart: false, files: [("in.csv", text)], scene)
}

test "a small file gets just the report that's expected" with scenarios {
  expected = """
    3 wings from 2 colonies, with 3 junctions each.

    District  Colonies  Wings  Distance between its colonies
    Hills            1      2                              -
    Lake             1      1                              -

    No verdict for Hills: it has 1 colony, and needs 5.
    No verdict for Lake: it has 1 colony, and needs 5.

    Nothing was compared. That takes two districts with 5 colonies each.

    Careful: the results above include 2 wings with a likely marking mistake, which can hide
    a difference or fake one. Mend the markings, or run again with --skip-flagged.

    Line  Wing  Colony  District  Likely mistake
       3  2     a       Hills     the same markings as line 2
       4  1     b       Lake      junction 1 is 347 times further off than usual

    """
  with_file(triangles, () => {
    expect run_command("in.csv") == CommandResult { stdout: expected }
  })
}

test "a bad file exits with 1, and a missing file or a wrong option with 2" with scenarios {
  with_file(triangles.replace("18", "l8"), () => {
    expect run_command("in.csv")
      == CommandResult { exit_code: 1, stderr: "beewings: line 3: y2 isn't a number: l8\n" }
    expect run_command("x")
      == CommandResult { exit_code: 2, stderr: "beewings: \"x\": no such file or folder\n" }
    expect run_command("").exit_code == 2
    expect run_command("in.csv --shuffles 18").exit_code == 2
    expect run_command("--help").stdout.contains("usage")
  })
}

test "a file that isn't UTF-8 is refused for its contents, with the line" with scenarios {
  with_file(triangles, () => {
    write_file("in.csv", triangles.bytes.replace("Lake", [0xC9]))  // É, as Excel may save it
    expect run_command("in.csv") == CommandResult {
      exit_code: 1,
      stderr: "beewings: line 4: this isn't UTF-8 text. Save the file as CSV UTF-8\n",
    }
  })
}

test "--distances lists each pair once, with names that a spreadsheet won't run" with scenarios {
  expected = """
    wing_a,colony_a,district_a,wing_b,colony_b,district_b,distance
    1,a,Hills,2,a,Hills,0.000000000
    1,a,Hills,"1","'=b","Lake, west",0.242487113
    2,a,Hills,"1","'=b","Lake, west",0.242487113

    """
  with_file(triangles.replace("b,Lake", `=b,"Lake, west"`), () => {
    expect run_command("in.csv --distances out.csv").exit_code == 0
    expect read_file("out.csv") == expected
  })
}

test "the markings that are being read are never overwritten" with scenarios {
  with_file(triangles, () => {
    refusal = run_command("in.csv {each("--distances", "--picture")} {each("in.csv", "./in.csv")}")
    expect refusal.exit_code == 2 and refusal.stderr.contains("would overwrite the markings")
    expect read_file("in.csv") == triangles
  })
}

fn hills_and_lake(shift: F64) -> List<Site> {
  [
    Site { name: "Hills", colonies: 8, marks: nudged(plain_wing(), 3, shift) },
    Site { name: "Island", colonies: 2 },
    Site { name: "Lake", colonies: 8 },
  ]
}

test "the report says that districts differ, and at which junction" with scenarios {
  with_file(as_csv(sample_wings(hills_and_lake(30.0), 1)), () => {
    printed = run_command("in.csv --shuffles 99").stdout
    expect printed.contains("No verdict for Island: it has 2 colonies, and needs 5.\n")
    expect printed.contains(
      "The 2 districts that were compared differ by more than chance (p = 0.0100, 99 shuffles).\n"
    )
    expect printed.lines().any(
      line => line.starts_with("Hills     Lake") and line.ends_with("0.0100  differ at junction 4")
    )
  })
}

test "a run can be repeated, and another seed shuffles afresh" with scenarios {
  with_file(as_csv(sample_wings(hills_and_lake(0.0), 1)), () => {
    printed = run_command("in.csv").stdout
    expect printed.contains("The 2 districts that were compared show no clear difference")
    expect run_command("in.csv").stdout == printed
    expect run_command("in.csv --seed 2").stdout != printed
  })
}

test "--skip-flagged says what it left out, and a colony with no wings left doesn't count"
    with scenarios {
  var wings =
    sample_wings([Site { name: "Hills", colonies: 5 }, Site { name: "Lake", colonies: 5 }], 1)
  for edit wing in wings[..2] { wing.shape = wing.shape.mirrored() }
  wings[12].shape = wings[12].shape.swapped(0, 1)
  flags = """
    Line  Wing  Colony    District  Likely mistake
       2  00    Hills-00  Hills     a mirror image of most wings
       3  01    Hills-00  Hills     a mirror image of most wings
      14  00    Lake-01   Lake      junctions 1 and 2 are swapped

    """
  with_file(as_csv(wings), () => {
    kept = run_command("in.csv").stdout
    expect kept.starts_with("20 wings from 10 colonies") and kept.ends_with(flags)
    expect kept.contains("the results above include 3 wings") and not kept.contains("No verdict")

    skipped = run_command("in.csv --skip-flagged").stdout
    expect skipped.starts_with("17 wings from 9 colonies")
    expect skipped.contains("No verdict for Hills: it has 4 colonies")
    expect skipped.ends_with(
      "Left out of everything above: 3 wings with a likely marking mistake.\n\n{flags}"
    )
  })
}

test "--picture saves an SVG, but not over the distances" with scenarios {
  with_file(triangles, () => {
    expect run_command("in.csv --picture out.svg").exit_code == 0
    expect read_file("out.svg") is some(svg)
      and svg.starts_with("<svg")
      and svg.ends_with("</svg>\n")
    expect run_command("in.csv --picture out --distances ./out").exit_code == 2
    expect read_file("out") is some(saved) and saved.starts_with("wing_a,")
  })
}

test "--zones can't name a column that has a use of its own" with scenarios {
  with_file(triangles, () => {
    expect run_command("in.csv --zones {each("wing", "Colony", "DISTRICT", "x1", "Y3", "y20")}")
      == CommandResult {
        exit_code: 2,
        stderr: "beewings: --zones: can't be wing, colony, district or a coordinate (see --help)\n",
      }

    expect run_command("in.csv --zones x")
      == CommandResult { exit_code: 1, stderr: "beewings: line 1: there's no column named x\n" }
  })
}

test "zones are listed before the mistakes, even one that has no wings left" with scenarios {
  text = """
    wing,colony,district,zone,x1,y1,x2,y2,x3,y3
    1,a,Kabale,Hills,0,0,400,0,0,300
    2,a,Kabale,Hills,0,0,402,0,1,300
    1,b,Kisoro,Hills,0,0,400,2,0,304
    1,c,Jinja,Lake,0,0,400,0,0,-300
    """
  expected = """
    No districts were compared. That takes two districts with 5 colonies each.

    Zone   Districts  Colonies  Wings  Distance between its districts
    Hills          2         2      3                          0.0067
    Lake           0         0      0                               -

    No verdict for zone Hills: it has 2 districts, and needs 4.
    No verdict for zone Lake: it has 0 districts, and needs 4.

    No zones were compared. That takes two zones with 4 districts each.

    Left out of everything above: 1 wing
    """
  with_file(text, () => {
    expect run_command("in.csv --zones zone --skip-flagged").stdout.contains(expected)
  })
}

// Returns all that a run prints and saves.
fn outputs(text: Str, options: Str) -> (CommandResult, Text?, Text?) {
  write_file("in.csv", text)
  printed = run_command("in.csv --picture out.svg --distances out.csv {options}")
  (printed, read_file("out.svg"), read_file("out.csv"))
}

test "a remark changes no answer, and counts as a line" with scenarios {
  text = "<>\n" + triangles.replace("\n", "\n<>\n") + "\n<>"
  remark = each("# Marked in March", "  # The label says;\"hill, west", `"# Kabale, again",,,`)
  options = each("", "--skip-flagged")
  with_file("", () => {
    found = outputs(text.replace("<>", remark), options)
    expect found == outputs(text.replace("<>", ""), options)
    expect found.0.stdout.contains("   6  2     a       Hills     the same markings as line 4\n")
  })
}

test "a refusal counts the remarks as lines" with scenarios {
  header = triangles.cut('\n').0
  (text, problem) = each(
    ("# a\n# b", "line 1: there's no column named wing"),
    ("# a\n{header}\n# b\n", "line 2: there are no wings below the header"),
    ("# a\n{header}\n# b\n1,a\n", "line 4: a row has a different number of cells than the header"),
    (
      "# a\n{triangles}\n# b\n2,b,Hills,0,0,3,0,0,5",
      "line 7: colony b is in Hills here, but in Lake on line 5",
    ),
  )
  with_file(text, () => {
    expect run_command("in.csv") == CommandResult { exit_code: 1, stderr: "beewings: {problem}\n" }
  })
}

test "a wing whose row begins with # isn't left out without a word" with scenarios {
  with_file("", () => {
    found = outputs("# a\n{triangles}\n#2,b,Lake,0,0,3,0,0,5\n", "")
    var expected = outputs("\n{triangles}\n\n", "")
    expected.0.stderr = "beewings: line 6: this looks like a wing, but was left out as a remark\n"
    expect found == expected
  })
}

// Any of the rows may begin with #, as they do if the first column has numbers such as #1.
test "a file that's refused for what its remarks hid is told their lines" with scenarios {
  (separator, quote) = (each(",", ";", "\t", "|"), each("", "\""))
  (hides_header, hides_wings) = each((true, false), (false, true), (true, true))
  header =
    "{if hides_header { "#" } else { "n" }},{quote}Wing{quote}, colony,DISTRICT,x1,y1,x2,y2,x3,y3"
  wing = "{if hides_wings { "#" } else { "" }}1,w,a,Hills,0,0,4,0,0,3"
  text = "# By wing, colony and district\n{header}\n\n{wing}\n# Hives 1, 2, 3\n{wing}\n"
  like_header = "this looks like the header, but was left out as a remark"
  like_wing = "this looks like a wing, but was left out as a remark"
  lines: List<Text> = if hides_header {
    ["{if hides_wings { 1 } else { 4 }}: there's no column named wing", "2: {like_header}"]
  } else {
    ["2: there are no wings below the header", "4: {like_wing}", "6: {like_wing}"]
  }

  with_file(text.replace(",", separator), () => {
    expect run_command("in.csv") == CommandResult {
      exit_code: 1,
      stderr: lines.map(line => "beewings: line {line}\n").join(""),
    }
  })
}

test "a remark is taken for the header if it's above it, and no column is named wing"
    with scenarios {
  hint = "beewings: line 1: this looks like the header, but was left out as a remark\n"
  (text, is_hinted) = each(
    ("# wing,colony,district\n1,a,Hills", true),
    ("\u{feff}\"#,district,colony,wing\",,\r\n1,a,Hills", true),
    ("#,wing,colony\n1,a,Hills", false),
    ("1,a,Hills\n#,wing,colony,district", false),
    ("#,wing,colony,district\nwing,hive,district", false),
    ("#,wing,colony,district\n{triangles.cut('\n').0}", false),
  )
  with_file(text, () => {
    refusal = run_command("in.csv")
    expect refusal.exit_code == 1 and refusal.stderr.ends_with(hint) == is_hinted
    expect refusal.stderr.count("\n") == 1 + Int(is_hinted)
  })
}
