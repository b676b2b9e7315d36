// Reads the user's file: a CSV with the columns wing, colony, district, x1, y1, x2, y2 and so on.
import csv
import unicode
import ./headers { Columns, Header, ZoneColumn, separator_of }
import ./remarks { Remark, Warning }
import ./rows { next_row }
import ./shape { Point }
import ./sheet { Names, Sheet, Wing }
import ./simple_rows { Layout, Role }
import ./study { Study }

// `warnings` point to the remarks that may hold what the file is missing.
pub data Problem { line: Int, message: Text, warnings: List<Warning> = [] }

pub fn as_text(bytes: [u8]) -> Str fails Problem {
  if bytes.utf8() is some(text) { return text }
  at = bytes.find_invalid_utf8() else panic("the bytes aren't UTF-8")
  line = 1 + bytes[..at].count(byte => byte == '\n')
  fail Problem { line, message: "this isn't UTF-8 text. Save the file as CSV UTF-8" }
}

// `passed_over` are the remarks that were taken out of the text.
pub fn read(text: Str, zones: ZoneColumn? = none, passed_over: [Remark] = []) -> Study
    fails Problem {
  read_simple(text, zones: zones) else read_any(text, zones, passed_over)
}

// Returns none unless the file is simple, and has no problem.
fn read_simple(text: Str, piece_size: Size = 1 << 17, zones: ZoneColumn? = none) -> Study? {
  separator = separator_of(text)
  var reader = csv.reader(text, separator)
  header = Header.read(edit reader) catch _ { return none }
  if reader.row.any(name => name.has('\n')) { return none }
  columns = header.columns(zones) catch _ { return none }

  var roles = List.filled(header.names.size, Role.ignored)
  roles[columns.wing] = :wing
  roles[columns.colony] = :colony
  roles[columns.district] = :district
  if columns.zone is some(zone) { roles[zone] = :zone }
  for junction, (x, y) in columns.junctions {
    roles[x] = :x(junction)
    roles[y] = :y(junction)
  }

  layout = Layout { separator, roles, junction_count: columns.junctions.size }
  var body = text
  for _ in 0..header.line { body = try body.cut('\n').1 }
  sheets = try simple_rows.read(body, header.line + 1, layout, piece_size)
  if sheets.all(sheet => sheet.size() == 0) { return none }
  Study.of(sheets)
}

fn read_any(text: Str, zones: ZoneColumn? = none, passed_over: [Remark] = []) -> Study
    fails Problem {
  sheet = read_rows(text, zones, passed_over) catch csv.ParseError(e) {
    fail Problem { line: e.line, message: "{e.kind.message()}" }
  }

  if Study.of([sheet]) is some(study) { return study }
  check_names(sheet)
  panic("only a clash of names keeps wings from being grouped")
}

fn read_rows(text: Str, zones: ZoneColumn?, passed_over: [Remark]) -> Sheet {
  separator = separator_of(text)
  var reader = csv.reader(text, separator)
  header = Header.read(edit reader)
  columns = header.columns(zones) catch bad {
    warnings = remarks.header_warnings(passed_over, header)
    fail Problem { line: header.line, message: bad.message, warnings }
  }

  check_quotes(reader.row, separator, header.line)

  var sheet = Sheet(columns.junctions.size)
  while next_row(edit reader) {
    if reader.row.size != header.names.size {
      fail csv.ParseError { line: reader.line, kind: :wrong_cell_count }
    }

    check_quotes(reader.row, separator, reader.line)
    Row { header: header.names, cells: reader.row, line: reader.line }.add_to(edit sheet, columns)
  }

  if sheet.size() == 0 {
    warnings = remarks.wing_warnings(passed_over, sheet.junction_count)
    fail Problem { line: header.line, message: "there are no wings below the header", warnings }
  }

  sheet
}

// A stray quote, such as a ditto mark, opens a cell that runs on to the next one. That's valid CSV,
// but the rows in between are lost. Unlike a note of several lines, it has a whole row's
// separators.
fn check_quotes(cells: [Text], separator: u8, line: Int) {
  hidden =
    cells.sum(cell => if cell.has('\n') { cell.bytes.count(byte => byte == separator) } else { 0 })
  if hidden >= cells.size - 1 {
    fail Problem { line, message: "a quote isn't closed on this line, and hides the rows below it" }
  }
}

type Row { header: [Text], cells: [Text], line: Int }

fn Row.add_to(self, edit sheet: Sheet, columns: Columns) {
  names = Names {
    wing: @text(columns.wing),
    colony: @text(columns.colony),
    district: @text(columns.district),
    zone: if columns.zone is some(zone) { @text(zone) } else { none },
  }

  marks = columns.junctions.map(((x, y)) => Point { x: @number(x), y: @number(y) })
  if not sheet.add(names, @line, marks) {
    fail Problem { line: @line, message: "all of the junctions are on one spot" }
  }
}

fn Row.text(self, column: Size) -> Str {
  text = unicode.trim(@cells[column])
  if text.is_empty() {
    fail Problem { line: @line, message: "{@header[column]} is empty" }
  }

  text
}

fn Row.number(self, column: Size) -> F64 {
  text = @text(column)
  if text.to_float() is some(number) and number.is_finite() { return number }
  fail Problem { line: @line, message: "{@header[column]} isn't a number: {text}" }
}

// A colony that's listed in two districts would be split up by the shuffles, and count twice. So
// would a district that's in two zones.
fn check_names(sheet: Sheet) {
  var first_of_colony = Map<Text, Size>(), first_of_district = Map<Text, Size>()
  var lines = Map<(Text, Text), Int>()
  for at in 0..sheet.size() {
    wing = sheet.wing(at)
    (colony, district) = (unicode.name_key(wing.colony), unicode.name_key(wing.district))
    first = sheet.wing(first_of_colony.get_or_insert(colony, at))
    if unicode.name_key(first.district) != district {
      message = "colony {wing.colony} is in {wing.district} here, "
        + "but in {first.district} on line {first.line}"
      fail Problem { line: wing.line, message }
    }

    check_zone(wing, sheet.wing(first_of_district.get_or_insert(district, at)))
    first_line = lines.get_or_insert((colony, unicode.name_key(wing.name)), wing.line)
    if first_line != wing.line {
      message = "wing {wing.name} of colony {wing.colony} is already on line {first_line}"
      fail Problem { line: wing.line, message }
    }
  }
}

// `first` is the first wing of the same district.
fn check_zone(wing: Wing, first: Wing) {
  (some(here), some(there)) = (wing.zone, first.zone) else return
  if unicode.name_key(here) != unicode.name_key(there) {
    message = "district {wing.district} is in {here} here, but in {there} on line {first.line}"
    fail Problem { line: wing.line, message }
  }
}
