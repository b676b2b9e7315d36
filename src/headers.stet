// What a header is: the columns that it has to name, and how a row is known for one.
import csv
import unicode
import ./rows

// Any two marks have the same shape.
pub const min_junctions = 3

// Every header has these columns, beside the coordinates x1, y1, x2, y2 and so on.
type NameColumn = wing | colony | district

// The name of the column that gives each district's zone.
pub type ZoneColumn = Text
  where not has_own_use(it), "can't be wing, colony, district or a coordinate"

fn has_own_use(column: Str) -> Bool {
  name = unicode.name_key(column)
  NameColumn.from_name(name) is not none or is_coordinate(name)
}

fn is_coordinate(name: Str) -> Bool {
  digits = name.strip_prefix("x") else name.strip_prefix("y") else return false
  digits.parse_digits(10) is not none
}

// The file's first row. `names` are in the form in which they're compared, and a file with no rows
// has none.
pub data Header { names: List<Text>, line: Int }

pub fn Header.read(edit reader: csv.Reader) -> Header {
  if not rows.next_row(edit reader) { return Header { names: [], line: 1 } }
  Header { names: reader.row.map(name => unicode.name_key(name)), line: reader.line }
}

// A row with a column named wing was meant as the header, whatever else is wrong with it. Any other
// may be a row of data, or have been split at the wrong separator.
pub fn Header.is_recognized(self) -> Bool { @names.has(NameColumn.wing.name) }

// Only the right separator gives a header that's recognized. A guess by the rows can be misled by
// their notes, so it only serves to say what's wrong with a file.
pub fn separator_of(text: Str) -> csv.Separator {
  for separator in rows.separators {
    var reader = csv.reader(text, separator)
    header = Header.read(edit reader) catch _ { continue }
    if header.is_recognized() { return separator }
  }

  csv.guess_separator(text)
}

// Where each value is in a row. `junctions` has the x column and the y column of each.
pub data Columns {
  wing: Size,
  colony: Size,
  district: Size,
  zone: Size?,
  junctions: List<(Size, Size)>,
}

// A column is missing, or is there twice.
pub data BadColumn { message: Text }

pub fn Header.columns(self, zones: ZoneColumn?) -> Columns {
  var columns = Columns {
    wing: @find(NameColumn.wing.name),
    colony: @find(NameColumn.colony.name),
    district: @find(NameColumn.district.name),
    zone: zones.map(name => @find(unicode.name_key(name))),
    junctions: [],
  }

  // Counting the columns first means that a gap in their numbers is reported.
  count = max(@names.count(name => is_coordinate(name)).ceil_div(2), min_junctions)
  for number in 1..=count {
    columns.junctions.push((@find("x{number}"), @find("y{number}")))
  }

  columns
}

fn Header.find(self, name: Str) -> Size {
  if @names.count(each => each == name) > 1 {
    fail BadColumn { message: "there's more than one column named {name}" }
  }

  @names.find_where(each => each == name)
    else fail BadColumn { message: "there's no column named {name}" }
}

const padding = ascii_set(" \r\n\"")

// Returns the cells as the names of columns, whatever the separator, and without a # before them.
pub fn column_names(row: [u8]) -> List<Text> {
  names = rows.cells(rows.opening(row).trim_start_chars(padding).trim_start_chars("#"))
  names.map(name => unicode.name_key(name.trim_chars(padding).utf8_lossy()))
}

// This is for a row that isn't being read as CSV, such as a remark or the start of an old output.
pub fn is_like_header(row: [u8]) -> Bool {
  names = column_names(row)
  NameColumn.all.all(column => names.has(column.name))
}
