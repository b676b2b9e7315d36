// Reads rows on all cores, if the file is simple: each row is on one line, no cell has a quote
// inside it, and nothing is wrong. Any other file is left to markings.stet, which says what's
// wrong.
import parallel
import unicode
import ./shape { Point, origin }
import ./sheet { Names, Sheet }

// What a column holds. `x` and `y` have their junction.
pub type Role = wing | colony | district | zone | x(Size) | y(Size) | ignored

pub data Layout { separator: u8, roles: List<Role>, junction_count: Size }

// Every number with this many digits is exactly a float.
const exact_digits = 15

// `body` is the text below the header, and starts on `first_line`. It's read in pieces of about
// `piece_size` bytes, and there's a sheet for each.
pub fn read(body: Str, first_line: Int, layout: Layout, piece_size: Size) -> List<Sheet>? {
  var pieces = List<Str>(), start = 0
  while start < body.size {
    least = min(start + piece_size, body.size)
    end = min(least + body.bytes[least..].find_or_end('\n') + 1, body.size)
    pieces.push(body[start..end])
    start = end
  }

  var first_lines: List<Int> = [first_line]
  for at, count in parallel.map(pieces, piece => line_breaks(piece)) {
    first_lines.push(first_lines[at] + count)
  }

  found = parallel.filled_by(pieces.size, at => {
    read_piece(pieces[at], layout, first_lines[at], first_lines[at + 1])
  })

  var sheets = List<Sheet>()
  for sheet in take found { sheets.push(try sheet) }
  sheets
}

simd fn line_breaks(bytes: [u8]) -> Int {
  var count = 0
  for byte in bytes { count += Int(byte == '\n') }
  count
}

fn read_piece(piece: Str, layout: Layout, first_line: Int, last_line: Int) -> Sheet? {
  var sheet = Sheet(layout.junction_count), marks = List.filled(layout.junction_count, origin)

  // A row takes at least a byte for each cell, so blank lines can't reserve much.
  sheet.reserve(min(last_line - first_line + 1, piece.size / layout.roles.size))
  var start = 0, line = first_line
  while start < piece.size {
    end = start + piece.bytes[start..].find_or_end('\n')
    has_cr = start < end < piece.size and piece[end - 1] == '\r'
    row = piece[start..end - Int(has_cr)]
    if not is_blank(row, layout) {
      names = try read_row(row, layout, edit marks)
      if not sheet.add(names, line, marks) { return none }
    }

    (start, line) = (end + 1, line + 1)
  }

  sheet
}

fn is_blank(row: Str, layout: Layout) -> Bool {
  row.is_empty()
    or (row.size == layout.roles.size - 1 and row.bytes.all(byte => byte == layout.separator))
}

// Fills in `marks`, and returns the row's names.
fn read_row(row: Str, layout: Layout, edit marks: [Point]) -> Names? {
  var name = row[..0], colony = row[..0], district = row[..0], zone: Str? = none, at = 0
  for role in layout.roles {
    if at > row.size { return none }
    match role {
      :x(junction) => marks[junction].x = try number(row, layout.separator, edit at)
      :y(junction) => marks[junction].y = try number(row, layout.separator, edit at)
      :wing => name = unicode.trim(try cell(row, layout.separator, edit at))
      :colony => colony = unicode.trim(try cell(row, layout.separator, edit at))
      :district => district = unicode.trim(try cell(row, layout.separator, edit at))
      :zone => zone = unicode.trim(try cell(row, layout.separator, edit at))
      :ignored => _ = try cell(row, layout.separator, edit at)
    }
  }

  if at <= row.size or name.is_empty() or colony.is_empty() or district.is_empty() { return none }
  if zone == "" { return none }
  Names { wing: name, colony, district, zone }
}

// Like `cell`, but for a coordinate.
inline fn number(row: Str, separator: u8, edit at: Int) -> F64? {
  var end = at, digits = 0
  while end < row.size and row[end].is_digit() and end - at < exact_digits {
    digits = 10 * digits + (row[end] - '0')
    end += 1
  }

  if end > at and (end == row.size or row[end] == separator) {
    at = end + 1
    return F64(digits)
  }

  found = try unicode.trim(try cell(row, separator, edit at)).to_float()
  if found.is_finite() { found } else { none }
}

// Returns the cell that starts at `at`, and moves to the next, or past the end of the row.
fn cell(row: Str, separator: u8, edit at: Int) -> Str? {
  is_quoted = at < row.size and row[at] == '"'
  start = at + Int(is_quoted)
  var end = start
  while end < row.size and row[end] != '"' and (is_quoted or row[end] != separator) {
    if row[end] == '\r' { return none }
    end += 1
  }

  if is_quoted and end == row.size { return none }
  after = end + Int(is_quoted)
  if after < row.size and row[after] != separator { return none }
  at = after + 1
  row[start..end]
}
