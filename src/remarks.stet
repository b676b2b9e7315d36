// Empties the lines of the user's file that are remarks, before anything else reads it. So a remark
// is passed over just as an empty line is, and every line keeps its number.
import unicode
import ./markings { min_junctions }

const byte_order_mark = "\u{feff}"
const separators = ascii_set(",;\t|")
const padding = ascii_set(" \r\n\"")

// No number has one of these, but 1e3 is a number.
const letters = ascii_set_where(c => c.is_letter() and c is not 'e' | 'E')

// One line of a remark.
pub data Remark { line: Int, text: List<u8> }

// Returns the file with its remarks emptied, and those remarks.
pub fn take_out(take file: List<u8>) -> (List<u8>, List<Remark>) {
  if not file.has('#') { return (file, []) }
  var lines = file.split('\n').list()
  remarks = empty_remarks(edit lines)
  if remarks.is_empty() { return (file, []) }
  (joined(lines), remarks)
}

fn empty_remarks(edit lines: [[u8]]) -> List<Remark> {
  // Each line stays in its place. It's left as it was, or else it's emptied and listed.
  claim every at in 0..lines.size { is_kept_or_listed(old lines[at], lines[at], at + 1, result) }

  var remarks = List<Remark>(), start = 0
  while start < lines.size {
    invariant every i in 0..lines.size { is_kept_or_listed(old lines[i], lines[i], i + 1, remarks) }

    is_typed = opening(lines[start]).starts_with("#")
    end = if is_typed { start + 1 } else { row_end(lines, start) }
    if is_typed or is_quoted_remark(lines[start..end]) {
      for at in start..end {
        invariant every i in 0..lines.size {
          is_kept_or_listed(old lines[i], lines[i], i + 1, remarks)
        }

        remarks.push(Remark { line: at + 1, text: lines[at] })
        lines[at] = []
      }
    }

    start = end
  }

  remarks
}

spec fn is_kept_or_listed(before: [u8], after: [u8], line: Int, remarks: [Remark]) -> Bool {
  after == before or (after.is_empty() and remarks.has(Remark { line, text: before }))
}

// A spreadsheet saves a remark as a quoted first cell, with nothing in the cells after it.
fn is_quoted_remark(row: [[u8]]) -> Bool {
  inside = opening(row[0]).strip_prefix("\"") else return false
  if not opening(inside).starts_with("#") { return false }

  // A stray quote may have run on over wings, so such a row is left to be refused.
  if row[1..].any(line => is_like_wing(line, min_junctions)) { return false }
  whole = joined(row)
  after = after_closing_quote(opening(whole)[1..]) else return false
  cells(after).all(cell => is_empty_cell(cell))
}

// `rest` starts inside a quoted cell, where two quotes stand for one.
fn after_closing_quote(rest: [u8]) -> [u8]? {
  var after = rest
  loop {
    after = try after.cut('"').1
    after = after.strip_prefix("\"") else return after
  }
}

// This leaves out the empty cells at the end, of which a spreadsheet writes dozens.
fn cells(line: [u8]) -> List<[u8]> { line.trim_end_chars(separators).split_in(separators) }

fn is_empty_cell(cell: [u8]) -> Bool {
  text = cell.trim()
  (text.strip_prefix("\"")?.strip_suffix("\"") else text).trim().is_empty()
}

// Returns the line from the first thing that the user sees on it.
fn opening(line: [u8]) -> [u8] {
  (line.strip_prefix(byte_order_mark) else line).trim_start_chars(" ")
}

// A row goes on to the next line while a quote is open. Quotes inside a cell come in twos, and a
// row that breaks that rule gets the file refused.
pub fn row_end(lines: [[u8]], start: Size) -> Size {
  var quotes = 0
  for at in start..lines.size {
    quotes += count_quotes(lines[at])
    if quotes % 2 == 0 { return at + 1 }
  }

  lines.size
}

simd fn count_quotes(line: [u8]) -> Int {
  var count = 0
  for byte in line { count += Int(byte == '"') }
  count
}

pub fn joined(lines: [[u8]]) -> List<u8> {
  var bytes = List<u8>()
  bytes.reserve_exact(lines.sum(line => line.size) + lines.size)
  for at, line in lines {
    if at > 0 { bytes.push('\n') }
    bytes.extend(line)
  }

  bytes
}

// This counts every cell that could be read as a coordinate, whatever the file's separator, and a
// few that couldn't, such as dates.
fn count_numbers(line: [u8]) -> Int {
  cells(line).count(cell => {
    cell.find_in(letters) is none and cell.any(byte => byte.is_digit())
  })
}

// Just over half of a wing's coordinates are enough, so that a typo can't hide it.
pub fn is_like_wing(line: [u8], junction_count: Size) -> Bool {
  count_numbers(line) > junction_count
}

// A wing's row may begin with # too, as it does for a wing called #3, and no wing may be left out
// unless the user is told.
pub fn lines_like_wings(remarks: [Remark], junction_count: Size) -> List<Int> {
  claim every remark in remarks {
    if count_numbers(remark.text) > junction_count { result.has(remark.line) }
  }

  remarks.filter(remark => is_like_wing(remark.text, junction_count)).map(remark => remark.line)
}

// Returns the cells as the names of columns, whatever the separator, and without a # before them.
pub fn column_names(row: [u8]) -> List<Text> {
  names = cells(opening(row).trim_start_chars(padding).trim_start_chars("#"))
  names.map(name => unicode.name_key(name.trim_chars(padding).utf8_lossy()))
}

pub fn is_like_header(row: [u8]) -> Bool {
  names = column_names(row)
  names.has("wing") and names.has("colony") and names.has("district")
}

// A header may begin with # too, as it does if its first column numbers the rows.
pub fn lines_like_headers(remarks: [Remark], above: Int?) -> List<Int> {
  remarks
    .filter(
      remark => (above is not some(line) or remark.line < line) and is_like_header(remark.text)
    )
    .map(remark => remark.line)
}
