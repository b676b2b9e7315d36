// Tells by its start whether a file that an output would replace holds markings. This is more
// lenient than reading them, since markings that need mending are worth keeping too.
import ./headers
import ./remarks
import ./rows

// A huge file may have no line breaks, so a row is judged as it stands once it's this long.
const longest_header = 1 << 20

// Returns none if it takes more of the file to tell.
pub fn has_markings(start: [u8], is_whole: Bool) -> Bool? {
  claim if is_whole { result is not none }

  (bytes, passed_over) = remarks.take_out(utf16_as_ascii(start))
  lines = bytes.split('\n').list()
  (first, end) = first_row(lines)
  row = rows.joined(lines[first..end])
  if not is_whole and end == lines.size and row.size < longest_header { return none }
  if headers.is_like_header(row) { return true }

  // The header may have been taken for a remark, if it begins with #.
  above = passed_over.filter(remark => remark.line <= end).map(remark => remark.text)
  above.any(line => headers.is_like_header(line))
    and (above + [row]).any(line => rows.is_like_wing(line, headers.min_junctions))
}

// Returns the lines of the first row that has a cell that isn't empty, or else of the last row.
fn first_row(lines: [[u8]]) -> (Size, Size) {
  var first: Size = 0
  loop {
    end = rows.row_end(lines, first)
    names = headers.column_names(rows.joined(lines[first..end]))
    if end == lines.size or names.any(name => not name.is_empty()) { return (first, end) }
    first = end
  }
}

// A spreadsheet may save UTF-16, which has a zero beside each ASCII character. Dropping the
// zeros is enough to read the names of its columns. Any other file is returned as it is.
fn utf16_as_ascii(start: [u8]) -> List<u8> {
  wide = start.strip_prefix([0xFF, 0xFE]) else start.strip_prefix([0xFE, 0xFF]) else return start
  wide.filter(byte => byte != 0)
}
