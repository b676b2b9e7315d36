// Splits the user's file into rows and cells. Except for `next_row`, this works on bytes that may
// not be valid CSV, and before the file's separator is known.
import csv

pub const separators: List<csv.Separator> = [',', ';', '\t', '|']
const any_separator = ascii_set_where(c => separators.any(separator => separator == c))

const byte_order_mark = "\u{feff}"

// No number has one of these, but 1e3 is a number.
const letters = ascii_set_where(c => c.is_letter() and c is not 'e' | 'E')

// Passes over rows of empty cells, which spreadsheets often write. Returns false at the end.
pub fn next_row(edit reader: csv.Reader) -> Bool {
  while reader.next() {
    if not reader.row.all(cell => cell.is_blank()) { return true }
  }

  false
}

// This leaves out the empty cells at the end, of which a spreadsheet writes dozens.
pub fn cells(line: [u8]) -> List<[u8]> {
  line.trim_end_chars(any_separator).split_in(any_separator)
}

// Returns the line from the first thing that the user sees on it.
pub fn opening(line: [u8]) -> [u8] {
  (line.strip_prefix(byte_order_mark) else line).trim_start_chars(" ")
}

// A row goes on to the next line while a quote is open. Quotes inside a cell come in twos, and a
// row that breaks that rule gets the file refused.
pub fn row_end(lines: [[u8]], start: Size) -> Size {
  var quotes = 0
  for at in start..lines.size {
    quotes += count_quotes(lines[at])
    if quotes % 2 == 0 { return at + 1 }
  }

  lines.size
}

simd fn count_quotes(line: [u8]) -> Int {
  var count = 0
  for byte in line { count += Int(byte == '"') }
  count
}

pub fn joined(lines: [[u8]]) -> List<u8> {
  var bytes = List<u8>()
  bytes.reserve_exact(lines.sum(line => line.size) + lines.size)
  for at, line in lines {
    if at > 0 { bytes.push('\n') }
    bytes.extend(line)
  }

  bytes
}

// This counts every cell that could be read as a coordinate, whatever the file's separator, and a
// few that couldn't, such as dates.
pub fn count_numbers(line: [u8]) -> Int {
  cells(line).count(cell => {
    cell.find_in(letters) is none and cell.any(byte => byte.is_digit())
  })
}

// Just over half of a wing's coordinates are enough, so that a typo can't hide it.
pub fn is_like_wing(line: [u8], junction_count: Size) -> Bool {
  count_numbers(line) > junction_count
}
