// Empties the lines of the user's file that are remarks, before anything else reads it. So a remark
// is passed over just as an empty line is, and every line keeps its number. Also finds the remarks
// that may have been meant as wings or as the header.
import ./headers { Header, is_like_header, min_junctions }
import ./rows { cells, count_numbers, is_like_wing, joined, opening, row_end }

// One line of a remark.
pub data Remark { line: Int, text: List<u8> }

// Returns the file with its remarks emptied, and those remarks.
pub fn take_out(take file: List<u8>) -> (List<u8>, List<Remark>) {
  if not file.has('#') { return (file, []) }
  var lines = file.split('\n').list()
  remarks = empty_remarks(edit lines)
  if remarks.is_empty() { return (file, []) }
  (joined(lines), remarks)
}

fn empty_remarks(edit lines: [[u8]]) -> List<Remark> {
  // Each line stays in its place. It's left as it was, or else it's emptied and listed.
  claim every at in 0..lines.size { is_kept_or_listed(old lines[at], lines[at], at + 1, result) }

  var remarks = List<Remark>(), start = 0
  while start < lines.size {
    invariant every i in 0..lines.size { is_kept_or_listed(old lines[i], lines[i], i + 1, remarks) }

    is_typed = opening(lines[start]).starts_with("#")
    end = if is_typed { start + 1 } else { row_end(lines, start) }
    if is_typed or is_quoted_remark(lines[start..end]) {
      for at in start..end {
        invariant every i in 0..lines.size {
          is_kept_or_listed(old lines[i], lines[i], i + 1, remarks)
        }

        remarks.push(Remark { line: at + 1, text: lines[at] })
        lines[at] = []
      }
    }

    start = end
  }

  remarks
}

spec fn is_kept_or_listed(before: [u8], after: [u8], line: Int, remarks: [Remark]) -> Bool {
  after == before or (after.is_empty() and remarks.has(Remark { line, text: before }))
}

// A spreadsheet saves a remark as a quoted first cell, with nothing in the cells after it.
fn is_quoted_remark(row: [[u8]]) -> Bool {
  inside = opening(row[0]).strip_prefix("\"") else return false
  if not opening(inside).starts_with("#") { return false }

  // A stray quote may have run on over wings, so such a row is left to be refused.
  if row[1..].any(line => is_like_wing(line, min_junctions)) { return false }
  whole = joined(row)
  after = after_closing_quote(opening(whole)[1..]) else return false
  cells(after).all(cell => is_empty_cell(cell))
}

// `rest` starts inside a quoted cell, where two quotes stand for one.
fn after_closing_quote(rest: [u8]) -> [u8]? {
  var after = rest
  loop {
    after = try after.cut('"').1
    after = after.strip_prefix("\"") else return after
  }
}

fn is_empty_cell(cell: [u8]) -> Bool {
  text = cell.trim()
  (text.strip_prefix("\"")?.strip_suffix("\"") else text).trim().is_empty()
}

pub table Likeness | words: Str {
  wing             | "a wing"
  header           | "the header"
}

// The remark on this line may not have been meant as one.
pub data Warning { line: Int, likeness: Likeness }

// A wing's row may begin with # too, as it does for a wing called #3, and no wing may be left out
// unless the user is told.
pub fn wing_warnings(remarks: [Remark], junction_count: Size) -> List<Warning> {
  claim every remark in remarks {
    if count_numbers(remark.text) > junction_count {
      result.has(Warning { line: remark.line, likeness: :wing })
    }
  }

  remarks
    .filter(remark => is_like_wing(remark.text, junction_count))
    .map(remark => Warning { line: remark.line, likeness: :wing })
}

// A header may begin with # too, as it does if its first column numbers the rows. Then `found` is
// some later row, or has no names if there's none.
pub fn header_warnings(remarks: [Remark], found: Header) -> List<Warning> {
  if found.is_recognized() { return [] }
  remarks
    .filter(
      remark => (found.names.is_empty() or remark.line < found.line) and is_like_header(remark.text)
    )
    .map(remark => Warning { line: remark.line, likeness: :header })
}
