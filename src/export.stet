// Writes every pair's distance as a CSV.
import csv
import io
import parallel
import ./pairs { Pairs, tile_size }
import ./shape { bundle_size }
import ./sheet { Wing }
import ./study { Study }

const header = "wing_a,colony_a,district_a,wing_b,colony_b,district_b,distance\n"

// The lines of this many wings are made at a time.
const batch_size = 3 * tile_size

// A distance has 9 decimal places, and is followed by a newline.
const number_size = 12

const unrounded = 1_000_000_000

// Names are copied this many bytes at a time, and what's copied past their end is written over.
const stride = 32

// The cells that name each wing, with a comma after them, are `bytes[ends[w]..ends[w + 1]]`.
type Names { bytes: List<u8>, ends: List<Size> }

// One core's room to work in. The first `size` bytes are lines that are waiting to be written.
type Buffer { rows: List<List<F64>>, bytes: List<u8>, size: Size = 0 }

pub fn write_distances(study: Study, add: fn([u8]) fails io.Error) {
  add(header)
  (names, pairs) = (Names.of(study), Pairs.of(study))
  var batch = new_batch(names)
  for first in 0..study.size() by batch_size {
    fill(edit batch, names, pairs, first)
    for buffer in batch { add(buffer.lines()) }
  }
}

// Writes the same, and makes the next lines in the meantime.
pub fn write_distances_ahead(study: Study, add: nonblocking fn([u8]) fails io.Error) {
  add(header)
  (names, pairs) = (Names.of(study), Pairs.of(study))
  var ready = new_batch(names), next = new_batch(names)
  for first in 0..study.size() by batch_size {
    _ = parallel.both_complete(
      () => for buffer in ready { add(buffer.lines()) },
      () => fill(edit next, names, pairs, first),
    )
    swap(edit ready, edit next)
  }

  for buffer in ready { add(buffer.lines()) }
}

fn new_batch(names: Names) -> List<Buffer> {
  sizes = List.filled_by(names.count(), wing => names.lines_size(wing))
  room = sizes.chunks(tile_size).list().map(tile => tile.sum()).max() else 0
  List.filled_by(batch_size / tile_size, _ => Buffer {
    rows: List.filled(tile_size, List.filled(names.count().round_up(bundle_size), 0.0)),
    bytes: List.filled(room + stride, 0),
  })
}

// Makes the lines of a batch of wings, with each wing before them.
fn fill(edit batch: [Buffer], names: Names, pairs: Pairs, first: Size) {
  batch.parallel_each((number, edit buffer) => {
    start = min(first + number * tile_size, names.count())
    end = min(start + tile_size, names.count())
    pairs.fill_rows(start, end, edit buffer.rows)
    buffer.size = 0
    for wing in start..end {
      write_lines(names, wing, buffer.rows[wing - start][..wing], edit buffer.bytes[buffer.size..])
      buffer.size += names.lines_size(wing)
    }
  })
}

fn Buffer.lines(self) -> [u8] { @bytes[..@size] }

fn Names.count(self) -> Size { @ends.size - 1 }

fn Names.lines_size(self, wing: Size) -> Size {
  @ends[wing] + wing * (@ends[wing + 1] - @ends[wing] + number_size)
}

// Each wing is on many lines, so its names are quoted just once.
fn Names.of(study: Study) -> Names {
  var names = Names { bytes: [], ends: [0] }
  for wing in 0..study.size() {
    names.bytes.extend("{name_cells(study.wing(wing))},")
    names.ends.push(names.bytes.size)
  }

  names.bytes.grow_by(stride, 0)
  names
}

fn name_cells(wing: Wing) -> Text {
  var writer = csv.Writer.for_people(',', line_ending: :lf)
  writer.write_row([wing.name, wing.colony, wing.district])
  writer.take_text().trim_suffix("\n")
}

simd fn write_lines(names: Names, wing: Size, squares: [F64], edit out: [u8]) {
  units = squares.map(square => billionths(square.sqrt()))
  (bytes, ends) = (names.bytes[..], names.ends[..=squares.size])
  (own, own_size) = (bytes[names.ends[wing]..], names.ends[wing + 1] - names.ends[wing])
  var at: Size = 0
  for other, count in units {
    at = write_name(bytes[ends[other]..], ends[other + 1] - ends[other], edit out, at)
    at = write_name(own, own_size, edit out, at)
    write_number(count, squares[other], edit out[at..][..number_size])
    at += number_size
  }
}

// Copies the first `size` bytes of `name` to `at`, and returns where they end.
inline fn write_name(name: [u8], size: Size, edit out: [u8], at: Size) -> Size {
  out[at..][..stride].copy_from(name[..stride])
  if size > stride { out[at..][..size].copy_from(name[..size]) }
  at + size
}

// Rounds a distance to billionths. The product is off by less than 1e-7, so it can only round the
// wrong way if it's nearly a tie. That gives `unrounded`, as does a distance of 1.
inline fn billionths(distance: F64) -> u32 {
  scaled = distance * 1e9
  nearest = scaled.round_half_even()
  u32(
    (if (scaled - nearest).abs() < 0.499_999 { nearest } else { 1e9 }).to_int_clamped(0, unrounded)
  )
}

// Writes what `to_fixed(9)` gives for the root of `square`, and a newline.
inline fn write_number(units: u32, square: F64, edit out: [u8]) {
  require out.size == number_size

  if units < unrounded {
    (out[0], out[1], out[2]) = ('0', '.', u8('0' + units / 100_000_000))
    out.store_le32(3, four_digits[units / 10_000 % 10_000])
    out.store_le32(7, four_digits[units % 10_000])
  } else {
    out[..number_size - 1].copy_from(square.sqrt().to_fixed(9).bytes)
  }

  out[number_size - 1] = '\n'
}

const four_digits: List<u32> = List.filled_by(10_000, n => n.zero_pad(4).bytes.load_le32(0))
