// Writes every pair's distance as a CSV.
import csv
import io
import ./pairs { Pairs, tile_size }
import ./sheet { Wing }
import ./study { Study }

// A distance has 9 decimal places, and is followed by a newline.
const number_size = 12

const unrounded = 1_000_000_000

// Names are copied this many bytes at a time, and what's copied past their end is written over.
const stride = 32

// The cells that name each wing, with a comma after them, are `bytes[ends[w]..ends[w + 1]]`.
type Names { bytes: List<u8>, ends: List<Size> }

// One core's room to work in. The first `size` bytes are lines that are waiting to be written.
type Buffer { rows: List<List<F64>>, bytes: List<u8> = [], size: Size = 0 }

pub fn write_distances(study: Study, add: fn([u8]) fails io.Error) {
  add("wing_a,colony_a,district_a,wing_b,colony_b,district_b,distance\n")
  (names, pairs) = (Names.of(study), Pairs.of(study))
  var buffers = List.filled(4, Buffer { rows: List.filled(tile_size, List<F64>()) })
  for top in 0..study.size() by buffers.size * tile_size {
    buffers.parallel_each((number, edit buffer) => {
      first = min(top + number * tile_size, study.size())
      buffer.fill(names, pairs, first, min(first + tile_size, study.size()))
    })

    for buffer in buffers { add(buffer.bytes[..buffer.size]) }
  }
}

fn Buffer.fill(edit self, names: Names, pairs: Pairs, first: Size, end: Size) {
  pairs.fill_rows(first, end, edit @rows)
  @size = 0
  for wing in first..end {
    own_size = names.ends[wing + 1] - names.ends[wing]
    size = names.ends[wing] + wing * (own_size + number_size)
    @bytes.grow_to(@size + size + stride, 0)
    write_lines(names, wing, @rows[wing - first][..wing], edit @bytes[@size..])
    @size += size
  }
}

// Each wing is on many lines, so its names are quoted just once.
fn Names.of(study: Study) -> Names {
  var names = Names { bytes: [], ends: [0] }
  for wing in 0..study.size() {
    names.bytes.extend("{name_cells(study.wing(wing))},")
    names.ends.push(names.bytes.size)
  }

  names.bytes.grow_by(stride, 0)
  names
}

fn name_cells(wing: Wing) -> Text {
  var writer = csv.Writer.for_people(',', line_ending: :lf)
  writer.write_row([wing.name, wing.colony, wing.district])
  writer.take_text().trim_suffix("\n")
}

simd fn write_lines(names: Names, wing: Size, squares: [F64], edit out: [u8]) {
  units = squares.map(square => billionths(square.sqrt()))
  (bytes, ends) = (names.bytes[..], names.ends[..=squares.size])
  (own, own_size) = (bytes[names.ends[wing]..], names.ends[wing + 1] - names.ends[wing])
  var at: Size = 0
  for other, count in units {
    at = write_name(bytes[ends[other]..], ends[other + 1] - ends[other], edit out, at)
    at = write_name(own, own_size, edit out, at)
    write_number(count, squares[other], edit out[at..][..number_size])
    at += number_size
  }
}

// Copies the first `size` bytes of `name` to `at`, and returns where they end.
inline fn write_name(name: [u8], size: Size, edit out: [u8], at: Size) -> Size {
  out[at..][..stride].copy_from(name[..stride])
  if size > stride { out[at..][..size].copy_from(name[..size]) }
  at + size
}

// Rounds a distance to billionths. The product is off by less than 1e-7, so it can only round the
// wrong way if it's nearly a tie. That gives `unrounded`, as does a distance of 1.
inline fn billionths(distance: F64) -> u32 {
  scaled = distance * 1e9
  nearest = scaled.round_half_even()
  u32(
    (if (scaled - nearest).abs() < 0.499_999 { nearest } else { 1e9 }).to_int_clamped(0, unrounded)
  )
}

// Writes what `to_fixed(9)` gives for the root of `square`, and a newline.
inline fn write_number(units: u32, square: F64, edit out: [u8]) {
  require out.size == number_size

  if units < unrounded {
    (out[0], out[1], out[2]) = ('0', '.', u8('0' + units / 100_000_000))
    out.store_le32(3, four_digits[units / 10_000 % 10_000])
    out.store_le32(7, four_digits[units % 10_000])
  } else {
    out[..number_size - 1].copy_from(square.sqrt().to_fixed(9).bytes)
  }

  out[number_size - 1] = '\n'
}

const four_digits: List<u32> = List.filled_by(10_000, n => n.zero_pad(4).bytes.load_le32(0))
