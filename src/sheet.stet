// Rows of the user's file, in its order, and packed so that a row needs no memory of its own.
import ./shape { Framing, Pixel, Point, Shape }

// One row of the user's file.
pub data Wing { name: Text, colony: Text, district: Text, line: Int, shape: Shape }

// A colony and its district, as a row spells them.
pub data Origin { colony: Text, district: Text }

// Whole pixels take a quarter of the room that their shape would, and give it back exactly.
type Marks = pixels(start: Size, Framing) | shape(Shape)

type Row { line: Int, origin: Size, name_end: Size, marks: Marks }

// Rows in a run that have the same origin share one entry in `origins`.
pub type Sheet {
  pub readonly junction_count: Size,
  pub readonly origins: List<Origin> = [],
  rows: List<Row> = [],
  names: Text = "",
  pixels: List<Pixel> = [],
}

pub fn Sheet.new(junction_count: Size) -> Sheet { Sheet { junction_count } }

pub fn Sheet.of(wings: [Wing]) -> Sheet {
  require wings.size > 0

  var sheet = Sheet(wings[0].shape.points.size)
  for wing in wings {
    sheet.push(wing.name, wing.colony, wing.district, wing.line, :shape(wing.shape))
  }

  sheet
}

pub fn Sheet.reserve(edit self, rows: Size) {
  @rows.reserve_exact(rows)
  @pixels.reserve_exact(rows * @junction_count)
}

// Returns false, and adds nothing, if the marks are all on one spot.
pub fn Sheet.add(
  edit self,
  name: Str,
  colony: Str,
  district: Str,
  line: Int,
  marks: [Point],
) -> Bool {
  require marks.size == @junction_count

  @push(name, colony, district, line, @pack(marks) else return false)
  true
}

fn Sheet.pack(edit self, marks: [Point]) -> Marks? {
  start = @pixels.size
  @pixels.grow_by(marks.size, Pixel { x: 0, y: 0 })
  if Framing.of(marks, edit @pixels[start..]) is some(framing) { return :pixels(start, framing) }
  @pixels.truncate(start)
  :shape(try Shape.of(marks))
}

fn Sheet.push(edit self, name: Str, colony: Str, district: Str, line: Int, take marks: Marks) {
  if not (@origins.last() is some(last) and last.colony == colony and last.district == district) {
    @origins.push(Origin { colony, district })
  }

  @names.add(name)
  @rows.push(Row { line, origin: @origins.size - 1, name_end: @names.size, marks })
}

pub fn Sheet.size(self) -> Size { @rows.size }
pub fn Sheet.line(self, row: Size) -> Int { @rows[row].line }

// Returns a position in `origins`.
pub fn Sheet.origin(self, row: Size) -> Size { @rows[row].origin }

pub fn Sheet.name(self, row: Size) -> Str {
  @names[(if row == 0 { 0 } else { @rows[row - 1].name_end })..@rows[row].name_end]
}

// Overwrites `shape` with a row's.
pub inline fn Sheet.load(self, row: Size, edit shape: Shape) {
  match @rows[row].marks {
    :pixels(start, framing) => shape.unpack(@pixels[start..][..@junction_count], framing)
    :shape(kept) => shape.copy_from(kept)
  }
}

pub fn Sheet.wing(self, row: Size) -> Wing {
  var shape = Shape.blank(@junction_count)
  @load(row, edit shape)
  origin = @origins[@origin(row)]
  Wing {
    name: @name(row),
    colony: origin.colony,
    district: origin.district,
    line: @line(row),
    shape,
  }
}
