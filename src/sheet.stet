// Rows of the user's file, in its order, and packed so that a row needs no memory of its own.
import ./shape { Bundle, Framing, Pixel, Point, Shape }

// One row of the user's file. It only has a zone if the user named a column for them.
pub data Wing {
  name: Text,
  colony: Text,
  district: Text,
  zone: Text? = none,
  line: Int,
  shape: Shape,
}

// A colony, its district and its zone, as a row spells them.
pub data Origin { colony: Text, district: Text, zone: Text? }

// The names in a row.
pub data Names { wing: Str, colony: Str, district: Str, zone: Str? = none }

// Whole pixels take a quarter of the room that their shape would, and give it back exactly.
type Marks = pixels(start: u32, Framing) | shape(Shape)

type Row { line: Int, origin: u32, name_end: u32, marks: Marks }

// Rows in a run that have the same origin share one entry in `origins`.
pub type Sheet {
  pub readonly junction_count: Size,
  pub readonly origins: List<Origin> = [],
  rows: List<Row> = [],
  names: Text = "",
  pixels: List<Pixel> = [],
}

pub fn Sheet.new(junction_count: Size) -> Sheet { Sheet { junction_count } }

pub fn Sheet.of(wings: [Wing]) -> Sheet {
  require wings.size > 0

  var sheet = Sheet(wings[0].shape.points.size)
  for wing in wings {
    names = Names { wing: wing.name, colony: wing.colony, district: wing.district, zone: wing.zone }
    sheet.push(names, wing.line, :shape(wing.shape))
  }

  sheet
}

pub fn Sheet.reserve(edit self, rows: Size) {
  @rows.reserve_exact(rows)
  @pixels.reserve_exact(rows * @junction_count)
}

// Returns false, and adds nothing, if the marks are all on one spot.
pub fn Sheet.add(edit self, names: Names, line: Int, marks: [Point]) -> Bool {
  require marks.size == @junction_count

  @push(names, line, @pack(marks) else return false)
  true
}

fn Sheet.pack(edit self, marks: [Point]) -> Marks? {
  start = @pixels.size
  @pixels.grow_by(marks.size, Pixel {})
  if Framing.of(marks, edit @pixels[start..]) is some(framing) {
    return :pixels(u32(start), framing)
  }

  @pixels.truncate(start)
  :shape(try Shape.of(marks))
}

fn Origin.matches(self, names: Names) -> Bool {
  @colony == names.colony and @district == names.district and @zone == names.zone
}

fn Sheet.push(edit self, names: Names, line: Int, take marks: Marks) {
  if not (@origins.last() is some(last) and last.matches(names)) {
    @origins.push(Origin { colony: names.colony, district: names.district, zone: names.zone })
  }

  @names.add(names.wing)
  @rows.push(Row { line, origin: u32(@origins.size - 1), name_end: u32(@names.size), marks })
}

pub fn Sheet.size(self) -> Size { @rows.size }
pub fn Sheet.line(self, row: Size) -> Int { @rows[row].line }

// Returns a position in `origins`.
pub fn Sheet.origin(self, row: Size) -> Size { @rows[row].origin }

pub fn Sheet.name(self, row: Size) -> Str {
  @names[(if row == 0 { 0 } else { @rows[row - 1].name_end })..@rows[row].name_end]
}

pub fn Sheet.shape(self, row: Size) -> Shape {
  match @rows[row].marks {
    :pixels(start, framing) => framing.shape(@pixels[start..][..@junction_count])
    :shape(shape) => shape
  }
}

// The bundle has to be unpacked afterward.
pub inline fn Sheet.load(self, row: Size, edit bundle: Bundle, lane: Size) {
  match @rows[row].marks {
    :pixels(start, framing) => bundle.set_packed(lane, @pixels[start..][..@junction_count], framing)
    :shape(shape) => bundle.set(lane, shape)
  }
}

pub fn Sheet.wing(self, row: Size) -> Wing {
  shape = @shape(row)
  origin = @origins[@origin(row)]
  Wing {
    name: @name(row),
    colony: origin.colony,
    district: origin.district,
    zone: origin.zone,
    line: @line(row),
    shape,
  }
}
