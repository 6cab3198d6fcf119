// The grid of characters on which the bay's picture is drawn.
import vectors { vec2 }
import ./sea { Vector }

// A character is about twice as tall as it's wide, and a row is a meter.
const columns_per_meter = 2
const columns = sea.width * columns_per_meter

// The row and the column at which text begins, if it's centered as nearly as the grid allows.
fn centered(center: Vector, text: Str) -> (Size, Size) {
  left = center.x * F64(columns_per_meter) - F64(text.size) / 2.0
  row = center.y.floor().to_int_clamped(1, sea.height - 2)
  (row, left.round().to_int_clamped(0, columns - text.size))
}

// A mark stands for a plate or a strained bond.
pub type MarkKind = label | strain

// Some pinned text, and where it begins.
pub data Mark { kind: MarkKind, text: Text, row: Size, column: Size }

fn Mark.end(self) -> Int { @column + @text.size }

fn Mark.center(self) -> Vector {
  vec2(F64(@column + @end()) / F64(2 * columns_per_meter), F64(@row) + 0.5)
}

// Two labels that touched would read as one, but a mark of strain may touch anything.
fn Mark.crowds(self, other: Mark) -> Bool {
  gap = Int(@kind is :label and other.kind is :label)
  @row == other.row and @column < other.end() + gap and other.column < @end() + gap
}

pub type Canvas {
  rows: List<List<u8>> = List.filled(sea.height, List.filled(columns, u8(' '))),
  pub readonly pinned: List<Mark> = [],
}
  claim @rows.size == sea.height and every row in @rows { row.size == columns }

  // Nothing covers pinned text, no two marks share a character, and no two labels touch.
  claim every mark in @pinned {
    mark.row < @rows.size and appears_at(@rows[mark.row], mark.text.bytes, mark.column)
  }
  claim every i in 0..@pinned.size {
    every j in 0..i { are_apart(@pinned[i], @pinned[j]) }
  }

spec fn are_apart(one: Mark, other: Mark) -> Bool {
  gap = if one.kind is :strain or other.kind is :strain { 0 } else { 1 }
  one.row != other.row
    or one.column + one.text.size + gap <= other.column
    or other.column + other.text.size + gap <= one.column
}

pub spec fn Canvas.times_pinned(self, kind: MarkKind, text: Str) -> Int {
  @pinned.count(mark => mark.kind == kind and mark.text == text)
}

pub fn Canvas.new() -> Canvas { Canvas {} }

// Writes text that may be covered later, centered on a position or on the row above or below it.
pub fn Canvas.write(edit self, center: Vector, text: Str, rows_down: Int = 0) {
  proved require @pinned.is_empty()

  (row, column) = centered(center, text)
  overwrite(edit @rows[row + rows_down], column, text)
}

// Writes text that has to stay whole, as near to a position as other such text allows.
pub fn Canvas.pin(edit self, center: Vector, kind: MarkKind, text: Str) {
  claim every sort: MarkKind {
    every shown: Text {
      @times_pinned(sort, shown)
        == (old self).times_pinned(sort, shown) + Int(sort == kind and shown == text)
    }
  }

  mark = @nearest_free(center, kind, text)
  overwrite(edit @rows[mark.row], mark.column, text)
  @pinned.push(mark)
}

fn Canvas.nearest_free(self, center: Vector, kind: MarkKind, text: Str) -> Mark {
  claim result.kind == kind and result.text == text and result.column + text.size <= columns
  claim every other in @pinned { are_apart(result, other) }

  (best_row, best_column) = centered(center, text)
  best = Mark { kind, text, row: best_row, column: best_column }
  if @is_free(best) { return best }

  var free = List<Mark>()
  for row in 0..sea.height {
    for column in 0..columns - text.size + 1 {
      mark = Mark { kind, text, row, column }
      if @is_free(mark) { free.push(mark) }
    }
  }

  free.min_by(mark => sea.distance(mark.center(), center))
    else panic("labels and strained bonds take up only a small part of the map")
}

fn Canvas.is_free(self, mark: Mark) -> Bool { not @pinned.any(other => other.crowds(mark)) }

fn overwrite(edit row: List<u8>, column: Size, text: Str) {
  claim row.size == old row.size
  claim every at in 0..row.size {
    row[at]
      == if column <= at < column + text.size { text.bytes[at - column] } else { (old row)[at] }
  }

  for at, byte in text.bytes { row[column + at] = byte }
}

pub fn Canvas.framed(self) -> List<Text> {
  ruler = List.filled_by(sea.width / 4 + 1, i => "{4 * i}".pad_end(4 * columns_per_meter))
  shore = "  +{"-".repeat(columns)}+"
  var lines: List<Text> = ["   {ruler.join("").trim_end()}", shore]
  for y, row in @rows {
    label = if y % 2 == 0 { "{y}" } else { "" }
    lines.push("{label.pad_start(2)}|{row.utf8_lossy()}|")
  }

  lines + [shore]
}

test "pinned text moves to the nearest free place" {
  var canvas = Canvas()
  canvas.pin(vec2(2.0, 3.5), :label, "C26@")
  canvas.pin(vec2(3.1, 3.5), :strain, "!!")
  canvas.pin(vec2(2.0, 3.9), :label, "A1")
  expect canvas.rows[3].starts_with("  C26@!! ")
  expect canvas.rows[4].starts_with("   A1 ")
}

test "a label that would touch another moves one place, and a !! can fill a gap" {
  var canvas = Canvas()
  for (x, text) in [(1.25, "1"), (1.8, "2"), (3.75, "3")] { canvas.pin(vec2(x, 3.5), :label, text) }

  canvas.pin(vec2(3.0, 3.5), :strain, "!!")
  expect canvas.rows[3].starts_with("  1 2!!3 ")
}

test "a full bay's labels stay whole, even if all are pinned to one spot" {
  var canvas = Canvas()
  spot = vec2(each(0.0, 18.0, 36.0), each(0.0, 22.0))
  for number in 10..56 { canvas.pin(spot, :label, "A{number}@") }

  drawn = canvas.framed().join("\n")
  for number in 10..56 { expect drawn.count("A{number}@") == 1 }
}
