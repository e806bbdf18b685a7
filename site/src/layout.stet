// Where things go in the drawing. x is measured from the middle of the column, and y from the top.
import ./column { Book, Column, Depth, Row, leaf_count }

pub const half_width = 450.0
pub const row_height = 32.0
pub const margin = 40.0
pub const height = 2.0 * margin + F64(leaf_count - 1) * row_height
pub const middle = height / 2.0
pub const notch = 28.0
pub const leaf_thickness = 20.0

// A page lies flat out to its shoulder, and curves from there to its root in the spine.
pub const shoulder = 236.0
pub const spine = 372.0
pub const root_height = 15.0

// Yellow is on the left.
pub fn side_of(book: Book) -> F64 {
  if book == :yellow { -1.0 } else { 1.0 }
}

pub fn row_y(row: Int) -> F64 { margin + F64(row) * row_height }

// The gap between a row and the one above it.
pub fn seam_y(row: Int) -> F64 { row_y(row) - row_height / 2.0 }

// How far past the middle of the column a page's tip lies.
pub fn reach(depth: Depth) -> F64 { (F64(depth) - 0.5) * notch }

// A contact begins at the tip of its white page.
pub fn contact_x(column: Column, row: Row) -> F64 {
  white_row = if column.leaves[row].book == :white { row } else { row - 1 }
  -reach(column.leaves[white_row].depth)
}

pub data Pose { side: F64, y: F64, reach: F64, root_y: F64 }

pub fn rows_by_id(column: Column) -> List<Row> {
  List.filled_by(leaf_count, row => Row(row)).sorted_by(row => column.leaves[row].id)
}

// Each page's pose, in the order of their ids.
pub fn poses(column: Column) -> List<Pose> { rows_by_id(column).map(row => pose_at(column, row)) }

pub fn pose_at(column: Column, row: Row) -> Pose {
  leaf = column.leaves[row]
  above = column.leaves[..row].count(other => other.book == leaf.book)
  below = column.leaves[row + 1..].count(other => other.book == leaf.book)
  root_y = middle + F64(above - below) * root_height / 2.0
  Pose { side: side_of(leaf.book), y: row_y(row), reach: reach(leaf.depth), root_y }
}

pub fn Pose.toward(self, target: Pose, share: F64) -> Pose {
  Pose {
    side: @side + (target.side - @side) * share,
    y: @y + (target.y - @y) * share,
    reach: @reach + (target.reach - @reach) * share,
    root_y: @root_y + (target.root_y - @root_y) * share,
  }
}

// The flat part of a page.
pub fn Pose.width(self) -> F64 { shoulder + @reach }
pub fn Pose.left(self) -> F64 { (@side * (shoulder - @reach) - @width()) / 2.0 }

// The outline of the curved part, from the spine on this side to the flat part.
pub fn Pose.curve(self, side: F64) -> Text {
  from = side * spine
  to = if side < 0.0 { @left() + 1.0 } else { @left() + @width() - 1.0 }
  bend = (from + to) / 2.0
  (root_top, root_bottom) = (@root_y - root_height / 2.0 + 1.0, @root_y + root_height / 2.0 - 1.0)
  (top, bottom) = (@y - leaf_thickness / 2.0, @y + leaf_thickness / 2.0)
  "M{from} {root_top} C{bend} {root_top} {bend} {top} {to} {top} "
    + "V{bottom} C{bend} {bottom} {bend} {root_bottom} {from} {root_bottom} Z"
}
