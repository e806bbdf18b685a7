// Draws a book's clamp, on that book's side of the column.
import ./column { Book, ClampRow, clamp_span }
import ./grip { clamp_weight }
import ./layout

const frame_x = 79.0
const jaw_length = 52.0
const opening = F64(clamp_span) * layout.row_height

// The knob's number has to clear the longest row of teeth, and the knob has to clear the headings.
const knob_x = 82.0

pub view Clamp(book: Book, row: ClampRow, ...g) {
  side = layout.side_of(book)
  frame = "M{frame_x - jaw_length} 0 H{frame_x} V{opening} h{-jaw_length}"

  <g
    class="clamp book-{book.name}"
    role="presentation"
    style.translate="0 {layout.seam_y(row)}px"
    ...
  >
    <g transform="scale({side} 1)">
      <path class="outline" d={frame}/>
      <path class="frame" d={frame}/>
    </g>
    <circle class="knob" cx={side * knob_x} cy={opening / 2.0} r="16"/>
    <text x={side * knob_x} y={opening / 2.0}>"+{clamp_weight}"</text>
  </g>
}

// Lights the part of the column that a clamp presses.
pub view Pressure(row: ClampRow) {
  <rect
    class="pressure"
    x={-frame_x}
    width={2.0 * frame_x}
    height={opening}
    rx="6"
    style.translate="0 {layout.seam_y(row)}px"
  />
}
