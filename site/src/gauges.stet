// Draws the numbers: the grip at each contact, and the strain on each bundle.
import ./column { Column, Row }
import ./grip { Bundle, Contact }
import ./layout { leaf_thickness, notch }

const strap_x = 197.0
const strap_width = 62.0

// A contact has a tooth for each notch of overlap.
pub view Teeth(column: Column, contact: Contact, is_threatened: Bool = false) {
  left = layout.contact_x(column, contact.row)

  <g
    class="contact"
    class.threatened={is_threatened}
    transform="translate(0 {layout.seam_y(contact.row)})"
  >
    for tooth in 0..contact.overlap {
      <rect
        class="tooth"
        x={left + F64(tooth) * notch + 1.5}
        y="-5"
        width={notch - 3.0}
        height="10"
        rx="2"
      />
    }
    <rect class="tag" x="-13" y="-8" width="26" height="16" rx="4"/>
    <text>"{contact.grip}"</text>
  </g>
}

// Arrows point at the contact that a snap would take. They lie in the gap between its two pages,
// clear of the clamps and the straps.
pub view SnapMark(row: Row, label: Str) {
  <g class="snap-mark" role="img" aria-label={label} transform="translate(0 {layout.seam_y(row)})">
    for side in [-1, 1] {
      <path
        transform="scale({side} 1)"
        d="M102 0 l20 -5.5 v11 z m20 0 l20 -5.5 v11 z m20 0 l20 -5.5 v11 z"
      />
    }
  </g>
}

// A strap goes round each bundle, and fills as the grip on it nears what it can bear.
pub view Strap(bundle: Bundle, is_explained: Bool) {
  x = layout.side_of(bundle.book) * strap_x - strap_width / 2.0
  y = layout.row_y(bundle.top) - leaf_thickness / 2.0 - 3.0
  height = F64(bundle.size() - 1) * layout.row_height + leaf_thickness + 6.0
  strain = min(F64(bundle.held) / F64(bundle.bears), 1.0)

  <g
    class="strap book-{bundle.book.name}"
    class.tearing={bundle.tears()}
    class.tight={strain >= 0.75}
    class.explained={is_explained}
    transform="translate({x} {y})"
  >
    <rect class="band" width={strap_width} height={height} rx="4"/>
    <text x={strap_width / 2.0} y={height / 2.0 - 3.0}>
      <tspan class="held">"{bundle.held}"</tspan>
      "/{bundle.bears}"
    </text>
    <path class="track" d="M7 {height / 2.0 + 8.0} h{strap_width - 14.0}"/>
    <path class="strain" d="M7 {height / 2.0 + 8.0} h{(strap_width - 14.0) * strain}"/>
  </g>
}
