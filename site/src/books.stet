// Draws the books' covers and pages.
import ./column { Book, Leaf }
import ./layout { Pose, leaf_thickness, middle, spine }
import ./names

const spine_width = 34.0

pub view Cover(book: Book, page_count: Int) {
  side = layout.side_of(book)

  // A thin book still needs room for its title.
  half = F64(max(page_count, 9)) * layout.root_height / 2.0 + 12.0

  <g class="cover book-{book.name}" aria-hidden="true">
    <g transform="translate(0 {middle}) scale({side} 1)">
      <path class="rope" d="M{spine} 0 h900"/>
      <path class="twist" d="M{spine + 10.0} 0 h900" transform="skewX(-35)"/>
      for flip in [1, -1] {
        <path
          class="board"
          transform="scale(1 {flip})"
          d="M{spine + 12.0} {half - 5.0} C{spine - 50.0} {half - 5.0} {spine - 36.0} 300 {spine - 104.0} 326"
        />
      }
      <rect class="spine" x={spine} y={-half} width={spine_width} height={2.0 * half} rx="7"/>
    </g>
    <text transform="translate({side * (spine + spine_width / 2.0)} {middle}) rotate({side * 90.0})">
      {names.title(book)}
    </text>
  </g>
}

fn is_stolen(leaf: Leaf) -> Bool { (leaf.id < column.leaves_per_book) != (leaf.book == :yellow) }

pub view Sheet(leaf: Leaf, pose: Pose, is_tearing: Bool, ...g) {
  side = layout.side_of(leaf.book)
  top = pose.y - leaf_thickness / 2.0

  <g class="leaf book-{leaf.book.name}" class.tearing={is_tearing} role="presentation" ...>
    <path class="curve" d={pose.curve(side)}/>
    <g class="flat">
      // This fills the gaps beside the page, to make a larger target for a finger.
      <rect
        fill="transparent"
        x={side * 160.0 - 80.0}
        y={pose.y - layout.row_height / 2.0}
        width="160"
        height={layout.row_height}
      />
      <rect class="paper" x={pose.left()} y={top} width={pose.width()} height={leaf_thickness}/>
      <path
        class="print"
        d="M{pose.side * 70.0} {pose.y - 3.0} H{pose.side * (6.0 - pose.reach)} m0 6 H{pose.side * 70.0}"
      />
      <text class="heading" x={pose.side * 128.0} y={pose.y}>{names.heading(leaf)}</text>
      if is_stolen(leaf) {
        <rect
          class="tape"
          x={side * (layout.shoulder + 2.0) - 6.0}
          y={top - 4.0}
          width="12"
          height={leaf_thickness + 8.0}
        />
      }
      if is_tearing {
        <path class="rip" d="M{side * layout.shoulder} {top - 2.0} l3 4 -6 4 6 4 -6 4 6 4 -3 4"/>
      }
    </g>
  </g>
}

// A page darkens as it curves into its spine.
pub view Shading(book: Book) {
  side = layout.side_of(book)

  <linearGradient
    id="shading-{book.name}"
    class="book-{book.name}"
    gradientUnits="userSpaceOnUse"
    x1={side * spine}
    x2={side * layout.shoulder}
  >
    <stop offset="0" stop-color="var(--shade)"/>
    <stop offset="1" stop-color="var(--paper)"/>
  </linearGradient>
}
