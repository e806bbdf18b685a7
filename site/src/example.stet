// The picture in the rules, which is the top of a real column and is drawn by the board's own
// parts.
import ./books { Sheet }
import ./clamp { Clamp, Pressure }
import ./column { Both, Column, Leaf, leaf_count }
import ./game { fresh_glue }
import ./gauges { Strap, Teeth }
import ./grip
import ./layout

const top_leaves: List<Leaf> = [
  Leaf { id: 0, book: :yellow },
  Leaf { id: 1, book: :yellow, depth: 2 },
  Leaf { id: 10, book: :white },
  Leaf { id: 2, book: :yellow, depth: 3 },
]

const unseen_leaves = List.filled(leaf_count - top_leaves.size, top_leaves[0])
const sample = Column(top_leaves + unseen_leaves, Both { yellow: 0, white: 9 })

pub view Example() {
  <figure>
    <svg viewBox="-240 14 490 148" aria-hidden="true">
      <Pressure row={0}/>
      for row, leaf in top_leaves {
        <Sheet
          leaf={leaf}
          pose={layout.pose_at(sample, row)}
          is_tearing={grip.is_torn(sample, fresh_glue, row)}
        />
      }
      <Clamp book={:yellow} row={0}/>
      for contact in grip.contacts(sample) { <Teeth column={sample} contact={contact}/> }
      for bundle in grip.bundles(sample, fresh_glue)[..2] {
        <Strap bundle={bundle} is_explained={false}/>
      }
    </svg>
    <figcaption>
      "Bakers overlaps Novak by 2 notches, at a weight of 2 pages and a clamp, so that's 2 × 12 = 24. "
      "Cobblers adds 3 × 13 = 39. Novak bears only 40, so a pull would steal it."
    </figcaption>
  </figure>
}
