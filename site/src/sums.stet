// Shows the working behind one bundle's numbers.
import ./grip { Bundle, Contact, clamp_weight }
import ./hand
import ./names { heading }
import ./words

var pointed_leaf: Int? = none

pub fn point_at(id: Int?) { @pointed_leaf = id }

// Points at the bundle above or below the one that's explained, if there is one.
pub fn step(rows: Int) {
  row = if rows < 0 { @explained.top - 1 } else { @explained.bottom + 1 }
  if hand.shown.column.leaves.get(row) is some(leaf) { point_at(leaf.id) }
}

// With no page pointed at or in the hand, it's the bundle that's under the most strain.
pub live explained = bundle_of(@pointed_leaf) else bundle_of(hand.held_leaf) else tightest()

fn bundle_of(id: Int?) -> Bundle? {
  row = try hand.shown.column.leaves.find_where(leaf => id == leaf.id)
  grip.bundle_at(hand.shown.column, hand.shown.glue(), row)
}

fn tightest() -> Bundle {
  hand.shown.bundles().max_by(bundle => 1000 * bundle.held / bundle.bears) else panic("no pages")
}

pub view Sums() {
  bundle = @explained
  column = hand.shown.column

  <section class="sums book-{bundle.book.name}" aria-label="The sums">
    <h2>
      "The grip on {heading(column.leaves[bundle.top])}"
      if bundle.size() > 1 { " to {heading(column.leaves[bundle.bottom])}" }
    </h2>
    <dl>
      if grip.contact_at(column, bundle.top) is some(contact) {
        <ContactSum label="Under {heading(column.leaves[bundle.top - 1])}" contact={contact}/>
      }
      if grip.contact_at(column, bundle.bottom + 1) is some(contact) {
        <ContactSum label="On {heading(column.leaves[contact.row])}" contact={contact}/>
      }
    </dl>
    <p class.tearing={bundle.tears()}>
      "That's {bundle.held}, and its binding bears {bundle.size()} × {hand.shown.glue()}, so it "
      if bundle.tears() { "would tear." } else { "holds." }
    </p>
  </section>
}

view ContactSum(label: Str, contact: Contact) {
  pages = words.pages(contact.row)
  weight = if contact.clamps == 0 { pages } else { "({pages} + {contact.clamps * clamp_weight})" }

  <dt>{label}</dt>
  <dd>
    "{contact.overlap.with_noun("notch", "notches")} × {weight} = "
    <strong>"{contact.grip}"</strong>
  </dd>
}
