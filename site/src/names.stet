// What the books and their pages are called. Each book starts in alphabetical order, which makes it
// easy to see that its pages never pass each other.
import ./column { Book, Leaf }

const headings: List<Text> = [
  "Anvils", "Bakers", "Cobblers", "Dentists", "Engines",
  "Florists", "Glaziers", "Hatters", "Inns", "Joiners",
  "Novak", "Okafor", "Patel", "Quinn", "Rossi",
  "Sato", "Torres", "Usman", "Vogel", "Wong",
]

pub fn heading(leaf: Leaf) -> Text { headings[leaf.id] }

pub table color(book: Book) -> Str {
  :yellow => "Yellow"
  :white  => "White"
}

pub fn title(book: Book) -> Text { "{color(book)} Pages" }

expect headings.size == column.leaf_count and headings == headings.sorted()
