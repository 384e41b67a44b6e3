import ./changes
import ./samples { prose }
import ./words

fn spliced(found: Str, replacement: Str) -> Text {
  var pages: List<List<Word>> = [prose("a b c"), [], prose("d e f")]
  change = changes.locate(prose("a b c d e f"), prose(found), prose(replacement))
  place = place_of(pages, change)
  splice(edit pages, place.first_page, place.start, change, quoting.quoted_words(change))
  pages.map(page => words.joined(page)).join("|")
}

test "a change is made on the page that has its words" {
  expect spliced("c", "x y") == "a b x y||d e f"
  expect spliced("d e", "x") == "a b c||x f"
}

test "a change across a page break leaves alone a page that it only quotes" {
  expect spliced("b c d", "b d") == "a b||d e f"
  expect spliced("c d", "x y d") == "a b x y||d e f"
  expect spliced("c d e", "c e") == "a b c||e f"
  expect spliced("c d", "c x d") == "a b c||x d e f"
}

test "a change to both sides of a page break is shared between them" {
  expect spliced("c d", "x y z") == "a b x||y z e f"
  expect spliced("b c d e f", "x") == "a x||"
}

test "the words that a change keeps stay on their side of a page break" {
  expect spliced("b c d e", "x y z b c d w") == "a x y z b c||d w f"
  expect spliced("b c d", "c d x") == "a c||d x e f"
  expect spliced("b c d e", "x c y d z") == "a x c||y d z f"
  expect spliced("b c d e", "b x y d z") == "a b x y||d z f"
}
