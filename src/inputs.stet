// What several routes read from a request.
import error
import server/http
import ./layouts { Layout }
import ./words { Paragraph, Word }

pub type Limit = Int where 1 <= it <= 200

// `from` is the `next` of the reply before.
pub data Listing { from: Text = "", limit: Limit = 50 }
pub Listing is http.Query

// Measures a field's text, and refuses the request if it can't be set.
pub fn measure(field: Str, layout: Layout, text: Str, paragraph: Paragraph) -> List<Word> {
  words.measure(layout, text, paragraph) catch reason {
    refusal = match reason {
      :blank => error.bad_request("needs at least one word", code: "blank")
      :no_width(c) => {
        sentence = error.any_text("the edition has no width for U+{Int(c).hex(4)}")
        error.bad_request(sentence, code: "no_width")
      }
      :too_wide(number) => error.bad_request("word {number} is wider than a line", code: "too_wide")
    }

    fail error.with_field(refusal, field)
  }
}
