// Tests that a typo fix leaves the lines around it as they were.
import server/scenarios { kill, start }
import ../main { with_server }
import ./helpers { add_edition, draft, read_book, release, the_chair }

with scenarios

// Prose, a poem that runs over the page, and an exercise with a choice on each line.
const typo_book: Str = embed "../../example/verse.json"

fn with_typo_book(scene: fn(Str)) {
  with_server(() => scene(add_edition(the_chair(), typo_book)))
}

const line_setting: [Str] = ["text", "space", "width"]

// Drafts and releases the corrections. Of all the settings, the plan and the printing have to
// change only `was`, into `new`, on this page.
fn expect_reprint(edition: Str, corrections: [(Int, Str, Str)], page: Int, was: Str, new: Str) {
  chair = the_chair()
  latest = chair.get(edition).int_at("latest_printing")
  before = read_book(chair, "{edition}/printings/{latest}", line_setting)
  expect before.count(was) == 1
  for (paragraph, find, replacement) in corrections {
    expect draft(chair, edition, paragraph, find, replacement).status() == 201
  }

  for path in ["{edition}/plan", "{edition}/printings/{latest + 1}"] {
    report = chair.get(path)
    expect report.int_at("fitted.size") == corrections.size
    expect report.json_at("changed_pages") == "[{page}]"
    expect report.json_at("plates") == "[\{\"number\":{page},\"pages\":[{page}]}]"
    expect read_book(chair, path, line_setting) == before.replace(was, new)
    if path.ends_with("plan") {
      expect release(chair, edition).status() == 201
      kill()
      start([])
    }
  }
}

test "a typo fix touches one line, and fixing it back restores the first printing" {
  with_typo_book(edition => {
    expect_reprint(edition, [(2, "mm", "mx")], 1, "ll mm 7 47", "ll mx 7 47")
    expect_reprint(edition, [(2, "mx", "mm")], 1, "ll mx 7 47", "ll mm 7 47")
    chair = the_chair()
    expect chair.get("{edition}/printings/3/pages").json_at("pages")
      == chair.get("{edition}/printings/1/pages").json_at("pages")
  })
}

test "lines of verse keep their space, whether a fix is wider or narrower" {
  with_typo_book(edition => {
    fixes: [(Int, Str, Str)] = [(2, "kk", "kkkk"), (2, "ll", "l")]
    expect_reprint(edition, fixes, 1, "jj kk 7 47 / ll mm 7 47", "jj kkkk 7 67 / l mm 7 37")
  })
}

test "a full line with a typo fix is spaced again" {
  with_typo_book(edition => {
    (word, line) = each(("bb", "aaa bb ccc 10 100"), ("b", "aaa b ccc 10 90"))
    expect_reprint(edition, [(1, "bbb", word)], 1, "aaa bbb ccc 5 100", line)
  })
}

test "a typo fix may quote words from another line or page" {
  with_typo_book(edition => {
    if each(false, true) {
      expect_reprint(edition, [(3, "rr b", "rx b")], 2, "a rr 5 35", "a rx 5 35")
    } else {
      expect_reprint(edition, [(2, "mm nn", "mm nx")], 2, "nn oo 7 47", "nx oo 7 47")
    }
  })
}

test "a typo fix keeps its lines beside a paragraph that grows, unless that needs them" {
  with_typo_book(edition => {
    (grown, new) = each(
      ("ggg hhh iii xxx", "ggg hhh iii 5 100 / xxx 5 30 / jj kk 7 47 / ll mx 7 47"),
      (
        "ggg hhh iii xxx yyy zzz www",
        "ggg hhh iii 5 100 / xxx yyy zzz 5 100 / www 5 30 / jj kk ll mx 6 98",
      ),
    )

    corrections: [(Int, Str, Str)] = [(2, "mm", "mx"), (1, "ggg", grown)]
    expect_reprint(edition, corrections, 1, "ggg 5 30 / jj kk 7 47 / ll mm 7 47", new)
  })
}

test "a paragraph that also changes in another way is set as prose on that page" {
  with_typo_book(edition => {
    corrections: [(Int, Str, Str)] = [(2, "mm", "mx"), (2, "kk", "kk xx")]
    expect_reprint(edition, corrections, 1, "jj kk 7 47 / ll mm 7 47", "jj kk xx ll 6 98 / mx 5 20")
  })
}
