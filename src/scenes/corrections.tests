// Tests drafting, listing and withdrawing corrections.
import tasks
import server/scenarios
import ../main { with_server }
import ./helpers { add_edition, draft, ids_on, new_member, the_chair }

with scenarios

test "a correction has to name one place in the book, and be fit to set" {
  with_server(() => {
    chair = the_chair()
    edition = add_edition(chair)
    expect draft(chair, edition, 1, "ii jj", "xx").text_at("status") == "open"
    expect draft(chair, edition, 1, "jj kk", "xx").text_at("error") == "overlaps"
    expect draft(chair, edition, 1, "mm", "xx").text_at("error") == "no_match"
    expect draft(chair, edition, 1, "aa", "aa").text_at("error") == "no_change"
    expect draft(chair, edition, 1, "aa", "").text_at("error") == "blank"
    expect draft(chair, edition, 1, "aa", "ሀ").text_at("error") == "no_width"
    expect draft(chair, edition, 5, "aa", "xx").text_at("field") == "paragraph"
    expect draft(chair, "/editions/none", 1, "aa", "xx").status() == 404
    expect chair.get("{edition}/corrections").int_at("corrections.size") == 1
  })
}

test "corrections are listed oldest first, as many at a time as the limit allows" {
  with_server(() => {
    chair = the_chair()
    edition = add_edition(chair)
    ids = ["ii", "aa", "ee"].map(find => draft(chair, edition, 1, find, "xx").text_at("id"))

    first = chair.get("{edition}/corrections?limit=2")
    expect ids_on(first, "corrections") == ids[..2]
    rest = chair.get("{edition}/corrections?limit=2&from={first.text_at("next")}")
    expect ids_on(rest, "corrections") == ids[2..] and not rest.contains("next")
    expect [200, 0, 201].map(limit => chair.get("{edition}/corrections?limit={limit}").status())
      == [200, 400, 400]
  })
}

test "its author or the chair withdraws a correction, which frees its words" {
  with_server(() => {
    chair = the_chair()
    edition = add_edition(chair)
    (author, other) = (new_member(chair, "bekele").0, new_member(chair, "chaltu").0)
    for client in [author, chair] {
      path = "{edition}/corrections/{draft(author, edition, 1, "aa", "xx").text_at("id")}"
      expect other.delete(path).status() == 403
      expect client.delete(path).status() == 204
      expect client.delete(path).text_at("error") == "not_open"
    }

    expect other.get("{edition}/corrections").text_at("corrections.1.status") == "withdrawn"
  })
}

test "when two members correct the same word at once, one is refused" {
  with_server(() => {
    chair = the_chair()
    (edition, clients) = (add_edition(chair), [chair, new_member(chair, "bekele").0])
    statuses = simulate(only: [], () => {
      tasks.map_index(2, i => draft(clients[i], edition, 1, "aa", "x{i}").status())
    })

    expect statuses.sorted() == [201, 409]
  })
}
