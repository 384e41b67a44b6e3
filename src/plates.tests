import ./samples { book_of }

const consecutive = Plating { pages_per_plate: 4, imposition: :consecutive }
const octavo = Plating { pages_per_plate: 8, imposition: :folded }

expect consecutive.pages_on(2, 10) == [5, 6, 7, 8] and consecutive.pages_on(3, 10) == [9, 10]

test "a folded sheet has the usual outer and inner formes" {
  expect octavo.pages_on(1, 32) == [1, 4, 5, 8, 9, 12, 13, 16]
  expect octavo.pages_on(2, 32) == [2, 3, 6, 7, 10, 11, 14, 15]
  expect octavo.pages_on(3, 21) == [17, 20, 21]
}

test "front matter takes the first places on the plates, and isn't listed" {
  expect Plating { ..consecutive, pages_before: 5 }.pages_on(1, 10).is_empty()
  expect Plating { ..consecutive, pages_before: 5 }.pages_on(2, 10) == [1, 2, 3]
  expect Plating { ..consecutive, pages_before: 1_000 }.to_replace([4, 5]) == [251, 252]
  expect Plating { ..octavo, pages_before: 3 }.pages_on(1, 32) == [1, 2, 5, 6, 9, 10, 13]
  expect Plating { ..octavo, pages_before: 3 }.to_replace([3, 14]) == [2, 3]
}

test "each plate is named once, in order" {
  expect consecutive.to_replace([1, 4, 9]) == [1, 3]
  expect octavo.to_replace([2, 4, 15, 40]) == [1, 2, 5]
  expect octavo.to_replace([]).is_empty()
}

test "a page has changed even if only its spacing has" {
  before = book_of(["aa", "bb", "cc", "dd ee"])
  var after = copy before
  after[1].lines[0].space -= 1
  expect changed_pages(before, before).is_empty() and changed_pages(before, after) == [2]
}
