import ./samples { prose }

fn change(found: Str, replacement: Str) -> Change {
  locate(prose("aa bb aa aa aa cc dd"), prose(found), prose(replacement))
}

test "a change names whole words, in one place" {
  expect change("aa bb", "x").at == 0 and change("dd", "x").at == 6
  expect change("aa aa", "x") fails :ambiguous
  expect change("b", "x") fails :not_found
  expect change("aa bb aa aa aa cc dd ee", "x") fails :not_found
  expect change("cc dd", "cc  dd") fails :no_change
}

test "changes overlap only if they share a word" {
  expect change("cc dd", "x").overlaps(change("aa cc", "y"))
  expect not change("cc", "x").overlaps(change("dd", "y"))
  expect not change("dd", "x").overlaps(change("cc", "y"))
}

test "a change follows its words when others are made" {
  expect change("cc", "x").after([change("bb", "x y z"), change("dd", "x y")]).at == 7
  expect change("cc", "x").after([change("aa bb", "x")]).at == 4
}
