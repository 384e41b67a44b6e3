// Shows that nobody goes without if there are lines enough for all.
part of budgets

pub proof fn all_are_served(limit: Int, given: [Size], wanted: [Size]) {
  require given.size == wanted.size
  require every i in 0..given.size {
    given[i] <= wanted[i] and is_served(given[i], wanted[i], limit - given.sum())
  }

  claim if wanted.sum() <= limit { given == wanted }
}
