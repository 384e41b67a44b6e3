// Hands out a page's spare lines among its passages. A budget is the most lines that one may have.
part proofs/budgets

// What a passage gets if there aren't enough spare lines for all that it wants.
pub type Shortfall = nothing | what_is_left

// Raises each budget to the lines that are `wanted`, in this order, as far as the limit allows.
pub fn hand_out(
  limit: Size,
  order: [Int],
  take budgets: List<Size>,
  wanted: [Size],
  shortfall: Shortfall,
) -> List<Size> {
  proved require budgets.sum() <= limit and wanted.size == budgets.size
  proved require lists_each(order, budgets.size)
  claim result.size == wanted.size and result.sum() <= limit
  claim every index, budget in result { budget >= (old budgets)[index] }

  // A passage only goes without if the lines that it lacks are more than are left at the end.
  claim if shortfall is :nothing {
    every index, budget in result {
      (budget == (old budgets)[index] or budget == wanted[index])
        and is_served(budget, wanted[index], limit - result.sum())
    }
  }

  claim never panics

  var spare = limit - budgets.sum()
  for turn, index in order {
    invariant budgets.size == wanted.size and spare >= 0 and budgets.sum() + spare == limit
    invariant if shortfall is :nothing {
      (every i in 0..budgets.size { budgets[i] == (old budgets)[i] or budgets[i] == wanted[i] })
        and every i in order[..turn] { is_served(budgets[i], wanted[i], spare) }
    }

    lacking = wanted[index] - budgets[index]
    if lacking <= 0 or (lacking > spare and shortfall is :nothing) { continue }
    given = min(lacking, spare)
    budgets[index] += given
    spare -= given
  }

  budgets
}

pub spec fn lists_each(order: [Int], count: Int) -> Bool {
  (every index in order { 0 <= index < count }) and every index in 0..count { order.has(index) }
}

pub spec fn is_served(budget: Int, wanted: Int, spare: Int) -> Bool {
  budget >= wanted or wanted - budget > spare
}
