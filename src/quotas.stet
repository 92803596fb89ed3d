// Quotas keep one caller from filling the server's memory, or from making loads slow to plan.
import ./rejection { Rejection }

const max_per_mealtime = 100
const max_in_all = 100_000

// Each takes the number of rows that the caller has already, and fails if there's no room for more.
pub fn check_mealtime(used: Int) {
  if used >= max_per_mealtime { fail Rejection.quota }
}

pub fn check_total(used: Int) {
  if used >= max_in_all { fail Rejection.quota }
}
