// How much one gathering may store. Each is far more than a family needs.
import error

pub table Quota | most: Int {
  relatives     | 500
  batches       | 200
  promises      | 5_000
  purchases     | 5_000
}

// Refuses one more row if there are `count` already.
pub fn Quota.check_room(self, count: Int) {
  if count >= @most {
    fail error.conflict("The gathering has as many of those as it can hold.", code: "over_quota")
  }
}

test "the last place can be taken, and no more" {
  quota = each(Quota.all)
  quota.check_room(quota.most - 1)
  expect quota.check_room(quota.most) fails error.Error { status: 409, .. }
}
