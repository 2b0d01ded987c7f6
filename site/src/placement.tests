import ./clause { Rule }
import ./helpers { always, cleaning, loading, posted_limit, two_hours, weekdays }
import ./pole { Pole }

const free = Clause { rule: :free_parking, schedule: always }

fn limit(minutes: Limit) -> Clause { posted_limit(minutes, weekdays, 9, 18) }

// Gives the position of a new sign among signs of one clause each.
fn place(posted: List<Clause>, added: List<Clause>) -> Size {
  var pole = Pole("Elm")
  for clause in posted { pole.append_sign([clause]) }
  pole.add_sign(added)
}

test "a new sign of bans goes on top" {
  rule = each<Rule>(:no_parking, :no_stopping, :street_cleaning, :permit_only)
  expect place([two_hours, loading, cleaning], [Clause { ..cleaning, rule }, cleaning]) == 0
}

test "a new sign of limits goes under the lowest ban, or limit that's shorter than its longest" {
  posted: List<Clause> = [limit(30), cleaning, limit(240), limit(120), free]
  expect place(posted, [limit(each(15, 120))]) == 2
  expect place(posted, [limit(121)]) == 4
  expect place(posted, [limit(15), limit(180), limit(60)]) == 4
  expect place([limit(30), loading], [limit(60)]) == 2
  expect place([free, limit(60)], [limit(60)]) == 0
  expect place([], [limit(60)]) == 0
}

test "any other new sign goes under the bans, and over the rest" {
  added = each<List<Clause>>(
    [loading],
    [free],
    [cleaning, limit(240)],
    [limit(240), free],
    [loading, cleaning],
  )
  expect place([free, cleaning, loading, two_hours], added) == 3
  expect place([two_hours], added) == 0
}
