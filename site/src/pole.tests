import ./clause { Rule }
import ./helpers { always, cleaning, loading, mlk_day, parade, posted_limit, two_hours, weekdays }

const free = Clause { rule: :free_parking, schedule: always }

fn limit(minutes: Limit) -> Clause { posted_limit(minutes, weekdays, 9, 18) }

// Gives the position of a new sign among signs of one clause each.
fn place(posted: List<Clause>, added: List<Clause>) -> Size {
  var pole = Pole("Elm")
  for clause in posted { pole.append_sign([clause]) }
  pole.add_sign(added)
}

test "a new sign of bans goes on top" {
  rule = each<Rule>(:no_parking, :no_stopping, :street_cleaning, :permit_only)
  expect place([two_hours, loading, cleaning], [Clause { ..cleaning, rule }, cleaning]) == 0
}

test "a new sign of limits goes under the lowest ban, or limit that's shorter than its longest" {
  posted: List<Clause> = [limit(30), cleaning, limit(240), limit(120), free]
  expect place(posted, [limit(each(15, 120))]) == 2
  expect place(posted, [limit(121)]) == 4
  expect place(posted, [limit(15), limit(180), limit(60)]) == 4
  expect place([limit(30), loading], [limit(60)]) == 2
  expect place([free, limit(60)], [limit(60)]) == 0
  expect place([], [limit(60)]) == 0
}

test "any other new sign goes under the bans, and over the rest" {
  added = each<List<Clause>>(
    [loading],
    [free],
    [cleaning, limit(240)],
    [limit(240), free],
    [loading, cleaning],
  )
  expect place([free, cleaning, loading, two_hours], added) == 3
  expect place([two_hours], added) == 0
}

// From the top, their ids are 3, 2, 1 and 0, so that none is also a position.
fn four_signs() -> Pole {
  var pole = Pole("Elm")
  for _ in 0..4 { pole.add_sign([two_hours]) }
  pole
}

fn after_move(id: Int, to: Size) -> List<Int> {
  var pole = four_signs()
  pole.move_sign(id, to)
  pole.signs.map(sign => sign.id)
}

test after_move {
  3, 2 => [2, 1, 3, 0]
  0, 1 => [3, 0, 2, 1]
  2, 1 => [3, 2, 1, 0]
  2, 9 => [3, 1, 0, 2]
  7, 0 => [3, 2, 1, 0]
}

test "editing or removing a sign keeps the others in order" {
  var pole = four_signs()
  pole.put_sign(1, [cleaning])
  for id in [3, 7] { pole.remove_sign(id) }
  expect pole.signs.map(sign => (sign.id, sign.clauses[0]))
    == [(2, two_hours), (1, cleaning), (0, two_hours)]
}

test "a holiday is edited where it's listed, and one of two equals is removed" {
  var pole = Pole("Elm", holidays: [parade, mlk_day, parade])
  fair = Holiday { ..parade, name: "Fair" }
  pole.put_holiday(mlk_day, fair)
  expect pole.holidays == [parade, fair, parade]
  for gone in [parade, mlk_day] { pole.remove_holiday(gone) }
  expect pole.holidays == [fair, parade]
  pole.put_holiday(each(none, some(mlk_day)), mlk_day)
  expect pole.holidays == [fair, parade, mlk_day]
}
