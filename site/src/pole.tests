import ./helpers { cleaning, mlk_day, parade, two_hours }

// From the top, their ids are 3, 2, 1 and 0, so that none is also a position.
fn four_signs() -> Pole {
  var pole = Pole("Elm")
  for _ in 0..4 { pole.add_sign([two_hours]) }
  pole
}

fn after_move(id: Int, to: Size) -> List<Int> {
  var pole = four_signs()
  pole.move_sign(id, to)
  pole.signs.map(sign => sign.id)
}

test after_move {
  3, 2 => [2, 1, 3, 0]
  0, 1 => [3, 0, 2, 1]
  2, 1 => [3, 2, 1, 0]
  2, 9 => [3, 1, 0, 2]
  7, 0 => [3, 2, 1, 0]
}

test "editing or removing a sign keeps the others in order" {
  var pole = four_signs()
  pole.put_sign(1, [cleaning])
  for id in [3, 7] { pole.remove_sign(id) }
  expect pole.signs.map(sign => (sign.id, sign.clauses[0]))
    == [(2, two_hours), (1, cleaning), (0, two_hours)]
}

test "a holiday is edited where it's listed, and one of two equals is removed" {
  var pole = Pole("Elm", holidays: [parade, mlk_day, parade])
  fair = Holiday { ..parade, name: "Fair" }
  pole.put_holiday(mlk_day, fair)
  expect pole.holidays == [parade, fair, parade]
  for gone in [parade, mlk_day] { pole.remove_holiday(gone) }
  expect pole.holidays == [fair, parade]
  pole.put_holiday(each(none, some(mlk_day)), mlk_day)
  expect pole.holidays == [fair, parade, mlk_day]
}
