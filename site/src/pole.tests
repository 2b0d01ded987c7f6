import ./helpers { cleaning, loading, two_hours }

test "a new sign goes under the bans, and over the rest" {
  var pole = Pole("Elm")
  expect pole.add_sign([two_hours]) == 0
  expect pole.add_sign([loading]) == 0
  expect pole.add_sign([cleaning]) == 1
  expect pole.signs.map(sign => sign.clauses[0]) == [loading, cleaning, two_hours]
}
