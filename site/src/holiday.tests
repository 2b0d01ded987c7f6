import ./helpers { date_at, day_at, mlk_day, parade }

// Lists the holiday's dates in 2027 and 2028.
fn dates_of(date: HolidayDate) -> Text {
  var found = List<Text>()
  for day in day_at("2027-01-01")..day_at("2029-01-01") {
    if any_on([Holiday { name: "Feast", date }], day) {
      found.push("{time.Date.from_day_number(day)}")
    }
  }

  found.join(" ")
}

expect dates_of(parade.date) == "2027-01-26"
expect dates_of(mlk_day.date) == "2027-01-18 2028-01-17"
expect dates_of(:floating(:last, :monday, 5)) == "2027-05-31 2028-05-29"
expect dates_of(:floating(:fourth, :monday, 5)) == "2027-05-24 2028-05-22"
expect dates_of(:floating(:last, :tuesday, 2)) == "2027-02-23 2028-02-29"
expect dates_of(:yearly(MonthDay { month: 2, day: 29 })) == "2028-02-29"

// The first is a Sunday, and stays one.
expect dates_of(:yearly(MonthDay { month: 7, day: 4 })) == "2027-07-04 2028-07-04"

test "holidays are named in the order of their days, and two may share one" {
  fair = Holiday { name: "Fair", date: :once(date_at("2027-01-18")) }
  found = between([parade, mlk_day, fair], day_at("2027-01-18"), day_at("2028-01-17"))
  expect found.map(seen => seen.name) == ["MLK Day", "Fair", "Parade", "MLK Day"]
  expect between([parade, mlk_day], day_at("2027-01-19"), day_at("2027-01-25")).is_empty()
}
