// A proved figure reaches the officer through these words, so each is read back.

test "every length up to three days reads back" {
  for minutes in 0..=3 * 1440 {
    var total = 0
    text = length(minutes)
    words = text.words().list()
    for part in words.chunks(2) {
      count = part[0].to_int() else panic("not a number")
      total += count * match part[1] {
        "day" | "days" => 1440
        "hr" => 60
        "min" => 1
        else => panic("not a unit")
      }
    }

    expect total == minutes
  }
}

test "the clock shows each minute of the day in turn" {
  var now = 0
  for half in ["AM", "PM"] {
    for hour in [12, 1, 2, 3, 4, 5, 6, 7, 8, 9, 10, 11] {
      for minute in 0..60 {
        expect clock(now) == "{hour}:{minute / 10}{minute % 10} {half}"
        now += 1
      }
    }
  }
}
