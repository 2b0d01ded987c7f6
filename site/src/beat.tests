import ./helpers { cleaning, mlk_day, parade }
import ./samples

const saved = json.encode(samples.first_beat())

expect from_save(saved) == samples.first_beat()

// This was written before there were dates and holidays.
test "an old save is read as it was" {
  old_save = `{"poles":[[0,{"name":"Elm","signs":[{"id":0,"clauses":[{"rule":"street_cleaning","schedule":{"days":["tuesday"],"start":540,"end":660,"weeks":{"alternate":false}},"except_permits":[]}]}],"next_id":1}]],"next_id":1}`
  var elm = Pole("Elm")
  elm.append_sign([cleaning])
  expect from_save(old_save) == Beat(elm)
}

test "a save keeps its holidays, and is refused if one has no name or no such date" {
  beat = Beat(Pole("Elm", holidays: [mlk_day, parade]))
  expect from_save(json.encode(beat)) == beat
  (right, wrong) = each(("Parade", ""), ("2027-01-26", "2027-02-30"))
  expect from_save(json.encode(beat).replace(right, wrong)) is none
}

// This was written before there was grace.
test "a save with holidays and no grace is read as having none" {
  old_save = `{"poles":[[0,{"name":"Elm","signs":[],"holidays":[{"name":"Parade","date":{"once":"2027-01-26"}}],"next_id":0}]],"next_id":1}`
  expect from_save(old_save) == Beat(Pole("Elm", holidays: [parade], grace: 0))
}

test "a save keeps its grace, and is refused if the menu doesn't offer that" {
  beat = Beat(Pole("Elm", grace: 10))
  expect from_save(json.encode(beat)) == beat
  expect from_save(json.encode(beat).replace(`"grace":10`, `"grace":7`)) is none
}

// The claims on moving, editing and removing a sign rely on this.
test "a save is refused if a sign's id is repeated, or could be given out again" {
  damaged = saved.replace(`"id":1,`, each(`"id":0,`, `"id":9,`))
  expect damaged != saved and from_save(damaged) is none
}

test "a pole that's added again is a copy, whatever number its name was given" (name: Text) {
  var beat = Beat(Pole(name))
  for _ in 0..each(0, 1, 11) { beat.add(Pole(name)) }
  var sent = Pole(name)
  sent.add_sign([cleaning])
  expect beat.find_copy(sent) is none
  id = beat.add(sent)
  expect beat.find_copy(sent) == id
}

test "a copy has the same holidays, in any order" {
  beat = Beat(Pole("Elm", holidays: [mlk_day, parade]))
  expect beat.find_copy(Pole("Elm", holidays: [parade, mlk_day])) == 0
  others = each<List<Holiday>>(
    [],
    [mlk_day],
    [mlk_day, Holiday { ..parade, name: "Fair" }],
    [mlk_day, Holiday { ..parade, date: mlk_day.date }],
    [mlk_day, parade, Holiday { ..parade, name: "Fair" }],
  )

  expect beat.find_copy(Pole("Elm", holidays: others)) is none
}

test "a copy has the same grace" (kept: Grace, sent: Grace) {
  expect (Beat(Pole("Elm", grace: kept)).find_copy(Pole("Elm", grace: sent)) == 0) == (kept == sent)
}

test "a pole whose name has any other ending isn't a copy" (name: Text, words: Text) {
  ending = each(" ({words}a)", " (2{words} )", " (2){words}.", " ()", " (2", " 2", " (+2)", "s (2)")
  expect Beat(Pole("{name}{ending}")).find_copy(Pole(name)) is none
}
