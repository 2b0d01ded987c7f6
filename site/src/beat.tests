import ./samples

const saved = json.encode(samples.first_beat())

expect from_save(saved) == samples.first_beat()

// The claims on moving, editing and removing a sign rely on this.
test "a save is refused if a sign's id is repeated, or could be given out again" {
  damaged = saved.replace(`"id":1,`, each(`"id":0,`, `"id":9,`))
  expect damaged != saved and from_save(damaged) is none
}
