import ./samples { job_of, pin, random_job, wall }

fn answered(take form: Form, answers: [Str]) -> Job {
  var job = job_of(100, [])
  for index, answer in answers { form.fields[index].typed = answer }
  form.apply(edit job)
  job
}

test "a bend is read with spaces, capitals and blanks" {
  expect answered(new_bend(0), [" 22.5 ", "R", ""]) == job_of(100, [(-22.5, 100)])
}

test "a mistake names its field" {
  angle = each("0", "180", "-90", "1.25", "ninety", "NaN", "99999999999999999999999")
  expect answered(new_bend(0), [angle]) fails Mistake { field: 0, .. }
  expect answered(new_bend(0), ["90", "up"]) fails Mistake { field: 1, .. }
  expect answered(new_bend(0), ["90", "l", each("0", "-5", "100000.1")]) fails Mistake {
    field: 2,
    ..,
  }

  expect answered(new_obstacle(pin(0, 0, 1)), ["0", "-100001"]) fails Mistake { field: 1, .. }
  expect answered(new_obstacle(pin(0, 0, 1)), ["", "", "", "a\x07"]) fails Mistake { field: 3, .. }
}

test "obstacles are read" {
  expect answered(new_obstacle(wall(:back, 1)), ["f", "250", "wall"]).bench.obstacles
    == [wall(:front, 250)]
  expect answered(new_obstacle(pin(0, 0, 1)), ["-30", "40", "5.5"]).bench.obstacles
    == [pin(-30, 40, 5.5)]
}

test "a form that's left blank changes nothing" (seed: u64) {
  original = random_job(seed, 4)
  var job = copy original
  start(original.bar).apply(edit job)
  for index, bend in original.bar.bends { change_bend(index, bend).apply(edit job) }
  for index, obstacle in original.bench.obstacles {
    change_obstacle(index, obstacle).apply(edit job)
  }

  expect job == original
}
