// Asks the built program, PROGRAM, for a suggestion for long borders, and times it.
import exec
import io
import json
import random
import settings
import tasks
import extra/tui
import /src/bar { Bend, Side }
import /src/bench { Block, Obstacle, Wall }
import /src/job { Job }
import /src/job_file
import /src/measure { Degrees, Length }
import ./shuffle { shuffled }

// Each turn is positive to the left, and they repeat. It's bent between a wall and a vise.
fn border(turns: [Degrees], count: Size, wall: Length) -> Job {
  var job = Job.new(10, 100)
  for index in 0..count {
    turn = turns[index % turns.size]
    side: Side = if turn > 0 { :left } else { :right }
    job.insert_bend(index, Bend { side, angle: turn.abs(), straight: 100 })
  }

  job.bench.post = 30
  job.bench.obstacles = [
    Obstacle { name: "wall", outline: :wall(Wall { direction: :back, distance: wall }) },
    Obstacle { name: "vise", outline: :block(Block { x: 280, y: -340, width: 220, depth: 160 }) },
  ]
  job
}

// Takes the suggestion, and returns its marks and held ends as the program has saved them.
fn suggestion_for(job: Job, limit: Duration) -> Text {
  io.save("border.json", job_file.to_json(job))
  program = settings.program("PROGRAM") else panic("PROGRAM isn't set")
  options = exec.Start {
    input: :terminal,
    output: :terminal,
    rows: 24,
    columns: 80,
    input_permit: exec.any_input(),
  }

  :started(child) = exec.start("{program} border.json", options) else panic("it didn't start")
  terminal = Exec.stream(child, :input) else panic("it has no terminal")
  var screen = tui.Pane.new(80, 24, 0), has_asked = false
  deadline = Clock.monotonic() + limit
  loop {
    shown = screen.frame(0).text()
    if shown.contains("Suggested order") and shown.contains("all clear") { break }
    if Clock.monotonic() > deadline { panic("there was no suggestion within {limit}:\n{shown}") }

    if not has_asked and shown.contains("suggest") {
      terminal.add("s".bytes)
      has_asked = true
    }

    output = tasks.limit_waits(limit, () => terminal.next()) catch _ { none }
    _ = screen.push(output else panic("it stopped at:\n{shown}"))
  }

  terminal.add("\rq".bytes)

  // Read to the end, since it can't end while the terminal's buffer is full.
  while tasks.limit_waits(10s, () => terminal.next()) is not none {}
  if not exec.wait_for_end(child) is :exited(0) { panic("it didn't end cleanly") }

  saved = json.decode_saved<Job>(io.read("border.json"))
  saved.steps.map(step => "{step.bend + 1}{step.held.letter}").join(" ")
}

fn main() {
  // Each of these has an order, but few of its orders work.
  var rng = random.new(1)
  for job in [
    border([135, -90, -45], 29, wall: 580),
    border([30, -90, 60], 25, wall: 600),
    border([120, -120], 24, wall: 560),
    border([60, -90, -60, -45, 90, 45], 27, wall: 620),
    border([-90, 90, 60, -60, 45, -45], 26, wall: 560),
    border([45, -90, 45], 25, wall: 540),
  ] {
    for _ in 0..2 { _ = suggestion_for(shuffled(edit rng, job), 30s) }
  }

  // The mender finds this one, and the same list always gets the same suggestion.
  expected = "2B 20A 15A 21A 22A 5B 17A 12B 14A 9A 11A 16B 7A 13B 4B 8B 6A 1B 18A 19A 10B 3B"
  found = suggestion_for(border([45, -90, 45], 22, wall: 540), 10s)
  if found != expected { panic("the suggestion has changed to {found}") }

  _ = suggestion_for(border([45, -90, 45], 25, wall: 540), 10s)
  _ = suggestion_for(border([45, -90, 45], 28, wall: 600), 10s)
  _ = suggestion_for(border([45, -90, 45], 28, wall: 540), 60s)
}
