import sim
import system { FakeDisk }
import ./example { greek_key }
import ./samples { job_of, random_job }

with Fs, Disk, FileInfo, FileControl = FakeDisk.new()

fn loaded() -> Job? {
  var file = JobFile.new("gate.json")
  file.load()
}

test "a job reads back as it was saved" (seed: u64) {
  var file = JobFile.new("gate.json")
  expect file.load() is none
  file.save(greek_key())
  file.save(random_job(seed, 8))
  expect loaded() == random_job(seed, 8)
}

test "a file that breaks a rule is refused" {
  (good, bad) = each(
    (`"bend":1`, `"bend":0`),
    (`"bend":1`, `"bend":6`),
    (`{"bend":1,"held":"b"},`, ""),
    (`"angle":90.0`, `"angle":180.0`),
    (`"thickness":10.0`, `"thickness":0`),
    (`"obstacles"`, `"obstacle"`),
    (`"vise"`, `"\u001b[2J"`),
  )
  Fs.files["gate.json"] = json.encode(greek_key()).replace(good, bad).into_bytes()
  expect loaded() fails json.Error { .. }
}

fn replaces_job(job: Job) -> Bool {
  var file = JobFile.new("gate.json")
  _ = file.load() catch _ { return false }
  file.save(job) catch _ { return false }
  true
}

test "whatever fails, the file has the old job or the new one" {
  (before, after) = (greek_key(), job_of(100, [(90, 50)]))
  expect replaces_job(before)
  is_saved = simulate(() => sim.with_crashes(() => replaces_job(after)))
  Disk.restart(Sim.below(9))
  expect loaded() == after or (loaded() == before and not is_saved)
}
