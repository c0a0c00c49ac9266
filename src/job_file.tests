import sim
import system { FakeDisk }
import ./example { greek_key }
import ./samples { job_of, on_post, random_job, springy }

with Fs, Disk, FileInfo, FileControl = FakeDisk.new()

fn loaded() -> Job? {
  var file = JobFile.new("gate.json")
  file.load()
}

test "a job reads back as it was saved" (seed: u64) {
  var file = JobFile.new("gate.json")
  expect file.load() is none
  file.save(greek_key())
  file.save(random_job(seed, 8))
  expect loaded() == random_job(seed, 8)
}

test "any job reads back as it was saved, whatever its names and sizes" (job: Job) {
  var file = JobFile.new("gate.json")
  file.save(job)
  expect loaded() == job
}

test "a file keeps the keys that it has always had" {
  bench = `"bench":{"pull":"clockwise","obstacles":[],"post":30.0}`
  saved = `{"bar":{"thickness":10.0,"first_straight":7.0,"bends":[],"springback":0.0},"steps":[],`
    + bench
    + "}"
  var job = on_post(30, job_of(7, []))
  job.bench.pull_direction = :clockwise
  Fs.files["gate.json"] = copy saved.bytes
  expect json.encode(job) == saved and loaded() == job
}

test "a file from before posts had a size has a point" {
  before = `{"bar":{"thickness":10,"first_straight":7},"steps":[],"bench":{"obstacles":[]}}`
  Fs.files["gate.json"] = copy before.bytes
  var file = JobFile.new("gate.json")
  expect file.load() == on_post(0, job_of(7, []))
  file.save(on_post(30, job_of(7, [])))
  expect loaded()?.bench.post == 30
}

test "a file from before springback has none" {
  before = `{"bar":{"thickness":10,"first_straight":7,"bends":[]},"steps":[],"bench":{"post":30}}`
  Fs.files["gate.json"] = copy before.bytes
  var file = JobFile.new("gate.json")
  expect file.load() == springy(0, on_post(30, job_of(7, [])))
  file.save(springy(2.5, job_of(7, [])))
  expect loaded()?.bar.springback == 2.5
}

test "a file with a pull of more than 179.9° is refused" {
  most = springy(4.9, job_of(100, [(90, 100), (-175, 500)]))
  Fs.files["gate.json"] = json.encode(most).into_bytes()
  expect loaded() == most
  (good, bad) = each((":4.9", ":5"), (":175.0", ":175.1"))
  Fs.files["gate.json"] = json.encode(most).replace(good, bad).into_bytes()
  expect loaded() fails json.Error { .. }
}

test "whatever has been put in the file since it was read is left alone" {
  var file = JobFile.new("gate.json")
  if each(true, false) { file.save(greek_key()) }
  contents = each("coal, borax", "", "\{}", to_json(job_of(7, []))).bytes
  Fs.files["gate.json"] = copy contents
  for _ in 0..2 { expect file.save(job_of(100, [])) fails ChangedElsewhere {} }
  expect Fs.files["gate.json"] == contents
}

test "an older version of the job that has been put back in the file is left alone" {
  var file = JobFile.new("gate.json")
  file.save(greek_key())
  backup = copy Fs.files["gate.json"]
  file.save(job_of(100, []))
  Fs.files["gate.json"] = backup
  expect file.save(job_of(200, [])) fails ChangedElsewhere {}
  expect loaded() == greek_key()
}

test "a file that breaks a rule is refused" {
  (good, bad) = each(
    (`"bend":1`, `"bend":0`),
    (`"bend":1`, `"bend":6`),
    (`{"bend":1,"held":"b"},`, ""),
    (`"angle":90.0`, `"angle":180.0`),
    (`"thickness":10.0`, `"thickness":0`),
    (`"post":0.0`, `"post":-0.1`),
    (`"springback":0.0`, `"springback":-0.1`),
    (`"springback":0.0`, `"springback":15.1`),
    (`"springback":0.0`, `"springback":2.55`),
    (`"obstacles"`, `"obstacle"`),
    (`"vise"`, `"\u001b[2J"`),
  )
  Fs.files["gate.json"] = json.encode(greek_key()).replace(good, bad).into_bytes()
  expect loaded() fails json.Error { .. }
}

fn replaces_job(job: Job) -> Bool {
  var file = JobFile.new("gate.json")
  _ = file.load() catch _ { return false }
  file.save(job) catch _ { return false }
  true
}

test "whatever fails, the file has the old job or the new one" {
  (before, after) = (greek_key(), job_of(100, [(90, 50)]))
  expect replaces_job(before)
  is_saved = simulate(() => sim.with_crashes(() => replaces_job(after)))
  Disk.restart(Sim.below(9))
  expect loaded() == after or (loaded() == before and not is_saved)
}

test "a save that fails, even after it has reached the disk, doesn't stop the next" {
  var file = JobFile.new("gate.json")
  file.save(greek_key())
  simulate(() => file.save(job_of(100, [])) catch _ {})
  file.save(job_of(200, []))
  expect loaded() == job_of(200, [])
}
