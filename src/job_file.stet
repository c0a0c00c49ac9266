// Keeps a job in a JSON file.
import io
import json
import ./job { Job }

pub type JobFile {
  path: Path,
  // What the file may hold if nobody else has changed it. A save that fails may still have reached
  // the disk, so there can be several.
  expected: List<Job> = [],
}

pub type ChangedElsewhere {}

pub ChangedElsewhere is Shown {
  fn text(self) -> LogLine { "something else has changed the file" }
}

pub fn JobFile.new(take path: Path) -> JobFile { JobFile { path } }

pub fn to_json(job: Job) -> Text { json.pretty(json.encode(job)) }

// Returns none if there's no such file yet.
pub fn JobFile.load(edit self) -> Job? {
  contents = io.read(@path) catch io.Error { reason: :missing, .. } { return none }
  job = json.decode_saved<Job>(contents)
  @expected = [job]
  job
}

pub fn JobFile.save(edit self, job: Job) {
  @expected.push_unique(job)
  io.update(@path, contents => {
    if contents is some(bytes) {
      found = json.decode_saved<Job>(bytes) catch _ { fail ChangedElsewhere {} }
      if not @expected.has(found) { fail ChangedElsewhere {} }
    }

    "{to_json(job)}\n".into_bytes()
  })

  @expected = [job]
}
