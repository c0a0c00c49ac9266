// Keeps a job in a JSON file.
import io
import json
import ./job { Job }

pub type JobFile {
  path: Path,
  // What the file may hold if nobody else has changed it. A save that fails may still have reached
  // the disk, so there can be several.
  expected: List<Job> = [],
}

pub type ChangedElsewhere {}

pub ChangedElsewhere is Shown {
  fn text(self) -> LogLine { "something else has changed the file" }
}

pub fn JobFile.new(take path: Path) -> JobFile { JobFile { path } }

pub fn to_json(job: Job) -> Text { json.pretty(json.encode(job)) }

// Returns none if there's no such file yet.
pub fn JobFile.load(edit self) -> Job? {
  claim never uses files except [files.read]

  contents = io.read(@path) catch io.Error { reason: :missing, .. } { return none }
  job = json.decode_saved<Job>(contents)
  @expected = [job]
  job
}

// It's false if the file can't be read. Nor is a pipe read, since that could wait forever.
pub fn JobFile.holds(self, job: Job) -> Bool {
  claim never uses files except [files.read]

  (io.stat(@path)?.kind is some(:file) and json.decode_saved<Job>(io.read(@path)) == job) catch _ {
    false
  }
}

pub fn JobFile.save(edit self, job: Job) {
  claim never uses files except [io.update]
  claim if succeeds { replacement(job: job) returned _ }

  @expected.push_unique(job)
  io.update(@path, contents => replacement(contents, @expected, job))
  @expected = [job]
}

// What to write over a file's contents, which are none if it's missing.
fn replacement(contents: [u8]?, expected: [Job], job: Job) -> List<u8> {
  // Nothing is written over anything but an expected job.
  claim succeeds
    == if contents is some(bytes) {
      json.decode_saved<Job>(bytes) returns found and expected.has(found)
    } else {
      true
    }

  claim if succeeds { result == "{to_json(job)}\n".bytes }

  if contents is some(bytes) {
    found = json.decode_saved<Job>(bytes) catch _ { fail ChangedElsewhere {} }
    if not expected.has(found) { fail ChangedElsewhere {} }
  }

  "{to_json(job)}\n".into_bytes()
}
