// A helper for borders.stet and src/search.tests. It's here since a script can't import a .tests
// file.
import random
import /src/grip { End }
import /src/job { Job, Step }

// The same job in a random order, with random ends held.
pub fn shuffled(edit rng: random.Rng, job: Job) -> Job {
  var steps = job.steps.map(step => Step { ..step, held: End.all[rng.below(2)] })
  rng.shuffle(edit steps)
  job.reordered(steps) else panic("a shuffle lost a step")
}
