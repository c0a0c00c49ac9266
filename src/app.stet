// The state of the interface, and what the smith can do to it. There are no ports here.
import ./checked { Checked }
import ./drawing { Zoom }
import ./job { Job }
import ./swing { Position, test_interval }

pub data App {
  work: Checked,
  past: List<Job> = [],
  step: Size = 0,
  // Where the smith has moved the selected swing to, if she has.
  pulled: Position? = none,
  is_playing: Bool = false,
  zoom: Zoom = :swing,
}

pub fn App.new(take job: Job) -> App {
  work = Checked.new(job)
  App { step: work.strikes.find_where(strike => strike is not none) else 0, work }
}

// Every edit goes through here, so that it's checked and can be undone.
fn App.change(edit self, alter: fn(edit Job)) {
  var job = copy @work.job
  alter(edit job)
  if job == @work.job { return }
  @past.push(@work.job)
  @adopt(job)
}

fn App.adopt(edit self, take job: Job) {
  @step = min(@step, max(job.steps.size - 1, 0))
  @work = Checked.new(job)
  @rest_swing()
}

pub fn App.undo(edit self) {
  if @past.pop() is some(job) { @adopt(job) }
}

pub fn App.has_steps(self) -> Bool { not @work.job.steps.is_empty() }

pub fn App.select_step(edit self, step: Size) {
  if step != @step { @rest_swing() }
  @step = step
}

// Moves the selected step one place earlier or later, and keeps it selected.
pub fn App.move_step(edit self, offset: Int) {
  (from, to) = (@step, @step + offset)
  if not (0 <= to < @work.job.steps.size) { return }
  @change((edit job) => job.swap_steps(from, to))
  @step = to
}

pub fn App.hold_other_end(edit self) {
  index = @step
  @change((edit job) => job.hold(index, job.steps[index].held.other()))
}

fn App.rest_swing(edit self) { (@pulled, @is_playing) = (none, false) }

fn App.finish(self) -> Position {
  job = @work.job
  swing.position_of(job.bar.bends[job.steps[@step].bend].angle)
}

// How far the selected swing gets before it's finished or stopped.
fn App.stop(self) -> Position { @work.strikes[@step]?.position else @finish() }

pub fn App.position(self) -> Position { @pulled else @stop() }

// These two move the picture from one tested position to the next, even past a strike.
pub fn App.swing_forward(edit self) {
  next = min((@position() / test_interval + 1) * test_interval, @finish())
  @pulled = if @position() < @stop() { min(next, @stop()) } else { next }
}

pub fn App.swing_back(edit self) {
  previous = max(@position().ceil_div(test_interval) - 1, 0) * test_interval
  @pulled = if @position() > @stop() { max(previous, @stop()) } else { previous }
}

pub fn App.play_or_pause(edit self) {
  @is_playing = not @is_playing
  if @is_playing and @position() >= @stop() { @pulled = 0 }
}

pub fn App.play_on(edit self) {
  if @position() < @stop() { @swing_forward() } else { @rest_swing() }
}
