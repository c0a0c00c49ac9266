// The state of the interface, and what the smith can do to it. There are no ports here.
import ./checked { Checked }
import ./drawing { Zoom }
import ./form { Form }
import ./job { Job }
import ./search { Search, has_knot, is_hopeless, is_sound }
import ./swing { Position, test_interval }

pub table Page | title: Str | key: Char {
  bar          | "Bar"      | '1'
  bench        | "Bench"    | '2'
  order        | "Order"    | '3'
  card         | "Card"     | '4'
}

pub type Mode =
  | browsing
  | entering(Form)
  | searching(Search)
  // The suggestion is shown in place of the job, which stays as it was until she accepts.
  | suggesting(Checked)

pub data App {
  work: Checked,
  past: List<Job> = [],
  page: Page,
  mode: Mode = :browsing,
  notice: Text = "",
  // The selected straight, which follows the bend before it.
  bar_row: Size = 0,
  obstacle: Size = 0,
  step: Size = 0,
  // Where the smith has moved the selected swing to, if she has.
  pulled: Position? = none,
  is_playing: Bool = false,
  zoom: Zoom = :swing,
}

pub fn App.new(take job: Job) -> App {
  work = Checked.new(job)
  page: Page = if work.job.steps.is_empty() { :bar } else { :order }
  App { page, step: work.first_blocked() else 0, work }
}

pub fn App.shown(self) -> read Checked {
  if @mode is :suggesting(suggestion) { suggestion } else { @work }
}

// Every edit goes through here, so that it's checked and can be undone.
fn App.change<E>(edit self, alter: fn(edit Job) fails E) {
  var job = copy @work.job
  alter(edit job)
  if job == @work.job { return }
  @past.push(@work.job)
  @adopt(job)
}

fn App.adopt(edit self, take job: Job) {
  @bar_row = min(@bar_row, job.bar.bends.size)
  @obstacle = min(@obstacle, max(job.bench.obstacles.size - 1, 0))
  @step = min(@step, max(job.steps.size - 1, 0))
  @work = Checked.new(job)
  @mode = :browsing
  @rest_swing()
}

pub fn App.undo(edit self) {
  if @past.pop() is some(job) { @adopt(job) }
}

pub fn App.remove_bend(edit self) {
  index = @bar_row - 1
  @change((edit job) => job.remove_bend(index))
}

pub fn App.remove_obstacle(edit self) {
  index = @obstacle
  @change((edit job) => _ = job.bench.obstacles.remove(index))
}

pub fn App.reverse_pull(edit self) {
  @change((edit job) => job.bench.pull_direction = job.bench.pull_direction.other())
}

pub fn App.ask(edit self, take questions: Form) { @mode = :entering(questions) }

// After a mistake, the form stays open.
pub fn App.submit_form(edit self) {
  claim if fails { @work == old @work and @past == old @past }

  :entering(answers) = copy @mode else return
  @change((edit job) => answers.apply(edit job))
  @mode = :browsing
  if answers.purpose is :new_bend(index) { @bar_row = index + 1 }
  if answers.purpose is :new_obstacle(_) { @obstacle = @work.job.bench.obstacles.size - 1 }
}

pub fn App.has_steps(self) -> Bool { not @work.job.steps.is_empty() }

pub fn App.select_step(edit self, step: Size) {
  if step != @step { @rest_swing() }
  @step = step
}

// Moves the selected step one place earlier or later, and keeps it selected.
pub fn App.move_step(edit self, offset: Int) {
  claim @work.job.bar == old @work.job.bar and @work.job.bench == old @work.job.bench

  (from, to) = (@step, @step + offset)
  if not (0 <= to < @work.job.steps.size) { return }
  @change((edit job) => job.swap_steps(from, to))
  @step = to
}

pub fn App.hold_other_end(edit self) {
  claim @work.job.bar == old @work.job.bar and @work.job.bench == old @work.job.bench

  index = @step
  @change((edit job) => job.hold(index, job.steps[index].held.other()))
}

pub fn App.start_search(edit self) {
  claim if @work.finding is :plan(plan) and plan.blocked_count() > 0 {
    @mode is :searching(search) and search.job == @work.job
  }

  claim if @work.finding is :too_short(_) { identical(@mode, old @mode) }

  if @work.is_too_short() {
    @notice = "A straight is too short for its bends. Lengthen it on the Bar page."
  } else if @work.first_blocked() is none {
    @notice = "Every step is already clear."
  } else {
    @mode = :searching(Search.new(@work.job))
  }
}

// A longer bar takes longer to check, so it gets fewer tries between two looks at the keyboard.
pub fn App.search_a_while(edit self) {
  claim @work == old @work
  claim if old @mode is :searching(started) {
    match @mode {
      :searching(search) => search.job == started.job
      :suggesting(suggestion) => is_sound(suggestion.job, started.job)
      :browsing => is_hopeless(started.job) or has_knot(started.job)
      :entering(_) => false
    }
  }

  for _ in 0..=20_000 / (@work.job.steps.size + 1) {
    :searching(search) = edit @mode else return
    match search.advance() {
      :still_looking => {}
      :found(job) => {
        @mode = :suggesting(Checked.new(job))
        @rest_swing()
      }
      :impossible => {
        @mode = :browsing
        @notice = "No order works, whichever ends are held. Change the bar or the bench."
      }
    }
  }
}

pub fn App.accept_suggestion(edit self) {
  claim if old @mode is :suggesting(suggestion) { @work.job == suggestion.job }

  :suggesting(suggestion) = replace(edit @mode, :browsing) else return
  @change((edit job) => job = suggestion.job)
}

pub fn App.cancel(edit self) {
  @mode = :browsing
  @rest_swing()
}

fn App.rest_swing(edit self) { (@pulled, @is_playing) = (none, false) }

fn App.finish(self) -> Position {
  job = @shown().job
  swing.position_of(job.bar.pull_for(job.bar.bends[job.steps[@step].bend]))
}

// How far the selected swing gets before it's finished or stopped.
fn App.stop(self) -> Position { @shown().verdict(@step)?.strike()?.position else @finish() }

pub fn App.position(self) -> Position { @pulled else @stop() }

// These two move the picture from one tested position to the next, even past a strike.
pub fn App.swing_forward(edit self) {
  next = min((@position() / test_interval + 1) * test_interval, @finish())
  @pulled = if @position() < @stop() { min(next, @stop()) } else { next }
}

pub fn App.swing_back(edit self) {
  previous = max(@position().ceil_div(test_interval) - 1, 0) * test_interval
  @pulled = if @position() > @stop() { max(previous, @stop()) } else { previous }
}

pub fn App.play_or_pause(edit self) {
  @is_playing = not @is_playing
  if @is_playing and @position() >= @stop() { @pulled = 0 }
}

pub fn App.play_on(edit self) {
  if @position() < @stop() { @swing_forward() } else { @rest_swing() }
}
