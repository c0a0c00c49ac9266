// bends [FILE] [--card]
//
// Plans the order of the bends in an iron bar, and prints a shop card.
import cli
import io
import screen_io { ScreenIo }
import terminal
import extra/term_ui as ui
import ./app { App }
import ./card
import ./example
import ./job { Job }
import ./job_file { JobFile }
import ./view

// Plans the order of the bends in an iron bar. Each change is saved in FILE. With no FILE, it opens
// an example and saves nothing.
data Options {
  file: cli.File?,
  card: Bool,  // only print the shop card
}

Options is cli.Cli { file as "FILE" }

// A file is written in one place, which looks first at what it holds.
claim never uses files except [JobFile.load, JobFile.holds, JobFile.save]

// How long the program has to finish after a signal such as SIGTERM.
const time_to_stop = 5s
const retry_interval = 2s

// `latest` is the job as it was at the start, or at the last try to save it.
type Saver { file: JobFile?, latest: Job, has_changed: Bool = false, failure: LogLine? = none }

fn Saver.open(options: Options) -> Saver {
  name = options.file else return Saver { file: none, latest: example.greek_key() }
  var file = JobFile.new(name.path())
  saved = file.load()
  if saved is none and options.card { fail io.error(name.path(), :missing) }
  Saver { file, latest: saved else Job.new(thickness: 10, length: 300) }
}

fn Saver.save_changes(edit self, job: Job, retries: Bool) {
  if job != @latest or (retries and @failure is not none) { @save(job) }
}

// The file may have been replaced or deleted since the last change was saved.
fn Saver.save_at_end(edit self, job: Job) {
  is_lost = @has_changed and @file is some(file) and not file.holds(job)
  if is_lost { @save(job) } else { @save_changes(job, retries: true) }
}

fn Saver.save(edit self, job: Job) {
  edit file = @file else return
  (@latest, @has_changed, @failure) = (job, true, none)
  file.save(job) catch e { @failure = "{e}" }
}

fn Saver.saving(self) -> view.Saving {
  if @file is none { return :example }
  if @failure is some(reason) { :failed("{reason}") } else { :saved }
}

// Takes over the terminal, runs the view until it ends, and then puts the terminal back.
fn run_on_screen(edit app: App, edit saver: Saver) -> ui.Ending {
  (ending, received) = terminal.full_screen(time_to_stop, screen => with ScreenIo = screen.io() {
    // `ui.run` would copy a search's growing memory at every event.
    ui.run_without_undo((edit provider) => with ui.View = edit provider {
      view.show(edit app, saver.saving())
      retries = saver.failure is not none and ui.every("retry", retry_interval)
      saver.save_changes(app.work.job, retries)
    })
  })

  // If a signal stopped the program, it exits by that signal once main has returned.
  if received is some(signal) { Signals.exit_with_signal(signal) }
  ending
}

// Returns the exit code. However the screen ends, the job is saved or else printed.
fn edit_job(edit app: App, edit saver: Saver) -> u8 {
  exit_code = exit_code_for(run_on_screen(edit app, edit saver)) catch e {
    io.report(1, "bends: can't use the terminal: {e}")
  }

  saver.save_at_end(app.work.job)
  reason = saver.failure else return exit_code
  Console.print(job_file.to_json(app.work.job))
  io.report(1, "bends: can't save the job, so it's printed above: {reason}")
}

table exit_code_for(ending: ui.Ending) -> u8 {
  :quit        => 0
  :interrupted => 130  // as a shell reports Ctrl-C
}

fn main() -> u8 {
  options = cli.read<Options>("bends") catch e { return cli.report(e) }
  var saver = Saver.open(options) catch e { return io.report(1, "bends: can't read the job: {e}") }
  var app = App.new(saver.latest)
  exit_code = if options.card { 0 } else { edit_job(edit app, edit saver) }
  if exit_code == 0 { Console.print(card.shop_card(app.work)) }
  exit_code
}
