// Works the whole interface by its keys, with no terminal.
import extra/term_ui as ui
import ./app { App }
import ./job { Job }
import ./view

pub const up = "\x1b[A"
pub const down = "\x1b[B"
pub const right = "\x1b[C"
pub const left = "\x1b[D"
pub const escape = "\x1b"

pub data Smith { app: App, session: ui.Session, screen: Text = "", saving: view.Saving = :saved }

pub fn Smith.new(job: Job, size: (Int, Int) = (80, 24)) -> Smith {
  var smith = Smith { app: App.new(job), session: ui.Session.new(size) }
  smith.look()
  smith
}

pub fn Smith.look(edit self) {
  edit app = @app
  frame = @session.render((edit provider) => with ui.View = edit provider {
    view.show(edit app, @saving)
  })

  @screen = frame.text()
}

pub fn Smith.press(edit self, keys: Str) {
  @session.send_keys(keys)
  @look()
}

// Lets timers fire this many times.
pub fn Smith.wait(edit self, beats: Size) {
  for _ in 0..beats {
    @session.advance(100ms)
    @look()
  }
}

pub fn Smith.sees(self, text: Str) -> Bool { @screen.contains(text) }

pub fn Smith.job(self) -> Job { @app.work.job }

pub fn Smith.marks(self) -> List<Int> { @app.work.job.steps.map(step => step.bend + 1) }

// A smith who has asked for a suggestion, and waited long enough for a short bar's answer.
pub fn after_search(job: Job) -> Smith {
  var smith = Smith.new(job)
  smith.press("s")
  smith.wait(2)
  smith
}
