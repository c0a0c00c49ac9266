// The list of steps, beside a picture of the selected one's swing.
import extra/term_ui as ui
import extra/tui { Style }
import ./app { App }
import ./card
import ./checked { Checked, Verdict }
import ./drawing
import ./swing

const frame_time = 60ms

table Column | title: Str | align: ui.Align {
  mark       | "Mark"     | :right
  pull       | "Pull"     | :right
  hold       | "Hold"     | :left
  face       | "Face"     | :left
  verdict    | ""         | :left
}

pub const clear_style = Style { color: :green }
pub const stuck_style = Style { color: :red, bold: true }
const warning_style = Style { color: :yellow, bold: true }

table verdict_word(verdict: Verdict) -> Str {
  :clear         => "clear"
  :short_hold(_) => "HOLD?"
  :blocked(_)    => "BLOCKED"
}

table verdict_style(verdict: Verdict) -> Style {
  :clear         => clear_style
  :short_hold(_) => warning_style
  :blocked(_)    => stuck_style
}

pub fn show(edit app: App) {
  if not app.has_steps() {
    return ui.panel(
      "Order",
      height: :fill,
      () => ui.text("The bar has no bends yet. Press 1 to add some."),
    )
  }

  ui.row(height: :fill, () => {
    title = if app.mode is :suggesting(_) { "Suggested order" } else { "Order" }
    ui.panel(title, width: :fixed(32), () => step_list(edit app))
    picture(app)
  })

  caption(app.shown(), app.step)
  if app.mode is :browsing { reordering_keys(edit app) }
  if app.mode is :searching(_) { searching_keys(edit app) }
  if app.mode is :suggesting(_) { suggestion_keys(edit app) }
  if not app.shown().is_too_short() { picture_keys(edit app) }
}

fn step_list(edit app: App) {
  checked = app.shown()
  shown = Column.all.filter(column => column is not :verdict or not checked.is_too_short())
  columns =
    shown.map(column => ui.TableColumn { title: column.title, width: :fit, align: column.align })

  selected = ui.table_list("steps", columns, checked.job.steps.size, app.step, (row, index) => {
    column = shown[index]
    style = if column is :verdict { verdict_style(verdict_in(checked, row)) } else { Style {} }
    ui.label(cell(checked, row, column), style: style, align: column.align)
  })

  app.select_step(selected)
}

fn cell(checked: Checked, row: Size, column: Column) -> Text {
  claim if column is :pull {
    result == card.describe_pull(checked.job, checked.job.steps[row])
  }

  step = checked.job.steps[row]
  match column {
    :mark => "{step.bend + 1}"
    :pull => card.describe_pull(checked.job, step)
    :hold => step.held.letter
    :face => checked.job.grip(step).face.name
    :verdict => verdict_word(verdict_in(checked, row))
  }
}

fn verdict_in(checked: Checked, row: Size) -> Verdict {
  checked.verdict(row) else panic("a job that's too short has no column of verdicts")
}

fn picture(app: App) {
  if app.shown().is_too_short() {
    return ui.panel("From above", width: :fill, () => {
      ui.text("No swing can be checked until each straight has room for its bends. See page 1.")
    })
  }

  job = app.shown().job
  title = "From above, pulled {card.describe_position(app.position())}"
  ui.panel(title, width: :fill, () => {
    ui.canvas((edit frame) => {
      drawing.draw_swing(edit frame, job, swing.swing_of(job, app.step), app.position(), app.zoom)
    })

    ui.label("O post  X strike  ░ obstacle  ⠂⠂ swing", style: Style { dim: true })
  })
}

fn caption(checked: Checked, index: Size) {
  job = checked.job
  step = job.steps[index]
  grip = "hold end {step.held.letter}, marks {job.grip(step).face.name}"
  pull = "pull {card.describe_pull(job, step)} at mark {step.bend + 1}"
  ui.label("Step {index + 1}: {card.handling(job, index).words}, {grip}, {pull}.")

  verdict = checked.verdict(index) else return
  words: Text = match verdict {
    :clear => "This swing is clear."
    :short_hold(hold) => card.describe_short_hold(hold)
    :blocked(strike) => "BLOCKED: {card.describe_strike(job, strike)}."
  }

  ui.label(words, style: verdict_style(verdict))
}

fn reordering_keys(edit app: App) {
  if ui.is_pressed(:char('['), help: "earlier") { app.move_step(-1) }
  if ui.is_pressed(:char(']'), help: "later") { app.move_step(1) }
  if ui.is_pressed(:char('h'), help: "hold other end") { app.hold_other_end() }
  if ui.is_pressed(:char('s'), help: "suggest") { app.start_search() }
}

fn searching_keys(edit app: App) {
  if ui.is_pressed(:escape, help: "stop looking") { app.cancel() }
  if ui.every("search", 1ms) { app.search_a_while() }
}

fn suggestion_keys(edit app: App) {
  if ui.is_pressed(:enter, help: "use this one") { app.accept_suggestion() }
  if ui.is_pressed(:escape, help: "keep mine") { app.cancel() }
}

fn picture_keys(edit app: App) {
  if ui.is_pressed(:char(' '), help: "play") { app.play_or_pause() }
  if ui.is_pressed(:left, help: "back") { app.swing_back() }
  if ui.is_pressed(:right, help: "pull") { app.swing_forward() }
  if ui.is_pressed(:char('z'), help: "zoom") {
    app.zoom = if app.zoom is :swing { :bench } else { :swing }
  }

  if app.is_playing and ui.every("play", frame_time) { app.play_on() }
}
