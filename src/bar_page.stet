// The straights and bends from end A to end B, beside a picture of the finished ornament.
import extra/term_ui as ui
import extra/tui { Style }
import ./allowance { needed_for }
import ./app { App }
import ./bar { Bar }
import ./card
import ./drawing
import ./form { Form }
import ./job { Job }
import ./measure { short }

const columns = [
  ui.TableColumn { title: "Mark", width: :fit, align: :right },
  ui.TableColumn { title: "Turn", width: :fit },
  ui.TableColumn { title: "Then", width: :fit, align: :right },
]

// It's there only while a straight is too short.
const flag_column = ui.TableColumn { title: "Too short", width: :fit }
const flag_style = Style { color: :red, bold: true }

pub fn show(edit app: App) {
  bar = app.work.job.bar
  ui.row(height: :fill, () => {
    bend_list(edit app)
    ui.panel("Finished, with the marks up", width: :fill, () => {
      ui.canvas((edit frame) => drawing.draw_ornament(edit frame, app.work.job, app.bar_row))
    })
  })

  length: Text = match app.work.finding {
    :too_short(_) => ""
    :plan(plan) => "{short(plan.marking.cut)} mm of "
  }

  springback: Text = if bar.springback > 0 {
    ", with {short(bar.springback)}° springback"
  } else {
    ""
  }

  ui.label("{length}{short(bar.thickness)} mm bar, read from end A to end B{springback}.")

  if ui.is_pressed(:char('a'), help: "add a bend after") { app.ask(form.new_bend(app.bar_row)) }
  if ui.is_pressed(:enter, help: "change") { app.ask(form_for(bar, app.bar_row)) }
  if app.bar_row > 0 and ui.is_pressed(:char('d'), help: "delete") { app.remove_bend() }
  if ui.is_pressed(:char('s'), help: "springback") { app.ask(form.springback(bar.springback)) }
}

fn bend_list(edit app: App) {
  job = app.work.job
  flags = List.filled_by(job.bar.bends.size + 1, row => flag(job, row))
  flag_width = flags.map(text => text.size).max() else panic("a bar has a straight")
  var shown: List<ui.TableColumn> = copy columns[..]
  if flag_width > 0 { shown.push(flag_column) }

  ui.panel("Bar", width: :fixed(32 + flag_width), () => {
    app.bar_row = ui.table_list("bends", shown, flags.size, app.bar_row, (row, column) => {
      if column == columns.size { return ui.label(flags[row], style: flag_style) }
      ui.label(cells(job.bar, row)[column], align: columns[column].align)
    })
  })
}

fn flag(job: Job, row: Size) -> Text {
  least = needed_for(job.bar, job.bench.post, row) else return ""
  "needs {short(least)} mm"
}

fn form_for(bar: Bar, row: Size) -> Form {
  if row == 0 { form.start(bar) } else { form.change_bend(row - 1, bar.bends[row - 1]) }
}

fn cells(bar: Bar, row: Size) -> [Text; 3] {
  straight = "{short(bar.straight(row))} mm"
  if row == 0 {
    ["A", "start", straight]
  } else {
    ["{row}", card.describe_bend(bar.bends[row - 1]), straight]
  }
}
