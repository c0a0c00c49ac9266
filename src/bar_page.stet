// The straights and bends from end A to end B, beside a picture of the finished ornament.
import extra/term_ui as ui
import ./allowance { marking }
import ./app { App }
import ./bar { Bar }
import ./card
import ./drawing
import ./form { Form }
import ./measure { short }

const columns = [
  ui.TableColumn { title: "Mark", width: :fit, align: :right },
  ui.TableColumn { title: "Turn", width: :fit },
  ui.TableColumn { title: "Then", width: :fit, align: :right },
]

pub fn show(edit app: App) {
  bar = app.work.job.bar
  ui.row(height: :fill, () => {
    ui.panel("Bar", width: :fixed(32), () => {
      app.bar_row = ui.table_list(
        "bends",
        columns,
        bar.bends.size + 1,
        app.bar_row,
        (row, column) => {
          ui.label(cells(bar, row)[column], align: columns[column].align)
        },
      )
    })

    ui.panel("Finished, with the marks up", width: :fill, () => {
      ui.canvas((edit frame) => drawing.draw_ornament(edit frame, bar, app.bar_row))
    })
  })

  cut = marking(app.work.job).cut
  ui.label("{short(cut)} mm of {short(bar.thickness)} mm bar, read from end A to end B.")

  if ui.is_pressed(:char('a'), help: "add a bend after") { app.ask(form.new_bend(app.bar_row)) }
  if ui.is_pressed(:enter, help: "change") { app.ask(form_for(bar, app.bar_row)) }
  if app.bar_row > 0 and ui.is_pressed(:char('d'), help: "delete") { app.remove_bend() }
}

fn form_for(bar: Bar, row: Size) -> Form {
  if row == 0 { form.start(bar) } else { form.change_bend(row - 1, bar.bends[row - 1]) }
}

fn cells(bar: Bar, row: Size) -> [Text; 3] {
  straight = "{short(bar.straight(row))} mm"
  if row == 0 {
    ["A", "start", straight]
  } else {
    ["{row}", card.describe_bend(bar.bends[row - 1]), straight]
  }
}
