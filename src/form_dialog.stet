// Shows a form over the page.
import extra/term_ui as ui
import extra/tui { Style }
import ./app { App }

pub fn show(edit app: App) {
  :entering(form) = edit app.mode else return
  var is_submitted = false, is_canceled = false
  ui.dialog("form", copy form.title, width: :fixed(58), () => {
    last = form.fields.size - 1
    for index, edit field in form.fields {
      ui.row(() => {
        ui.label(field.label, width: :fixed(27))
        if ui.text_input("{index}", edit field.typed, placeholder: field.current) {
          if index == last { is_submitted = true } else { ui.focus("{index + 1}") }
        }
      })
    }

    ui.label(app.notice, style: Style { color: :red })
    ui.label("Enter goes on. A blank keeps its value. Esc cancels.", style: Style { dim: true })
    if ui.is_pressed(:escape) { is_canceled = true }
  })

  if is_canceled { app.cancel() }
  if is_submitted {
    app.submit_form() catch mistake {
      app.notice = mistake.message
      ui.focus("{mistake.field}")
    }
  }
}
