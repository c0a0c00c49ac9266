// What the screen shows, and what each key does.
import extra/term_ui as ui
import extra/tui { Style }
import ./app { App }
import ./card
import ./order_page

// This runs again after every key or timer, so it changes the state only inside a handler.
pub fn show(edit app: App) {
  header(app)
  order_page.show(edit app)
  if ui.is_pressed(:char('u'), help: "undo") { app.undo() }
  if ui.is_pressed(:char('q'), help: "quit") { ui.quit() }
  ui.key_help()
}

fn header(app: App) {
  ui.row(gap: 1, () => {
    ui.label("Order of Bends", style: Style { bold: true })
    ui.spacer()
    ui.label(card.summary(app.work), style: order_page.verdict_style(app.work.blocked_count() > 0))
  })
}
