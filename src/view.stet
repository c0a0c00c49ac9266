// What the screen shows, and what each key does.
import extra/term_ui as ui
import extra/tui { Style }
import ./app { App, Page }
import ./bar_page
import ./bench_page
import ./card
import ./form_dialog
import ./order_page

pub type Saving = saved | example | failed(reason: Text)

const status_style = Style { color: :yellow }

// This runs again after every key or timer, so it changes the state only inside a handler.
pub fn show(edit app: App, saving: Saving) {
  // A notice stays until the next key.
  ui.intercept_keys(_ => {
    app.notice.clear()
    false
  })

  header(edit app)
  match app.page {
    :bar => bar_page.show(edit app)
    :bench => bench_page.show(edit app)
    :order => order_page.show(edit app)
    :card => card_page(app)
  }

  if app.mode is :browsing and ui.is_pressed(:char('u'), help: "undo") { app.undo() }
  if ui.is_pressed(:char('q'), help: "quit") { ui.quit() }
  status_line(status(app), saving)

  // A fixed height keeps the picture from jumping as the keys change.
  ui.column(height: :fixed(2), () => ui.key_help())
  form_dialog.show(edit app)
}

fn card_page(app: App) {
  text = card.shop_card(app.work)
  lines = text.lines()
  ui.panel(
    "Printed when you quit",
    () => ui.scroll_list("card", lines.size, row => ui.text(lines[row])),
  )
}

// A form shows its own notice.
fn status(app: App) -> Text {
  match app.mode {
    :browsing => app.notice
    :entering(_) => ""
    :searching(search) => "Looking for an order that works: {search.tries.with_commas()} tries"
    :suggesting(_) => "Every swing in this order is clear. Up and Down show each one."
  }
}

// A failed save is always shown, and only its reason gives way. So at 80 columns, a message has to
// fit in 70.
fn status_line(message: Str, saving: Saving) {
  match saving {
    :failed(reason) => ui.row(() => {
      ui.label("NOT SAVED", style: status_style)
      ui.label(": {reason}", style: status_style, width: :fill)
      if not message.is_empty() { ui.label(" {message}", style: status_style) }
    })
    :example if message.is_empty() => ui.label(
      "This example isn't saved. To keep a job, name a file when you start.",
      style: status_style,
    )
    :example | :saved => ui.label(message, style: status_style)
  }
}

fn header(edit app: App) {
  ui.row(gap: 1, () => {
    for page in Page.all {
      ui.label(" {page.key} {page.title} ", style: Style { reverse: page == app.page })
      if app.mode is :browsing and ui.is_pressed(:char(page.key)) { app.page = page }
    }

    ui.spacer()
    is_stuck = app.shown().is_too_short() or app.shown().first_blocked() is not none
    style = if is_stuck { order_page.stuck_style } else { order_page.clear_style }
    ui.label(card.summary(app.shown()), style: style)
  })
}
