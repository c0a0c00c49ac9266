// The obstacles around the post, beside a plan of them.
import extra/term_ui as ui
import extra/tui { Style }
import ./app { App }
import ./bench { Block, Obstacle, Outline, Round, Wall }
import ./drawing
import ./form
import ./measure { Offset, short }

// What the form for each kind of new obstacle starts from.
const new_wall = Obstacle {
  name: "wall",
  outline: :wall(Wall { direction: :back, distance: 1000 }),
}

const new_block = Obstacle {
  name: "block",
  outline: :block(Block { x: 500, y: 300, width: 200, depth: 100 }),
}

const new_round = Obstacle {
  name: "pillar",
  outline: :round(Round { x: -500, y: 300, diameter: 100 }),
}

pub fn show(edit app: App) {
  bench = app.work.job.bench
  ui.row(height: :fill, () => {
    ui.panel("Obstacles", width: :fixed(32), () => {
      if bench.obstacles.is_empty() { return ui.text("Nothing is in the way yet.") }
      app.obstacle = ui.list("obstacles", bench.obstacles.size, app.obstacle, index => {
        obstacle = bench.obstacles[index]
        ui.label(obstacle.title(), style: Style { bold: true })
        ui.column(padding: (1, 0), () => ui.text(describe(obstacle.outline)))
      })
    })

    ui.panel("From above, with you at the bottom", width: :fill, () => {
      ui.canvas((edit frame) => drawing.draw_bench(edit frame, app.work.job, app.obstacle))
    })
  })

  if bench.post > 0 {
    ui.label("The post is {short(bench.post)} mm across. Obstacles are placed from its center.")
  }

  ui.label("The held end lies left of the post, O. The free end goes {bench.pull_direction.name}.")
  ui.label("For a place to the left of the post or in front of it, type a negative number.")
  keys(edit app)
}

fn keys(edit app: App) {
  if ui.is_pressed(:char('w'), help: "add wall") { app.ask(form.new_obstacle(new_wall)) }
  if ui.is_pressed(:char('b'), help: "add block") { app.ask(form.new_obstacle(new_block)) }
  if ui.is_pressed(:char('r'), help: "add round") { app.ask(form.new_obstacle(new_round)) }
  if ui.is_pressed(:char('p'), help: "pull other way") { app.reverse_pull() }
  if ui.is_pressed(:char('o'), help: "post") { app.ask(form.post(app.work.job.bench.post)) }

  selected = app.work.job.bench.obstacles.get(app.obstacle) else return
  if ui.is_pressed(:enter, help: "change") { app.ask(form.change_obstacle(app.obstacle, selected)) }
  if ui.is_pressed(:char('d'), help: "delete") { app.remove_obstacle() }
}

fn describe(outline: Outline) -> Text {
  match outline {
    :wall(wall) => "{short(wall.distance)} mm from the post"
    :block(block) =>
      "{short(block.width)} by {short(block.depth)} mm\n{describe_center(block.x, block.y)}"
    :round(round) => "{short(round.diameter)} mm round\n{describe_center(round.x, round.y)}"
  }
}

fn describe_center(x: Offset, y: Offset) -> Text {
  across = if x < 0 { "{short(-x)} left" } else { "{short(x)} right" }
  along = if y < 0 { "{short(-y)} in front" } else { "{short(y)} behind" }
  "{across}, {along}"
}
