// The screen that lists the routes between two tables, above the selected one's join clauses.
import extra/term_ui as ui
import extra/tui { Run, Style }
import ./app { App }
import ./joins
import ./labels { caution, muted }
import ./route_list { RouteList }
import ./routes { Route }
import ./schema { Schema }

pub fn show(schema: Schema, edit app: App) {
  edit list = app.routes else return
  routes_panel(schema, edit list)
  selected = list.selected()

  // The preview has a new name, and so starts from its top, when the row or what's avoided changes.
  preview_name = "joins of {list.row}, avoiding {app.avoided.size}"
  if selected is some(route) {
    preview_panel(joins.to_sql(schema, route, app.prefers_using), preview_name)
  }

  is_chosen = selected is not none and ui.is_pressed(:enter, help: "print and quit")
  if list.found.has_more and ui.is_pressed(:char('+'), help: "more") { list.show_more(schema) }
  if ui.is_pressed(:char('r'), help: "reverse") { list.reverse(schema) }
  if is_chosen { app.choose_route() }
  if selected is some(route) and ui.is_pressed(:char('x'), help: "avoid") {
    app.offer_to_avoid(schema, route)
  }

  if ui.is_pressed(:escape, help: labels.ending_row("back"))
      or ui.is_pressed(:left)
      or ui.is_pressed(:backspace) {
    app.close_routes()
  }
}

fn routes_panel(schema: Schema, edit list: RouteList) {
  count = list.found.routes.size
  amount = if list.found.has_more {
    "The {count} shortest routes"
  } else {
    count.with_noun("route", "routes")
  }

  title = "{amount} from {schema.tables[list.from].name} to {schema.tables[list.to].name}"
  ui.panel(title, height: :fill, padding: (1, 0), () => {
    if list.hidden_joins is some(fewest) {
      if count == 0 { ui.text("Every route uses something that you avoid.") }
      ui.text("Shortest without avoiding: {fewest.with_noun("join", "joins")}", style: caution)
    } else if count == 0 {
      ui.text("No chain of foreign keys connects them.")
    }

    if count == 0 { return }
    list.select(
      ui.list("routes", count, list.row, row => route_row(schema, list.found.routes[row]))
    )
  })
}

// The second line tells apart routes that pass through the same tables by different keys.
fn route_row(schema: Schema, route: Route) {
  claim (draw_flag called) == any step in route { schema.multiplies(step) }

  keys = route.map(step => labels.key_name(schema, step.key))
  ui.row(gap: 2, () => {
    ui.column(width: :fixed(12), () => {
      ui.label(route.size.with_noun("join", "joins"))
      if schema.any_can_multiply(route) { draw_flag() }
    })

    ui.column(width: :fill, () => {
      ui.styled_text(labels.path(schema, route))
      ui.text(keys.join(", "), style: muted)
    })
  })
}

fn draw_flag() { ui.label("! multiplies", style: caution) }

fn preview_panel(sql: Str, name: Str) {
  lines = sql.lines()
  ui.panel("Joins", height: :percent(45), padding: (1, 0), () => {
    ui.scroll_list(name, lines.size, at => {
      (code, comment) = lines[at].cut_text(joins.flag)
      var runs: List<Run> = [Run { text: code }]
      if comment is some(rest) {
        runs.push(Run { text: "{joins.flag}{rest}", style: caution })
      }

      ui.styled_text(runs)
    })
  })
}
