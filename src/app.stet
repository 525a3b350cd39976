// Where the user is in the schema. This module knows nothing about the screen.
import ./avoid { Avoidance }
import ./filter
import ./route_list { RouteList }
import ./routes { Route }
import ./schema { Schema, Step, TableId }

// A list of things to avoid, or of avoidances to lift.
pub data Menu { is_lifting: Bool, items: List<Avoidance>, row: Size = 0 }

pub type App {
  // Joins are shown and printed with USING wherever that fits.
  pub readonly prefers_using: Bool,
  pub readonly query: Text = "",
  // The tables that match the query.
  pub readonly listed: List<TableId>,
  pub readonly table_row: Size = 0,
  // The selected one of the current table's steps.
  pub readonly step_row: Size = 0,
  // The keys that were followed to reach the current table.
  pub readonly walk: List<Step> = [],
  // The first of the two tables to connect, until the second is marked.
  pub readonly marked: TableId? = none,
  // What the routes keep clear of, oldest first.
  pub readonly avoided: List<Avoidance>,
  // While this is set, it's shown in place of the tables.
  pub routes: RouteList? = none,
  // While this is set, it's shown over either screen.
  pub menu: Menu? = none,
  pub is_showing_warnings: Bool = false,
  // What to print. Setting it ends the program.
  pub readonly choice: Route? = none,
}

pub fn App.new(schema: Schema, take avoided: List<Avoidance>, prefers_using: Bool) -> App {
  App { prefers_using, listed: filter.matching_tables(schema, ""), avoided }
}

pub fn App.current(self) -> TableId? { @listed.get(@table_row) }

// Selects the best match. But when the filter is cleared, the table that it found stays selected.
pub fn App.set_query(edit self, schema: Schema, query: Str) {
  if query == @query { return }
  before = @current()
  @query = query
  @listed = filter.matching_tables(schema, query)
  @table_row = 0
  if query.is_blank() and before is some(table) { @show(schema, table) }
  if @current() != before { @start_walk() }
}

pub fn App.select_table(edit self, row: Size) {
  if row == @table_row { return }
  @table_row = row
  @start_walk()
}

fn App.start_walk(edit self) {
  @step_row = 0
  @walk.clear()
}

pub fn App.select_step(edit self, row: Size) { @step_row = row }

pub fn App.follow_key(edit self, schema: Schema) {
  table = @current() else return
  step = schema.steps_from(table).get(@step_row) else return
  @walk.push(step)
  @show(schema, schema.target(step))
  @step_row = 0
}

// Undoes the last `follow_key`, and returns whether there was one.
pub fn App.go_back(edit self, schema: Schema) -> Bool {
  step = @walk.pop() else return false
  table = schema.source(step)
  @show(schema, table)
  @step_row = schema.steps_from(table).find(step) else panic("a step is listed at its source")
  true
}

// Selects a table, and clears the filter if that hides it.
fn App.show(edit self, schema: Schema, table: TableId) {
  if not @listed.has(table) {
    @query.clear()
    @listed = filter.matching_tables(schema, "")
  }

  @table_row = @listed.find(table) else panic("with no filter, every table is listed")
}

// The second mark opens the routes. It may be on the same table as the first.
pub fn App.mark(edit self, schema: Schema) {
  claim if old @marked is some(first) and (old self).current() is some(second) {
    @routes is some(list) and list.connects(schema, @avoided, first, second)
  }

  table = @current() else return
  if @marked.take() is some(first) {
    @routes = RouteList.new(schema, @avoided, first, table)
  } else {
    @marked = table
  }
}

pub fn App.unmark(edit self) { @marked = none }

// Avoids this, or lifts it if it's avoided already.
pub fn App.toggle_avoidance(edit self, schema: Schema, avoidance: Avoidance) {
  claim if old @routes is some(before) {
    @routes is some(list) and list.connects(schema, @avoided, before.from, before.to)
  }

  if @avoided.find_where(each => each.is_same(avoidance)) is some(at) {
    _ = @avoided.remove(at)
  } else {
    @avoided.push(avoidance)
  }

  if @routes is some(list) {
    @routes = RouteList.new(schema, @avoided, list.from, list.to)
  }
}

pub fn App.offer_to_avoid(edit self, schema: Schema, route: Route) {
  @menu = Menu { is_lifting: false, items: avoid.used_by(schema, route) }
}

pub fn App.offer_to_lift(edit self) { @menu = Menu { is_lifting: true, items: @avoided } }

// A listed route uses nothing that's avoided, so toggling does what either menu offers.
pub fn App.choose_from_menu(edit self, schema: Schema) {
  menu = @menu.take() else return
  @toggle_avoidance(schema, menu.items[menu.row])
}

pub fn App.close_routes(edit self) { @routes = none }

pub fn App.choose_route(edit self) {
  if @routes is some(list) { @choice = list.selected() }
}

// A walk can go where no listed route does, such as through one table several times.
pub fn App.choose_walk(edit self) { @choice = Route.of(@walk) }
