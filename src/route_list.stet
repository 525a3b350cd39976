// The routes between the two marked tables, and which one is selected.
import ./routes { Found, Route }
import ./schema { Schema, TableId }

// How many routes are listed at first, and added each time that the user asks for more.
const page_size = 20

pub type RouteList {
  pub readonly from: TableId,
  pub readonly to: TableId,
  pub readonly found: Found,
  pub readonly row: Size = 0,
}

pub spec fn RouteList.connects(self, schema: Schema, from: TableId, to: TableId) -> Bool {
  @from == from and @to == to and routes.are_shortest(@found, schema, from, to)
}

pub fn RouteList.new(schema: Schema, from: TableId, to: TableId) -> RouteList {
  claim result.connects(schema, from, to)

  RouteList { from, to, found: routes.shortest(schema, [], from, to, page_size) }
}

pub fn RouteList.selected(self) -> Route? { @found.routes.get(@row) }

pub fn RouteList.select(edit self, row: Size) { @row = row }

// Adds a page, and selects the first route on it.
pub fn RouteList.show_more(edit self, schema: Schema) {
  claim if old @found.has_more { @connects(schema, old @from, old @to) } else { self == old self }

  if not @found.has_more { return }
  @row = @found.routes.size
  @found = routes.shortest(schema, [], @from, @to, @found.routes.size + page_size)
}

// Which steps multiply rows depends on the end that a route starts from.
pub fn RouteList.reverse(edit self, schema: Schema) {
  claim @connects(schema, old @to, old @from)

  self = RouteList.new(schema, @to, @from)
}
