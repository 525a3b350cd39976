// The routes between the two marked tables, and which one is selected.
import ./avoid { Avoidance }
import ./routes { Found, Route }
import ./schema { Schema, TableId }

// How many routes are listed at first, and added each time that the user asks for more.
const page_size = 20

pub type RouteList {
  pub readonly from: TableId,
  pub readonly to: TableId,
  avoided: List<Avoidance>,
  pub readonly found: Found,
  // The fewest joins with nothing avoided, if there's such a route and no listed one is as short.
  pub readonly hidden_joins: Size?,
  pub readonly row: Size = 0,
}

pub spec fn RouteList.connects(self, schema: Schema, from: TableId, to: TableId) -> Bool {
  @from == from and @to == to and routes.are_shortest(@found, schema, from, to)
}

pub fn RouteList.new(
  schema: Schema,
  avoided: [Avoidance],
  from: TableId,
  to: TableId,
  limit: Size = page_size,
) -> RouteList {
  claim result.connects(schema, from, to)

  found = routes.shortest(schema, avoided, from, to, limit)
  hidden_joins = if avoided.is_empty() { none } else { fewer_joins(schema, from, to, found) }
  RouteList { from, to, avoided: copy avoided, found, hidden_joins }
}

fn fewer_joins(schema: Schema, from: TableId, to: TableId, found: Found) -> Size? {
  fewest = try routes.shortest(schema, [], from, to, 1).routes.first()?.size
  if found.routes.first() is some(first) and first.size <= fewest { none } else { fewest }
}

pub fn RouteList.selected(self) -> Route? { @found.routes.get(@row) }

pub fn RouteList.select(edit self, row: Size) { @row = row }

// Adds a page, and selects the first route on it.
pub fn RouteList.show_more(edit self, schema: Schema) {
  claim if old @found.has_more { @connects(schema, old @from, old @to) } else { self == old self }

  if not @found.has_more { return }
  count = @found.routes.size
  self = RouteList.new(schema, @avoided, @from, @to, count + page_size)
  @row = count
}

// Which steps multiply rows depends on the end that a route starts from.
pub fn RouteList.reverse(edit self, schema: Schema) {
  claim @connects(schema, old @to, old @from)

  self = RouteList.new(schema, @avoided, @to, @from)
}
