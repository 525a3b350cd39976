// The routes between the two marked tables, and which one is selected.
import ./avoid { Avoidance }
import ./routes { Found, Route }
import ./schema { Schema, Step, TableId }

// How many routes are listed at first, and added each time that the user asks for more.
const page_size = 20

pub type RouteList {
  pub readonly from: TableId,
  pub readonly to: TableId,
  avoided: List<Avoidance>,
  pub readonly found: Found,
  // The fewest joins with nothing avoided, if there's such a route and no listed one is as short.
  pub readonly hidden_joins: Size?,
  pub readonly row: Size = 0,
}

pub spec fn RouteList.connects(
  self,
  schema: Schema,
  avoided: [Avoidance],
  from: TableId,
  to: TableId,
) -> Bool {
  @from == from
    and @to == to
    and @avoided == avoided
    and routes.are_shortest(@found, schema, avoided, from, to)
    and tells_of_shorter(@hidden_joins, @found, schema, from, to)
}

// With nothing avoided, no route has fewer joins than the list shows or tells of. And a number that
// it tells of is a real route's, and less than any listed one's.
spec fn tells_of_shorter(
  hidden_joins: Size?,
  found: Found,
  schema: Schema,
  from: TableId,
  to: TableId,
) -> Bool {
  if hidden_joins is some(fewest) {
    (any route: List<Step> {
      routes.is_route(schema, route, [], from, to) and route.size == fewest
    })
      and (every route: List<Step> {
        if routes.is_route(schema, route, [], from, to) { fewest <= route.size }
      })
      and every listed in found.routes { fewest < listed.size }
  } else {
    every route: List<Step> {
      if routes.is_route(schema, route, [], from, to) {
        found.routes.size > 0 and found.routes[0].size <= route.size
      }
    }
  }
}

pub fn RouteList.new(
  schema: Schema,
  avoided: [Avoidance],
  from: TableId,
  to: TableId,
  limit: Size = page_size,
) -> RouteList {
  proved require limit > 0
  claim result.connects(schema, avoided, from, to)

  found = routes.shortest(schema, avoided, from, to, limit)
  hidden_joins = if avoided.is_empty() { none } else { fewer_joins(schema, from, to, found) }
  RouteList { from, to, avoided: copy avoided, found, hidden_joins }
}

fn fewer_joins(schema: Schema, from: TableId, to: TableId, found: Found) -> Size? {
  fewest = try routes.shortest(schema, [], from, to, 1).routes.first()?.size
  if found.routes.first() is some(first) and first.size <= fewest { none } else { fewest }
}

pub fn RouteList.selected(self) -> Route? { @found.routes.get(@row) }

pub fn RouteList.select(edit self, row: Size) { @row = row }

// Adds a page, and selects the first route on it.
pub fn RouteList.show_more(edit self, schema: Schema) {
  claim if old @found.has_more {
    @connects(schema, old @avoided, old @from, old @to)
  } else {
    self == old self
  }

  if not @found.has_more { return }
  count = @found.routes.size
  self = RouteList.new(schema, @avoided, @from, @to, count + page_size)
  @row = count
}

// Which steps multiply rows depends on the end that a route starts from.
pub fn RouteList.reverse(edit self, schema: Schema) {
  claim @connects(schema, old @avoided, old @to, old @from)

  self = RouteList.new(schema, @avoided, @to, @from)
}
