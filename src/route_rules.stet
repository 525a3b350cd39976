// What it means to list the shortest routes. Only claims use this.
part of routes

// Each route that uses nothing avoided is listed once, in order, unless the list stops at routes
// that are no worse.
pub spec fn are_shortest(
  found: Found,
  schema: Schema,
  avoided: [Avoidance],
  from: TableId,
  to: TableId,
) -> Bool {
  (every route in found.routes { is_route(schema, route, avoided, from, to) })
    and are_in_order(schema, found.routes)
    and (every route: List<Step> {
      if is_route(schema, route, avoided, from, to) {
        times = times_listed(found.routes, route)
        times == 1 or (times == 0 and found.has_more and all_no_worse(schema, found.routes, route))
      }
    })
    and if found.has_more {
      any route: List<Step> {
        is_route(schema, route, avoided, from, to) and times_listed(found.routes, route) == 0
      }
    }
}

// The steps lead from one table to the other with no gap, repeat no table and no key, and use
// nothing that's avoided.
pub spec fn is_route(
  schema: Schema,
  steps: [Step],
  avoided: [Avoidance],
  from: TableId,
  to: TableId,
) -> Bool {
  steps.size > 0
    and is_start(schema, steps, avoided, from, to)
    and end_of(schema, steps, from) == to
}

// The steps are all of a route, or break none of its rules so far.
spec fn is_start(
  schema: Schema,
  steps: [Step],
  avoided: [Avoidance],
  from: TableId,
  to: TableId,
) -> Bool {
  (every at, step in steps {
    schema.has_key_for(step)
      and schema.start_of(step) == (if at == 0 { from } else { schema.end_of(steps[at - 1]) })
      // It stops once it arrives, and only comes back to the first table if that's the goal.
      and (schema.end_of(step) != to or at == steps.size - 1)
      and (schema.end_of(step) != from or from == to)
      and (schema.end_of(step) == to or not avoided.has(:table(schema.end_of(step))))
      and not avoid.covers_key(avoided, schema, step.key)
  })
    and every at in 0..steps.size {
      every before in 0..at {
        schema.end_of(steps[before]) != schema.end_of(steps[at])
          and steps[before].key != steps[at].key
      }
    }
}

spec fn end_of(schema: Schema, steps: [Step], start: TableId) -> TableId {
  if steps.size == 0 { start } else { schema.end_of(steps[steps.size - 1]) }
}

spec fn are_in_order(schema: Schema, routes: [Route]) -> Bool {
  every at in 0..routes.size {
    every before in 0..at { is_no_worse(schema, routes[before], routes[at]) }
  }
}

spec fn all_no_worse(schema: Schema, routes: [Route], other: [Step]) -> Bool {
  every route in routes { is_no_worse(schema, route, other) }
}

// It has fewer joins, or as many and no more that can multiply rows.
spec fn is_no_worse(schema: Schema, a: [Step], b: [Step]) -> Bool {
  a.size < b.size or (a.size == b.size and multiplying_in(schema, a) <= multiplying_in(schema, b))
}

spec fn multiplying_in(schema: Schema, steps: [Step]) -> Int {
  steps.count(step => schema.multiplies(step))
}

spec fn times_listed(routes: [Route], route: [Step]) -> Int { routes.count(each => each == route) }
