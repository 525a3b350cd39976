// Why the search finds the shortest routes.
//
// Every step that a route may take is among the edges. So the costs that `costs_to` works out over
// them never overestimate what's left of a route. And every route that isn't listed yet begins with
// an open prefix, so when the cheapest of those is a whole route, none is better.
part of routes

// Each edge is a step that's listed just once, at the table that it leads from, with its costs.
spec fn are_edges(edges: Edges, schema: Schema) -> Bool {
  lists_first(edges, schema, 2 * schema.keys.size)
}

// The same, and each is among the first `count` steps.
spec fn lists_first(edges: Edges, schema: Schema, count: Int) -> Bool {
  edges.items.size == schema.tables.size
    and (every table, list in edges.items {
      every edge in list {
        is_edge(edge, schema)
          and Int(schema.start_of(edge.step)) == table
          and position(edge.step) < count
      }
    })
    and (every list in edges.items {
      every at in 0..list.size {
        every before in 0..at { list[before].step != list[at].step }
      }
    })
}

// Of the first `count` keys' steps, the edges have just those that avoiding leaves open.
spec fn lists_open(
  edges: Edges,
  schema: Schema,
  avoided: [Avoidance],
  from: TableId,
  to: TableId,
  count: Int,
) -> Bool {
  (every list in edges.items {
    every edge in list { is_open(schema, edge.step.key, avoided, from, to) }
  })
    and every step: Step {
      if Int(step.key) < count and is_open(schema, step.key, avoided, from, to) {
        is_listed(step, edges, schema)
      }
    }
}

// The key isn't avoided, and nor is either of its tables, unless that's one of the route's ends.
spec fn is_open(
  schema: Schema,
  id: KeyId,
  avoided: [Avoidance],
  from: TableId,
  to: TableId,
) -> Bool {
  key = schema.keys.get(Int(id)) else return false
  not avoid.covers_key(avoided, schema, id)
    and (key.child == from or key.child == to or not avoided.has(:table(key.child)))
    and (key.parent == from or key.parent == to or not avoided.has(:table(key.parent)))
}

spec fn position(step: Step) -> Int {
  2 * Int(step.key) + if step.direction == :to_parent { 0 } else { 1 }
}

spec fn is_listed(step: Step, edges: Edges, schema: Schema) -> Bool {
  table = Int(schema.start_of(step))
  table < edges.items.size and any edge in edges.items[table] { edge.step == step }
}

spec fn is_edge(edge: Edge, schema: Schema) -> Bool {
  schema.has_key_for(edge.step)
    and schema.end_of(edge.step) == edge.target
    and is_cost_of(edge.cost, schema, edge.step)
    and is_cost_of(edge.cost_back, schema, backward(edge.step))
}

spec fn backward(step: Step) -> Step {
  Step {
    key: step.key,
    direction: if step.direction == :to_child { :to_parent } else { :to_child },
  }
}

spec fn is_cost_of(cost: Cost, schema: Schema, step: Step) -> Bool {
  cost.joins == 1 and cost.multiplying == if schema.multiplies(step) { 1 } else { 0 }
}

spec fn at_most(cost: Cost, joins: Int, multiplying: Int) -> Bool {
  cost.joins < joins or (cost.joins == joins and cost.multiplying <= multiplying)
}

spec fn has_visited(schema: Schema, steps: [Step], start: TableId, table: Int) -> Bool {
  table == Int(start) or any step in steps { Int(schema.end_of(step)) == table }
}

// Of the tables that have been visited, only the goal has a cost.
spec fn avoids_visited(
  costs: [Cost?],
  schema: Schema,
  taken: [Step],
  start: TableId,
  goal: TableId,
) -> Bool {
  costs.size == schema.tables.size and every table, cost in costs {
    cost is none or table == Int(goal) or not has_visited(schema, taken, start, table)
  }
}

// The goal costs nothing, and no table would be cheaper by way of a neighbor.
spec fn are_lower_bounds(
  costs: [Cost?],
  edges: Edges,
  schema: Schema,
  taken: [Step],
  start: TableId,
  goal: TableId,
) -> Bool {
  Int(goal) < costs.size
    and costs[Int(goal)] == Cost {}
    and every table, list in edges.items { are_relaxed(list, table, costs, schema, taken, start) }
}

// None of the neighbors that a route may still visit would be cheaper by way of this table.
spec fn are_relaxed(
  edges: [Edge],
  table: Int,
  costs: [Cost?],
  schema: Schema,
  taken: [Step],
  start: TableId,
) -> Bool {
  some(some(onward)) = costs.get(table) else return true
  every edge in edges {
    has_visited(schema, taken, start, Int(edge.target))
      or (taken.size > 0 and taken[0].key == edge.step.key)
      or (costs.get(Int(edge.target)) is some(some(cost))
        and at_most(cost, onward.joins + 1, onward.multiplying + edge.cost_back.multiplying))
  }
}

// The queue has tables that are `level` joins from the goal, and then all that are one further.
spec fn is_frontier(queue: [TableId], costs: [Cost?], level: Int) -> Bool {
  (every table in queue {
    Int(table) < costs.size and level <= joins_from(costs, Int(table)) <= level + 1
  })
    and (every at in 0..queue.size {
      every before in 0..at {
        joins_from(costs, Int(queue[before])) <= joins_from(costs, Int(queue[at]))
      }
    })
    and every table in 0..costs.size {
      joins_from(costs, table) <= level or is_queued(queue, table)
    }
}

spec fn is_queued(queue: [TableId], table: Int) -> Bool {
  any each in queue { Int(each) == table }
}

spec fn joins_from(costs: [Cost?], table: Int) -> Int {
  if costs.get(table) is some(some(cost)) { cost.joins } else { -1 }
}

// The table that the route reaches after `done` steps has a cost, and the rest costs no less.
spec fn is_within_estimate(route: [Step], done: Int, costs: [Cost?], schema: Schema) -> Bool {
  1 <= done <= route.size
    and costs.get(Int(schema.end_of(route[done - 1]))) is some(some(cost))
    and at_most(cost, route.size - done, multiplying_in(schema, route[done..]))
}

// This works back from the goal, a step at a time.
proof fn never_overestimates(
  route: [Step],
  taken: [Step],
  done: Int,
  costs: [Cost?],
  edges: Edges,
  schema: Schema,
  avoided: [Avoidance],
  from: TableId,
  to: TableId,
) {
  require lists_open(edges, schema, avoided, from, to, schema.keys.size)
  require are_edges(edges, schema) and are_lower_bounds(costs, edges, schema, taken, from, to)
  require is_route(schema, route, avoided, from, to)
    and taken.is_prefix_of(route)
    and taken.size < done <= route.size
  claim is_within_estimate(route, done, costs, schema)
  decreases route.size - done

  if done < route.size {
    never_overestimates(route, taken, done + 1, costs, edges, schema, avoided, from, to)
    step = route[done]
    prove is_open(schema, step.key, avoided, from, to)
    prove is_listed(backward(step), edges, schema)
    prove not has_visited(schema, taken, from, Int(schema.start_of(step)))
    prove are_relaxed(
      edges.items[Int(schema.end_of(step))],
      Int(schema.end_of(step)),
      costs,
      schema,
      taken,
      from,
    )
    prove multiplying_in(schema, route[done..])
      == multiplying_in(schema, route[done + 1..]) + if schema.multiplies(step) { 1 } else { 0 }
  }
}

// The prefix breaks no rule, its cost is exact, and no route that begins with it beats its
// estimate.
spec fn is_sound(
  prefix: Prefix,
  schema: Schema,
  avoided: [Avoidance],
  from: TableId,
  to: TableId,
) -> Bool {
  is_start(schema, prefix.steps, avoided, from, to)
    and prefix.cost.joins == prefix.steps.size
    and prefix.cost.multiplying == multiplying_in(schema, prefix.steps)
    and (if is_route(schema, prefix.steps, avoided, from, to) { prefix.best_total == prefix.cost })
    and every route: List<Step> {
      if is_route(schema, route, avoided, from, to) and prefix.steps.is_prefix_of(route) {
        at_most(prefix.best_total, route.size, multiplying_in(schema, route))
      }
    }
}

// A key could only be repeated by visiting a table again, or by turning back along the first.
proof fn one_more_step(
  schema: Schema,
  steps: [Step],
  step: Step,
  avoided: [Avoidance],
  from: TableId,
  to: TableId,
) {
  require is_start(schema, steps, avoided, from, to)
    and not is_route(schema, steps, avoided, from, to)
  require schema.has_key_for(step) and schema.start_of(step) == end_of(schema, steps, from)
  require schema.end_of(step) == to
    or not has_visited(schema, steps, from, Int(schema.end_of(step)))
  require steps.size == 0 or steps[0].key != step.key
  require is_open(schema, step.key, avoided, from, to)
  claim is_start(schema, steps + [step], avoided, from, to)
}

// The route begins with these steps, and then takes one of these edges.
spec fn goes_on_by(route: [Step], taken: [Step], edges: [Edge]) -> Bool {
  taken.is_prefix_of(route)
    and taken.size < route.size
    and any edge in edges { edge.step == route[taken.size] }
}

spec fn times_begun(prefixes: [Prefix], route: [Step]) -> Int {
  prefixes.count(each => each.steps.is_prefix_of(route))
}

// Each route has been listed once, or else just one of the open prefixes begins it.
spec fn accounts_for_all(
  routes: [Route],
  open: [Prefix],
  schema: Schema,
  avoided: [Avoidance],
  from: TableId,
  to: TableId,
) -> Bool {
  every route: List<Step> {
    if is_route(schema, route, avoided, from, to) {
      times_listed(routes, route) + times_begun(open, route) == 1
    }
  }
}

// No route that isn't listed is better than one that is.
spec fn are_best(
  routes: [Route],
  schema: Schema,
  avoided: [Avoidance],
  from: TableId,
  to: TableId,
) -> Bool {
  every route: List<Step> {
    if is_route(schema, route, avoided, from, to) and times_listed(routes, route) == 0 {
      all_no_worse(schema, routes, route)
    }
  }
}

spec fn is_cheapest(best: Prefix, prefixes: [Prefix]) -> Bool {
  every each in prefixes {
    at_most(best.best_total, each.best_total.joins, each.best_total.multiplying)
  }
}

proof fn is_better_is_an_order(prefixes: [Prefix]) {
  claim is_strict_weak_order(prefixes, is_better)
}

// If the cheapest prefix is a whole route, it's the next one to list.
proof fn is_next(
  best: Prefix,
  open: [Prefix],
  routes: [Route],
  schema: Schema,
  avoided: [Avoidance],
  from: TableId,
  to: TableId,
) {
  require is_route(schema, best.steps, avoided, from, to)
    and is_sound(best, schema, avoided, from, to)
  require is_cheapest(best, open)
    and every each in open { is_sound(each, schema, avoided, from, to) }
  require accounts_for_all(routes, open + [best], schema, avoided, from, to)
    and are_best(routes, schema, avoided, from, to)
  claim times_listed(routes, best.steps) == 0 and all_no_worse(schema, routes, best.steps)
  claim accounts_for_all(routes + [best.steps], open, schema, avoided, from, to)
  claim are_best(routes + [best.steps], schema, avoided, from, to)

  prove every route: List<Step> {
    if is_route(schema, route, avoided, from, to) {
      best.steps.is_prefix_of(route) == (best.steps == route)
    }
  }

  prove every route: List<Step> {
    if is_route(schema, route, avoided, from, to) and times_begun(open, route) > 0 {
      is_no_worse(schema, best.steps, route)
    }
  }
}
