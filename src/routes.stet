// Finds the shortest routes between two tables.
//
// A route visits no table twice, except that it may end where it began, and it uses no key twice.
// There can be exponentially many, so the search works out for each unfinished route what its best
// ending would cost, and only ever extends the most promising one. What's avoided is left out of
// the edges, so no time goes into the routes that use it.
part route_rules, route_proofs

import ./avoid { Avoidance }
import ./schema { KeyId, Schema, Step, TableId }

pub type Route = List<Step> where not it.is_empty()

// `has_more` says that the limit left some routes out.
pub data Found { routes: List<Route>, has_more: Bool }

// Fewer joins are better, and among equals, fewer steps that can multiply rows.
data Cost { joins: Int = 0, multiplying: Int = 0 }

Cost is Ordered

fn Cost.plus(self, other: Cost) -> Cost {
  Cost { joins: @joins + other.joins, multiplying: @multiplying + other.multiplying }
}

// A step, with all that the search asks about it.
type Edge { step: Step, target: TableId, cost: Cost, cost_back: Cost }

// The edges that lead from each table.
type Edges = SideTable<TableId, List<Edge>>

// The start of a route. No route that begins this way costs less than `best_total`.
// `choices` has each step's position among its table's edges.
type Prefix {
  steps: List<Step> = [],
  choices: List<Size> = [],
  cost: Cost = Cost {},
  best_total: Cost = Cost {},
}

// Ties go to the keys that were loaded first. That also makes the search finish one route before
// it starts on another that's as good.
fn is_better(a: Prefix, b: Prefix) -> Bool {
  (a.best_total, a.choices[..]) < (b.best_total, b.choices[..])
}

// Returns the best `limit` routes that use nothing avoided, in order.
pub fn shortest(
  schema: Schema,
  avoided: [Avoidance],
  from: TableId,
  to: TableId,
  limit: Size,
) -> Found {
  claim are_shortest(result, schema, avoided, from, to)
  claim result.routes.size <= limit and if result.has_more { result.routes.size == limit }

  edges = edges_by_table(schema, avoided, from, to)
  var routes = List<Route>(), open = Heap<Prefix>()
  open.push(Prefix {}, is_better)
  while pop_best(edit open) is some(prefix) {
    // No route is ever lost: it's listed, or it begins with one of the open prefixes.
    invariant accounts_for_all(routes, open.items(), schema, avoided, from, to)
    invariant every each in open.items() { is_sound(each, schema, avoided, from, to) }

    // And none that's still to come is better than one that's listed.
    invariant are_best(routes, schema, avoided, from, to)

    prove accounts_for_all(routes, open.items() + [prefix], schema, avoided, from, to)
    end = if prefix.steps.last() is some(last) { schema.target(last) } else { from }
    if end == to and not prefix.steps.is_empty() {
      proof is_next(prefix, open.items(), routes, schema, avoided, from, to)
      if routes.size == limit { return Found { routes, has_more: true } }
      routes.push(prefix.steps)
      continue
    }

    push_all(edit open, extensions(prefix, schema, edges, avoided, from, to))
  }

  Found { routes, has_more: false }
}

fn pop_best(edit open: Heap<Prefix>) -> Prefix? {
  proved require is_heap(open.items(), is_better)
  claim is_heap(open.items(), is_better)
  claim if result is some(best) {
    is_permutation(open.items() + [best], (old open).items())
      and is_cheapest(best, (old open).items())
  } else {
    open.items().size == 0 and (old open).items().size == 0
  }

  proof is_better_is_an_order(open.items())
  open.pop(is_better)
}

fn push_all(edit open: Heap<Prefix>, take prefixes: List<Prefix>) {
  proved require is_heap(open.items(), is_better)
  claim is_heap(open.items(), is_better)
  claim is_permutation(open.items(), (old open).items() + old prefixes)

  for at, prefix in take prefixes {
    invariant is_permutation(open.items(), (old open).items() + (old prefixes)[..at])

    proof is_better_is_an_order(open.items() + [prefix])
    open.push(prefix, is_better)
  }
}

// Returns the prefix with each step added that could still lead to a route.
fn extensions(
  prefix: Prefix,
  schema: Schema,
  edges: Edges,
  avoided: [Avoidance],
  from: TableId,
  to: TableId,
) -> List<Prefix> {
  proved require are_edges(edges, schema)
  proved require lists_open(edges, schema, avoided, from, to, schema.keys.size)
  proved require is_sound(prefix, schema, avoided, from, to)
    and not is_route(schema, prefix.steps, avoided, from, to)
  claim every each in result { is_sound(each, schema, avoided, from, to) }
  claim every route: List<Step> {
    if is_route(schema, route, avoided, from, to) {
      times_begun(result, route) == times_begun([prefix], route)
    }
  }

  end = if prefix.steps.last() is some(last) { schema.target(last) } else { from }
  remaining = costs_to(to, schema, edges, from, prefix.steps)
  var longer = List<Prefix>()
  prove every route: List<Step> {
    if is_route(schema, route, avoided, from, to) and prefix.steps.is_prefix_of(route) {
      prefix.steps.size < route.size
        and is_within_estimate(route, prefix.steps.size + 1, remaining.items, schema)
    }
  } by {
    never_overestimates(
      route,
      prefix.steps,
      prefix.steps.size + 1,
      remaining.items,
      edges,
      schema,
      avoided,
      from,
      to,
    )
  }

  for choice, edge in edges[end] {
    invariant every each in longer { is_sound(each, schema, avoided, from, to) }
    invariant every route: List<Step> {
      if is_route(schema, route, avoided, from, to) {
        times_begun(longer, route)
          == if goes_on_by(route, prefix.steps, edges[end][..choice]) { 1 } else { 0 }
      }
    }

    rest = remaining[edge.target] else continue
    if is_turning_back(prefix.steps, edge.step) { continue }
    cost = prefix.cost.plus(edge.cost)
    proof one_more_step(schema, prefix.steps, edge.step, avoided, from, to)
    longer.push(Prefix {
      steps: prefix.steps + [edge.step],
      choices: prefix.choices + [choice],
      cost,
      best_total: cost.plus(rest),
    })
  }

  longer
}

// With no table visited twice, a key can only be reused by going back to the start along it.
fn is_turning_back(taken: [Step], step: Step) -> Bool { taken.first()?.key == step.key }

fn edges_by_table(schema: Schema, avoided: [Avoidance], from: TableId, to: TableId) -> Edges {
  claim are_edges(result, schema)
  claim lists_open(result, schema, avoided, from, to, schema.keys.size)

  var edges = Edges.filled(schema.tables, [])
  for key: KeyId, _ in schema.keys {
    invariant lists_open(edges, schema, avoided, from, to, Int(key))

    if is_barred(schema, key, avoided, from, to) { continue }
    add_edge(edit edges, schema, Step { key, direction: :to_parent })
    add_edge(edit edges, schema, Step { key, direction: :to_child })
  }

  edges
}

// A route never passes through its own ends, so avoiding one of those bars nothing.
fn is_barred(schema: Schema, key: KeyId, avoided: [Avoidance], from: TableId, to: TableId) -> Bool {
  claim result == not is_open(schema, key, avoided, from, to)

  avoid.has_key(avoided, schema, key)
    or [schema.keys[key].child, schema.keys[key].parent].any(table => {
      table != from and table != to and avoided.has(:table(table))
    })
}

fn add_edge(edit edges: Edges, schema: Schema, step: Step) {
  proved require lists_first(edges, schema, position(step))
  claim lists_first(edges, schema, position(step) + 1)

  edges[schema.source(step)].push(Edge {
    step,
    target: schema.target(step),
    cost: cost_of(schema, step),
    cost_back: cost_of(schema, step.reversed()),
  })
}

fn cost_of(schema: Schema, step: Step) -> Cost {
  claim is_cost_of(result, schema, step)

  Cost { joins: 1, multiplying: if schema.can_multiply(step) { 1 } else { 0 } }
}

// Returns the least cost from each table to the goal, for a route that has `taken` these steps from
// `start`. It's none for a table that has been visited, or that's cut off by those that have.
fn costs_to(
  goal: TableId,
  schema: Schema,
  edges: Edges,
  start: TableId,
  taken: [Step],
) -> SideTable<TableId, Cost?> {
  proved require are_edges(edges, schema)
  claim avoids_visited(result.items, schema, taken, start, goal)
  claim are_lower_bounds(result.items, edges, schema, taken, start, goal)

  is_visited = visited_tables(schema, start, taken)

  // This is breadth first, so a table's cost is final by the time that it leaves the queue.
  var costs = SideTable<TableId, Cost?>.filled(schema.tables, none), queue = Deque<TableId>()
  costs[goal] = Cost {}
  queue.push_back(goal)
  spec var level = 0
  while queue.pop_front() is some(table) {
    invariant avoids_visited(costs.items, schema, taken, start, goal)
    invariant level >= 0 and Int(goal) < costs.items.size and costs.items[Int(goal)] == Cost {}
    invariant is_frontier(queue.items(), costs.items, level)
    invariant every each, list in edges.items {
      is_queued(queue.items(), each) or are_relaxed(list, each, costs.items, schema, taken, start)
    }

    onward = costs[table] else panic("a table has a cost before it's queued")
    spec level = onward.joins
    for at, edge in edges[table] {
      invariant avoids_visited(costs.items, schema, taken, start, goal)
      invariant costs.items[Int(goal)] == Cost {} and costs.items[Int(table)] == onward
      invariant is_frontier(queue.items(), costs.items, level)
      invariant are_relaxed(edges[table][..at], Int(table), costs.items, schema, taken, start)
      invariant every each, list in edges.items {
        each == Int(table)
          or is_queued(queue.items(), each)
          or are_relaxed(list, each, costs.items, schema, taken, start)
      }

      if is_visited[edge.target] or is_turning_back(taken, edge.step) { continue }
      cost = onward.plus(edge.cost_back)
      if costs[edge.target] is some(known) {
        if cost < known { costs[edge.target] = cost }
      } else {
        costs[edge.target] = cost
        queue.push_back(edge.target)
      }
    }
  }

  costs
}

fn visited_tables(schema: Schema, start: TableId, taken: [Step]) -> SideTable<TableId, Bool> {
  claim result.items.size == schema.tables.size
  claim every table, is_visited in result.items {
    is_visited == has_visited(schema, taken, start, table)
  }

  var is_visited = SideTable<TableId, Bool>.filled(schema.tables, false)
  is_visited[start] = true
  for step in taken { is_visited[schema.target(step)] = true }
  is_visited
}
