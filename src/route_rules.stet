// What the search's claims mean.
part of routes

// The steps lead from one table to the other with no gap, and repeat no table and no key.
pub spec fn is_route(schema: Schema, steps: [Step], from: TableId, to: TableId) -> Bool {
  steps.size > 0 and is_start(schema, steps, from, to) and end_of(schema, steps, from) == to
}

// The steps are all of a route, or break none of its rules so far.
spec fn is_start(schema: Schema, steps: [Step], from: TableId, to: TableId) -> Bool {
  (every at, step in steps {
    schema.has_key_for(step)
      and schema.start_of(step) == (if at == 0 { from } else { schema.end_of(steps[at - 1]) })
      // It stops once it arrives, and only comes back to the first table if that's the goal.
      and (schema.end_of(step) != to or at == steps.size - 1)
      and (schema.end_of(step) != from or from == to)
  })
    and every at in 0..steps.size {
      every before in 0..at {
        schema.end_of(steps[before]) != schema.end_of(steps[at])
          and steps[before].key != steps[at].key
      }
    }
}

spec fn end_of(schema: Schema, steps: [Step], start: TableId) -> TableId {
  if steps.size == 0 { start } else { schema.end_of(steps[steps.size - 1]) }
}

spec fn has_visited(schema: Schema, steps: [Step], start: TableId, table: Int) -> Bool {
  table == Int(start) or any step in steps { Int(schema.end_of(step)) == table }
}

// Of the tables that have been visited, only the goal has a cost.
spec fn avoids_visited(
  costs: [Cost?],
  schema: Schema,
  taken: [Step],
  start: TableId,
  goal: TableId,
) -> Bool {
  costs.size == schema.tables.size and every table, cost in costs {
    cost is none or table == Int(goal) or not has_visited(schema, taken, start, table)
  }
}

// Each step is listed just once, at the table that it leads from, with its costs.
spec fn are_edges(edges: Edges, schema: Schema) -> Bool {
  lists_first(edges, schema, 2 * schema.keys.size)
}

// The same, for the first `count` steps.
spec fn lists_first(edges: Edges, schema: Schema, count: Int) -> Bool {
  edges.items.size == schema.tables.size
    and (every table, list in edges.items {
      every edge in list {
        is_edge(edge, schema)
          and Int(schema.start_of(edge.step)) == table
          and position(edge.step) < count
      }
    })
    and (every list in edges.items {
      every at in 0..list.size {
        every before in 0..at { list[before].step != list[at].step }
      }
    })
    and every step: Step {
      if position(step) < count { is_listed(step, edges, schema) }
    }
}

spec fn position(step: Step) -> Int {
  2 * Int(step.key) + if step.direction == :to_parent { 0 } else { 1 }
}

spec fn is_listed(step: Step, edges: Edges, schema: Schema) -> Bool {
  table = Int(schema.start_of(step))
  table < edges.items.size and any edge in edges.items[table] { edge.step == step }
}

spec fn is_edge(edge: Edge, schema: Schema) -> Bool {
  schema.has_key_for(edge.step)
    and schema.end_of(edge.step) == edge.target
    and is_cost_of(edge.cost, schema, edge.step)
    and is_cost_of(edge.cost_back, schema, backward(edge.step))
}

spec fn backward(step: Step) -> Step {
  Step {
    key: step.key,
    direction: if step.direction == :to_child { :to_parent } else { :to_child },
  }
}

spec fn is_cost_of(cost: Cost, schema: Schema, step: Step) -> Bool {
  cost.joins == 1 and cost.multiplying == if schema.multiplies(step) { 1 } else { 0 }
}

spec fn at_most(cost: Cost, joins: Int, multiplying: Int) -> Bool {
  cost.joins < joins or (cost.joins == joins and cost.multiplying <= multiplying)
}

// The goal costs nothing, and no table would be cheaper by way of a neighbor.
spec fn are_lower_bounds(
  costs: [Cost?],
  edges: Edges,
  schema: Schema,
  taken: [Step],
  start: TableId,
  goal: TableId,
) -> Bool {
  Int(goal) < costs.size
    and costs[Int(goal)] == Cost {}
    and every table, list in edges.items { are_relaxed(list, table, costs, schema, taken, start) }
}

// None of the neighbors that a route may still visit would be cheaper by way of this table.
spec fn are_relaxed(
  edges: [Edge],
  table: Int,
  costs: [Cost?],
  schema: Schema,
  taken: [Step],
  start: TableId,
) -> Bool {
  some(some(onward)) = costs.get(table) else return true
  every edge in edges {
    has_visited(schema, taken, start, Int(edge.target))
      or (taken.size > 0 and taken[0].key == edge.step.key)
      or (costs.get(Int(edge.target)) is some(some(cost))
        and at_most(cost, onward.joins + 1, onward.multiplying + edge.cost_back.multiplying))
  }
}

// The queue has tables that are `level` joins from the goal, and then all that are one further.
spec fn is_frontier(queue: [TableId], costs: [Cost?], level: Int) -> Bool {
  (every table in queue {
    Int(table) < costs.size and level <= joins_from(costs, Int(table)) <= level + 1
  })
    and (every at in 0..queue.size {
      every before in 0..at {
        joins_from(costs, Int(queue[before])) <= joins_from(costs, Int(queue[at]))
      }
    })
    and every table in 0..costs.size {
      joins_from(costs, table) <= level or is_queued(queue, table)
    }
}

spec fn joins_from(costs: [Cost?], table: Int) -> Int {
  if costs.get(table) is some(some(cost)) { cost.joins } else { -1 }
}

proof fn one_more_step(schema: Schema, steps: [Step], step: Step, from: TableId, to: TableId) {
  require is_start(schema, steps, from, to) and not is_route(schema, steps, from, to)
  require schema.has_key_for(step) and schema.start_of(step) == end_of(schema, steps, from)
  require schema.end_of(step) == to
    or not has_visited(schema, steps, from, Int(schema.end_of(step)))
  require steps.size == 0 or steps[0].key != step.key
  claim is_start(schema, steps + [step], from, to)
}

spec fn is_queued(queue: [TableId], table: Int) -> Bool {
  any each in queue { Int(each) == table }
}
