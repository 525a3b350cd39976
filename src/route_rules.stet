// What the search's claims mean.
part of routes

// The steps lead from one table to the other with no gap, and repeat no table and no key.
pub spec fn is_route(schema: Schema, steps: [Step], from: TableId, to: TableId) -> Bool {
  steps.size > 0 and is_start(schema, steps, from, to) and end_of(schema, steps, from) == to
}

// The steps are all of a route, or break none of its rules so far.
spec fn is_start(schema: Schema, steps: [Step], from: TableId, to: TableId) -> Bool {
  (every at, step in steps {
    schema.has_key_for(step)
      and schema.start_of(step) == (if at == 0 { from } else { schema.end_of(steps[at - 1]) })
      // It stops once it arrives, and only comes back to the first table if that's the goal.
      and (schema.end_of(step) != to or at == steps.size - 1)
      and (schema.end_of(step) != from or from == to)
  })
    and every at in 0..steps.size {
      every before in 0..at {
        schema.end_of(steps[before]) != schema.end_of(steps[at])
          and steps[before].key != steps[at].key
      }
    }
}

spec fn end_of(schema: Schema, steps: [Step], start: TableId) -> TableId {
  if steps.size == 0 { start } else { schema.end_of(steps[steps.size - 1]) }
}

spec fn has_visited(schema: Schema, steps: [Step], start: TableId, table: Int) -> Bool {
  table == Int(start) or any step in steps { Int(schema.end_of(step)) == table }
}

// Of the tables that have been visited, only the goal has a cost.
spec fn avoids_visited(
  costs: [Cost?],
  schema: Schema,
  taken: [Step],
  start: TableId,
  goal: TableId,
) -> Bool {
  costs.size == schema.tables.size and every table, cost in costs {
    cost is none or table == Int(goal) or not has_visited(schema, taken, start, table)
  }
}

// Each edge is listed at the table that it leads from.
spec fn are_edges(edges: Edges, schema: Schema) -> Bool {
  edges.items.size == schema.tables.size and every table, list in edges.items {
    every edge in list {
      schema.has_key_for(edge.step)
        and Int(schema.start_of(edge.step)) == table
        and schema.end_of(edge.step) == edge.target
    }
  }
}

proof fn one_more_step(schema: Schema, steps: [Step], step: Step, from: TableId, to: TableId) {
  require is_start(schema, steps, from, to) and not is_route(schema, steps, from, to)
  require schema.has_key_for(step) and schema.start_of(step) == end_of(schema, steps, from)
  require schema.end_of(step) == to
    or not has_visited(schema, steps, from, Int(schema.end_of(step)))
  require steps.size == 0 or steps[0].key != step.key
  claim is_start(schema, steps + [step], from, to)
}
