import ./load

fn search(sql: Str, from: Int, to: Int, limit: Size) -> (Schema, Found) {
  schema = load.from_sql(sql).schema
  found =
    shortest(schema, [], TableId.at(schema.tables, from), TableId.at(schema.tables, to), limit)
  (schema, found)
}

// Returns each route as the tables that it reaches.
fn routes_in(sql: Str, from: Int, to: Int) -> List<Text> {
  (schema, found) = search(sql, from, to, 100)
  found.routes.map(route => route.map(step => schema.tables[schema.target(step)].name).join(" "))
}

test "shorter routes come first, and then those that multiply less" {
  sql = `
    create table a (id primary key, far references far, near references near);
    create table z (id primary key);
    create table far (id primary key, link references link);
    create table link (a references a, z references z, id primary key);
    create table near (id primary key, z references z);
    `
  expect routes_in(sql, 0, 1) == ["near z", "link z", "far link z"]
}

test "tables that nothing connects have no routes" {
  expect routes_in("create table a (id primary key, up references a); create table b (x)", 0, 1)
    == []
}

test "a route from a table to itself doesn't just go out and come back by one key" {
  sql = `
    create table staff (id primary key, boss references staff, team references teams);
    create table teams (id primary key, lead references staff);
    create table notes (author references staff);
    `
  expect routes_in(sql, 0, 0) == ["staff", "staff", "teams staff", "teams staff"]
}

// Each table has two keys to the one before it, so there are 2^40 routes from t0 to t40.
fn doubled_chain() -> Text {
  var sql = "create table t0 (id primary key);"
  for at in 1..=40 {
    sql.add("create table t{at} (id primary key, a references t{at - 1}, b references t{at - 1});")
  }

  sql
}

test "a few of a trillion equally short routes are found at once" {
  (_, found) = search(doubled_chain(), 0, 40, 20)
  expect found.has_more and Set.of(found.routes).size == 20
}

test "a densely linked dead end isn't explored" {
  var sql =
    "create table goal (id primary key); create table t0 (id primary key, g references goal);"
  for at in 1..30 {
    keys = List.filled_by(at, other => ", k{other} references t{other}").join("")
    sql.add("create table t{at} (id primary key{keys});")
  }

  expect routes_in(sql, 1, 0) == ["goal"]
}

const table_count = 5

type Node = Int where 0 <= it < table_count
data Link { child: Node, parent: Node, is_unique: Bool }
type Links = List<Link> where it.size <= 12

// The model's route: the number of joins, how many multiply, and each link with whether it's
// followed backward. Sorting these gives the order that's promised.
type Plain = (Int, Int, List<(Int, Bool)>)

// Tries every way to go on from `at`.
fn every_route(
  links: [Link],
  at: Node,
  goal: Node,
  seen: List<Node>,
  so_far: Plain,
) -> List<Plain> {
  var routes = List<Plain>()
  for index, link in links {
    for is_backward in [false, true] {
      (source, target) = if is_backward {
        (link.parent, link.child)
      } else {
        (link.child, link.parent)
      }

      if source != at or so_far.2.any(((used, _)) => used == index) { continue }
      multiplying = if is_backward and not link.is_unique { 1 } else { 0 }
      longer: Plain = (so_far.0 + 1, so_far.1 + multiplying, so_far.2 + [(index, is_backward)])
      if target == goal {
        routes.push(longer)
      } else if not seen.has(target) {
        routes.append(every_route(links, target, goal, seen + [target], longer))
      }
    }
  }

  routes
}

test "the search agrees with trying every route" (links: Links, from: Node, to: Node, limit: u8) {
  by_child = links.sorted_by(link => link.child)  // This is the order that keys are loaded in.
  var sql = ""
  for table in 0..table_count { sql.add("create table t{table} (id primary key);") }
  for index, link in by_child {
    unique = if link.is_unique { "unique" } else { "" }
    sql.add("alter table t{link.child} add k{index} int {unique} references t{link.parent};")
  }

  expected = every_route(by_child, from, to, [from], (0, 0, [])).sorted().map(route => route.2)
  (_, found) = search(sql, from, to, limit)
  actual =
    found.routes.map(route => route.map(step => (Int(step.key), step.direction == :to_child)))
  expect actual == expected.first_items(limit)
  expect found.has_more == (expected.size > limit)
}

// A link's column is one of a few names, so that several tables share each, in either case.
type Spelling = Int where 0 <= it < 3
data NamedLink { link: Link, name: Spelling, is_capital: Bool, is_wide: Bool }
type NamedLinks = List<NamedLink> where it.size <= 12

type Wish = table(Node) | link(u8) | name(Spelling, Bool)
type Wishes = List<Wish> where it.size <= 4

fn spelled(name: Spelling, is_capital: Bool) -> Text {
  if is_capital { "É{name}" } else { "é{name}" }
}

// Each link is a key, in the same order. A wide one has a second column.
fn schema_of(links: [NamedLink]) -> Schema {
  var sql = ""
  for table in 0..table_count { sql.add("create table t{table} (id, part, unique (id));") }
  for index, named in links {
    link = named.link
    unique = if link.is_unique { "unique" } else { "" }
    second = if named.is_wide { ", part" } else { "" }
    sql.add("alter table t{link.child} add k{index} int {unique};")
    sql.add("alter table t{link.child} add foreign key (k{index}{second}) ")
    sql.add("references t{link.parent} (id{second});")
  }

  var schema = load.from_sql(sql).schema
  for index, named in links {
    column = schema.keys[KeyId.at(schema.keys, index)].pairs[0].child
    edit table = schema.tables[TableId.at(schema.tables, named.link.child)]
    table.columns[column].name = spelled(named.name, named.is_capital)
  }

  schema
}

fn is_against(wish: Wish, route: [(Int, Bool)], links: [NamedLink]) -> Bool {
  match wish {
    :table(node) => route[1..].any(((index, is_backward)) => {
      node == if is_backward { links[index].link.parent } else { links[index].link.child }
    })
    :link(pick) => route.any(((index, _)) => index == pick % links.size)
    :name(name, _) =>
      route.any(((index, _)) => { links[index].name == name and not links[index].is_wide })
  }
}

test "avoiding takes out just the routes that use something avoided" (
  drawn: NamedLinks,
  wishes: Wishes,
  from: Node,
  to: Node,
  limit: u8,
) {
  if drawn.is_empty() { return }
  links = drawn.sorted_by(named => named.link.child)
  schema = schema_of(links)
  avoided: List<Avoidance> = wishes.map(wish => match wish {
    :table(node) => Avoidance.table(TableId.at(schema.tables, node))
    :link(pick) => Avoidance.key(KeyId.at(schema.keys, pick % links.size))
    :name(name, is_capital) => Avoidance.column(spelled(name, is_capital))
  })

  all = every_route(links.map(named => named.link), from, to, [from], (0, 0, [])).sorted()
  expected = all
    .map(route => route.2)
    .filter(route => { not wishes.any(wish => is_against(wish, route, links)) })

  (first, second) = (TableId.at(schema.tables, from), TableId.at(schema.tables, to))
  found = shortest(schema, avoided, first, second, limit)
  actual =
    found.routes.map(route => route.map(step => (Int(step.key), step.direction == :to_child)))
  expect actual == expected.first_items(limit)
  expect found.has_more == (expected.size > limit)
}

test "a trillion routes through an avoided table aren't tried" {
  schema = load.from_sql(doubled_chain()).schema
  avoided: List<Avoidance> = [:table(TableId.at(schema.tables, each(1, 20, 39)))]
  (first, last) = (TableId.at(schema.tables, 0), TableId.at(schema.tables, 40))
  expect shortest(schema, avoided, first, last, 20) == Found { routes: [], has_more: false }
}
