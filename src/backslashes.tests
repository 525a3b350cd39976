// These tests are about files that mean one thing with backslash escapes, and another without.
import ./outcome

test "a value of 'comment' doesn't make a file MySQL's, after a string that ends in a backslash" {
  (start, warned) = each(("", [2][..]), ("SET standard_conforming_strings = on;\n", []))
  sql = """
    {start}CREATE TABLE users(id int primary key);
    CREATE TABLE exports(escape_char text default '\\');
    CREATE TABLE posts(kind text default '{each("comment", "no comment")}', author int references users);
    CREATE TABLE tags(color text default '{each("#fff", ";")}',
      owner int references users);
    """
  expect outcome.tables(sql) == ["users", "exports", "posts", "tags"]
  expect outcome.warned_lines(sql) == warned
  expect outcome.printed(sql, "exports", "users") is none
  expect outcome.printed(sql, "posts", "tags") == """
    FROM posts p1
    JOIN users u1
      ON u1.id = p1.author
    JOIN tags t1  -- can multiply rows: many t1 per u1
      ON t1.owner = u1.id
    """
}
