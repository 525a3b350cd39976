# Notes

## Open questions
- SPEC.md doesn't say what format the table definitions have. They're read as SQL, as a database's dump tool writes it.
- "The shortest routes" could mean only those that tie for the fewest joins. But in a real schema those often pass through a table such as `tenants`, and the route that the analyst wants is one join longer. So longer routes are listed too, after the shorter ones.

## Rules that must always hold
1. Every printed join follows a key that the file declares, and compares all of that key's columns.
2. A route is flagged whenever one of its steps can multiply rows, judging by the declared unique constraints.
3. A table that appears twice gets two distinct aliases.
4. A listed route leads from the first marked table to the second, and no shorter route is left out.
5. A key that can't be understood is never guessed at, and never dropped without telling me.
