#!/usr/bin/env python3
"""Checks --using on random walks, through tables that share many of their columns' names.

The text is compared with a model of how SQL finds a USING's names, and SQLite runs both forms.
"""
import collections
import random
import re
import sqlite3
import sys

sys.dont_write_bytecode = True
from driver import printed

TABLES = ["p", "q", "r", "s"]
DOWN = "\x1b[B"


def bare(name):
    return name.strip('"').lower()


def random_database(rng):
    db = sqlite3.connect(":memory:")
    names = {table: rng.sample("abcde", 3) for table in TABLES}
    for table in TABLES:
        parts = [rng.choice([name] * 10 + [name.upper(), f'"{name}"']) for name in names[table]]
        for parent in rng.sample(TABLES, 2):
            common = [name for name in names[table] if name in names[parent]]
            sources = rng.sample(common, rng.randint(1, len(common)))
            targets = sources if rng.random() < 0.8 else rng.sample(names[parent], len(sources))
            parts.append(f"foreign key ({', '.join(sources)}) references {parent} ({', '.join(targets)})")

        db.execute(f"create table {table} ({', '.join(parts)})")
        rows = [[rng.randrange(2) for _ in range(3)] for _ in range(8)]
        db.executemany(f"insert into {table} values (?, ?, ?)", rows)

    return db


def columns_of(db, table):
    return [bare(name) for (name,) in db.execute("select name from pragma_table_info(?)", [table])]


def shortened(db, sql, tally):
    """Writes USING wherever the names agree, and each is in the rows so far exactly once."""
    first, *clauses = sql.rstrip("\n").split("\nJOIN ")
    result, so_far = [first], columns_of(db, first.split()[1])
    for at, clause in enumerate(clauses):
        heading, on = clause.split("\n  ON ")
        names, earlier = zip(*re.findall(r"\w+\.(\S+) = \w+\.(\S+)", on))
        added = columns_of(db, heading.split()[0])
        if names != earlier:
            tally["different"] += 1
        elif any(so_far.count(bare(name)) != 1 for name in names):
            tally["ambiguous"] += 1
        else:
            tally["later" if at else "first"] += 1
            clause = f"{heading}\n  USING ({', '.join(names)})"
            added = [name for name in added if name not in map(bare, names)]

        result.append(clause)
        so_far += added

    return "\nJOIN ".join(result) + "\n"


def joined_rows(db, sql):
    aliases = re.findall(r"(?:FROM|JOIN) \w+ (\w+)", sql)
    return sorted(db.execute(f"select {', '.join(f'{alias}.rowid' for alias in aliases)} {sql}"))


tally = collections.Counter()
for seed in range(120):
    rng = random.Random(seed)
    db = random_database(rng)
    with open("dump.sql", "w") as file:
        file.write("\n".join(db.iterdump()))

    walk = "".join(DOWN * rng.randrange(4) + "\r" for _ in range(rng.randint(3, 5))) + "p"
    plain, short = printed("dump.sql", walk), printed("dump.sql", walk, options=["--using"])
    try:
        assert joined_rows(db, short) == joined_rows(db, plain)
        assert short == shortened(db, plain, tally)
    except Exception:
        print(f"seed {seed}:\n{plain}\n{short}")
        raise

assert len(tally) == 4 and min(tally.values()) > 20, f"the walks are too alike: {tally}"
