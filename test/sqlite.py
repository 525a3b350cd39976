#!/usr/bin/env python3
"""Checks printed joins against SQLite, on random schemas.

SQLite says what keys and unique constraints each schema has, and runs the joins on random rows.
"""
import random
import re
import sqlite3
import sys

sys.dont_write_bytecode = True
from driver import printed

TABLES = ["order", "order lines", "offers", "on", 'o"r', "users"]
COLUMNS = ["a", "group", "c d", "key", "e", "f"]
DOWN = "\x1b[B"


def quoted(name):
    return '"' + name.replace('"', '""') + '"'


def spelled(rng, name):
    name = rng.choice([name, name.upper()])
    return rng.choice([quoted(name), f"[{name}]", f"`{name}`"])


def column_list(rng, count):
    return "(" + ", ".join(spelled(rng, name) for name in rng.sample(COLUMNS, count)) + ")"


def random_database(rng, widest):
    """`widest` is the most columns that a key or a unique constraint has."""
    db = sqlite3.connect(":memory:")
    for at, table in enumerate(TABLES):
        parts = [f"{spelled(rng, name)} int" for name in COLUMNS]
        parts += [f"unique {column_list(rng, rng.randint(1, widest))}" for _ in range(rng.randint(0, 2))]

        # The first key puts every table on one ring, so there's always a route.
        for parent in [TABLES[at - 1]] + rng.sample(TABLES, rng.randint(0, 2)):
            count = rng.randint(1, widest)
            parts.append(
                f"foreign key {column_list(rng, count)} "
                f"references {spelled(rng, parent)} {column_list(rng, count)}"
            )

        db.execute(f"create table {spelled(rng, table)} ({', '.join(parts)})")
        condition = rng.choice(["", "where a > 1"])
        db.execute(f"create unique index i{at} on {quoted(table)} {column_list(rng, 2)} {condition}")
        rows = [[rng.randrange(3) for _ in COLUMNS] for _ in range(30)]
        holes = ", ".join("?" for _ in COLUMNS)
        db.executemany(f"insert or ignore into {quoted(table)} values ({holes})", rows)

    return db


def keys_between(db, child, parent):
    keys = {}
    for key, target, source, column in db.execute(
        'select id, "table", "from", "to" from pragma_foreign_key_list(?)', [child]
    ):
        if target.lower() == parent:
            keys.setdefault(key, set()).add((source.lower(), column.lower()))
    return list(keys.values())


def uniques_of(db, table):
    indexes = db.execute('select name from pragma_index_list(?) where "unique" and not partial', [table])
    return [
        {name.lower() for (name,) in db.execute("select name from pragma_index_info(?)", index)}
        for index in indexes.fetchall()
    ]


def unquoted(name):
    return name[1:-1].replace('""', '"').lower()


def check(db, sql, start, end):
    """Returns whether each join is flagged."""
    clauses = sql.rstrip("\n").split("\nJOIN ")
    name, earlier_alias = re.fullmatch(r"FROM (.+) (\w+)", clauses[0]).groups()
    earlier, aliases, flags = unquoted(name), [earlier_alias], []
    assert earlier == start
    for at, clause in enumerate(clauses[1:], 1):
        name, alias, flag, on = re.fullmatch(r"(.+?[]`\"]) (\w+)(  -- .*)?\n  ON ((?s:.+))", clause).groups()
        table = unquoted(name)
        pairs = {
            tuple(map(unquoted, re.fullmatch(rf"{alias}\.(.+) = {earlier_alias}\.(.+)", each).groups()))
            for each in on.split("\n  AND ")
        }
        backward = {(second, first) for first, second in pairs}
        assert pairs in keys_between(db, table, earlier) or backward in keys_between(db, earlier, table)

        joined = {column for column, _ in pairs}
        assert bool(flag) == (not any(unique <= joined for unique in uniques_of(db, table)))

        so_far = "\nJOIN ".join(clauses[: at + 1])
        groups = ", ".join(f"{each}.rowid" for each in aliases)
        repeated = db.execute(f"select 1 {so_far} group by {groups} having count(*) > 1").fetchone()
        assert flag or not repeated

        assert alias not in aliases
        aliases.append(alias)
        flags.append(bool(flag))
        earlier, earlier_alias = table, alias

    assert earlier == end
    return flags


flags = []
for seed in range(90):
    rng = random.Random(seed)
    db = random_database(rng, 3 if seed < 60 else len(COLUMNS))
    with open("dump.sql", "w") as file:
        file.write("\n".join(db.iterdump()))

    start, end = rng.choice(TABLES), rng.choice(TABLES)
    erase = "\x15"
    sql = printed("dump.sql", f"/{start}\rm/{erase}{end}\rm" + DOWN * rng.randrange(6) + "\r")
    try:
        flags += check(db, sql, start, end)
    except Exception:
        print(f"seed {seed}, from {start} to {end}:\n{sql}")
        raise

assert flags.count(True) > 20 and flags.count(False) > 20, "the schemas are too alike"
