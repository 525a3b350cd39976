#!/usr/bin/env python3
"""Runs a schema of the size that the spec names, one that's far larger, and some awkward shapes."""
import random
import sys
import time

sys.dont_write_bytecode = True
from driver import printed

COLUMNS = ", ".join(f"column_{at} varchar(20) not null" for at in range(20))


def timed(label, lines, keys, seconds=60, options=()):
    """Opens a file of these lines, types the keys, and returns what the program prints."""
    with open("large.sql", "w") as file:
        file.writelines(f"{line}\n" for line in lines)

    began = time.monotonic()
    sql = printed("large.sql", keys, seconds, options)
    print(f"{label}: {time.monotonic() - began:.1f} s")
    return sql


def opens_quickly(label, lines):
    """The file should open in about a second."""
    assert timed(label, lines, "q", seconds=20) == ""


def joins(label, parents, start, end):
    """`parents` lists, for each table, those that it points to."""
    lines = []
    for table, targets in enumerate(parents):
        keys = "".join(f", k{at} int references t{target}" for at, target in enumerate(targets))
        lines.append(f"create table t{table} (id int primary key, {COLUMNS}{keys});")

    home = "\x1b[H"
    sql = timed(label, lines, f"/t{start}\rm/\x15t{end}\rm+{home}\r")
    assert sql.startswith(f"FROM t{start} ") and sql.split("\nJOIN ")[-1].startswith(f"t{end} ")
    return sql.count("\nJOIN ")


def tenanted(count):
    """Each table points to t0, and to three others, but never to t1 or the last."""
    rng = random.Random(1)
    return [[0] + rng.sample(range(2, count - 1), 3) for _ in range(count)]


assert joins("300 tables", tenanted(300), 1, 299) == 2
assert joins("10,000 tables", tenanted(10_000), 1, 9_999) == 2
assert joins("the hub of 3,000 tables, to itself", tenanted(3_000), 0, 0) == 1
assert joins("a chain of 2,000", [[]] + [[at] for at in range(1_999)], 0, 1_999) == 1_999


def around_hubs(label, count, avoided, seconds):
    """Returns the tables on the first route from customers to refunds, if one remains.

    Every table points to both hubs, and all but those on that route to three others as well."""
    rng = random.Random(1)
    chain = ["customers", "orders", "invoices", "payments", "refunds"]
    parents = {table: chain[at - 1 : at] if at else [] for at, table in enumerate(chain)}
    others = [f"t{at}" for at in range(count - len(chain) - 2)]
    parents.update({table: rng.sample(others, 3) for table in others})
    parents[others[0]].append("customers")  # The rest is a dead end, which is full of cycles.
    lines = [
        "create table tenants (id int primary key);",
        "create table users (id int primary key, tenant_id int references tenants);",
    ]
    for table, targets in parents.items():
        keys = "".join(f", k{at} int references {target}" for at, target in enumerate(targets))
        hubs = "tenant_id int references tenants, created_by int references users"
        lines.append(f"create table {table} (id int primary key, {hubs}{keys});")

    sql = timed(label, lines, "/customers\rm/\x15refunds\rm\rq", seconds, avoided.split())
    return [line.split()[1] for line in sql.splitlines() if line.startswith("JOIN")]


for count, seconds in (300, 1), (10_000, 20):
    hubs, columns = "--avoid tenants --avoid users", "--avoid-column tenant_id --avoid-column created_by"
    wanted = ["orders", "invoices", "payments", "refunds"]
    assert around_hubs(f"{count} tables, through a hub", count, "", seconds) == ["tenants", "refunds"]
    assert around_hubs(f"{count} tables, hubs avoided", count, hubs, seconds) == wanted
    assert around_hubs(f"{count} tables, their columns avoided", count, columns, seconds) == wanted
    assert around_hubs(f"{count} tables, none left", count, f"{hubs} --avoid payments", seconds) == []


def tenants(name, reference):
    """Each of 5,000 tenants has the same two tables."""
    for tenant in range(5_000):
        for at in range(2):
            table, parent = name.format(tenant, at), reference.format(tenant, 0)
            yield f"create table {table} (id int, up int);"
            yield f"alter table {table} add primary key (id);"
            yield f"alter table {table} add foreign key (up) references {parent} (id);"


opens_quickly("a schema for each tenant", tenants("s{0}.t{1}", "s{0}.t{1}"))
opens_quickly("a database for each tenant", tenants("d{0}.dbo.t{1}", "d{0}.DBO.[T{1}]"))
opens_quickly("keys that leave the database out", tenants("d.s{0}.t{1}", "s{0}.t{1}"))
opens_quickly("keys that add the database", tenants("s{0}.t{1}", "d.s{0}.t{1}"))
opens_quickly("keys that could mean any tenant", tenants("s{0}.t{1}", "t{1}"))
opens_quickly("keys to a schema that's missing", tenants("s{0}.t{1}", "gone.t{1}"))


def indexes(name):
    """Each of 10,000 tables has indexes of the same names, which are skipped, renamed and dropped."""
    for at in range(10_000):
        table = name.format(at)
        schema = table[: table.find(".") + 1]
        yield f"create table {table} (id int, up text default 'a\\b', key by_up (up));"
        yield f"create unique index on {table} (id);"
        yield f"create index k on {table} (id);"
        yield f"create unique index if not exists k on {table} (up);"
        yield f"alter index {schema}k rename to j; drop index {schema}j;"
        yield f"drop index if exists {schema}gone; create temp table w{at} (id int);"


opens_quickly("indexes in one schema", indexes("t{0}"))
opens_quickly("indexes in a schema each", indexes("s{0}.t"))


def long_chain(label, options):
    """Each of 1,999 keys has a name of its own, which USING has to look for in every table before."""
    lines = []
    for at in range(2_000):
        key = f", id_{at - 1} int references t{at - 1}" if at else ""
        lines.append(f"create table t{at} (id_{at} int primary key, {COLUMNS}{key});")

    return timed(label, lines, "/t0\rm/\x15t1999\rm\r", options=options)


assert long_chain("a chain of 2,000, with ON", []).count("\n  ON ") == 1_999
assert long_chain("a chain of 2,000, with USING", ["--using"]).count("\n  USING (") == 1_999


def views(name):
    """Each of 10,000 tables has a stand-in, two views, and a trigger with */ in a string."""
    for at in range(10_000):
        table, view, totals = (name.format(at, kind) for kind in ("t", "v", "m"))
        bare = totals.split(".")[-1]
        yield f"create table {view} (id int);"
        yield f"create table {table} (id int primary key, up int references {bare} (id)) engine=InnoDB;"
        yield f"/*!50003 trigger k before insert on {table} for each row set new.up = '*/5' */;"
        yield f"drop table {view}; create view {view} as select 1;"
        yield f"create materialized view {totals} as select 1; create unique index k on {bare} (id);"


opens_quickly("views in one schema", views("{1}{0}"))
opens_quickly("views in a schema each", views("s{0}.{1}"))
