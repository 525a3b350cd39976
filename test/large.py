#!/usr/bin/env python3
"""Runs a schema of the size that the spec names, one that's far larger, and some awkward shapes."""
import random
import sys
import time

sys.dont_write_bytecode = True
from driver import printed


def joins(label, parents, start, end):
    """`parents` lists, for each table, those that it points to."""
    with open("large.sql", "w") as file:
        for table, targets in enumerate(parents):
            columns = ", ".join(f"column_{at} varchar(20) not null" for at in range(20))
            keys = "".join(f", k{at} int references t{target}" for at, target in enumerate(targets))
            file.write(f"create table t{table} (id int primary key, {columns}{keys});\n")

    began = time.monotonic()
    home = "\x1b[H"
    sql = printed("large.sql", f"/t{start}\rm/\x15t{end}\rm+{home}\r")
    print(f"{label}: {time.monotonic() - began:.1f} s")
    assert sql.startswith(f"FROM t{start} ") and sql.split("\nJOIN ")[-1].startswith(f"t{end} ")
    return sql.count("\nJOIN ")


def tenanted(count):
    """Each table points to t0, and to three others, but never to t1 or the last."""
    rng = random.Random(1)
    return [[0] + rng.sample(range(2, count - 1), 3) for _ in range(count)]


assert joins("300 tables", tenanted(300), 1, 299) == 2
assert joins("10,000 tables", tenanted(10_000), 1, 9_999) == 2
assert joins("the hub of 3,000 tables, to itself", tenanted(3_000), 0, 0) == 1
assert joins("a chain of 2,000", [[]] + [[at] for at in range(1_999)], 0, 1_999) == 1_999


def around_hubs(label, count, avoided, seconds):
    """Returns the tables on the first route from customers to refunds, if one remains.

    Every table points to both hubs, and all but those on that route to three others as well."""
    rng = random.Random(1)
    chain = ["customers", "orders", "invoices", "payments", "refunds"]
    parents = {table: chain[at - 1 : at] if at else [] for at, table in enumerate(chain)}
    others = [f"t{at}" for at in range(count - len(chain) - 2)]
    parents.update({table: rng.sample(others, 3) for table in others})
    parents[others[0]].append("customers")  # The rest is a dead end, which is full of cycles.
    with open("large.sql", "w") as file:
        file.write("create table tenants (id int primary key);\n")
        file.write("create table users (id int primary key, tenant_id int references tenants);\n")
        for table, targets in parents.items():
            keys = "".join(f", k{at} int references {target}" for at, target in enumerate(targets))
            hubs = "tenant_id int references tenants, created_by int references users"
            file.write(f"create table {table} (id int primary key, {hubs}{keys});\n")

    began = time.monotonic()
    sql = printed("large.sql", "/customers\rm/\x15refunds\rm\rq", seconds, avoided.split())
    print(f"{label}: {time.monotonic() - began:.1f} s")
    return [line.split()[1] for line in sql.splitlines() if line.startswith("JOIN")]


for count, seconds in (300, 1), (10_000, 20):
    hubs, columns = "--avoid tenants --avoid users", "--avoid-column tenant_id --avoid-column created_by"
    wanted = ["orders", "invoices", "payments", "refunds"]
    assert around_hubs(f"{count} tables, through a hub", count, "", seconds) == ["tenants", "refunds"]
    assert around_hubs(f"{count} tables, hubs avoided", count, hubs, seconds) == wanted
    assert around_hubs(f"{count} tables, their columns avoided", count, columns, seconds) == wanted
    assert around_hubs(f"{count} tables, none left", count, f"{hubs} --avoid payments", seconds) == []


def opens_quickly(label, name, reference):
    """Each of 5,000 tenants has the same two tables. The file should open in about a second."""
    with open("large.sql", "w") as file:
        for tenant in range(5_000):
            for at in range(2):
                table, parent = name.format(tenant, at), reference.format(tenant, 0)
                file.write(f"create table {table} (id int, up int);\n")
                file.write(f"alter table {table} add primary key (id);\n")
                file.write(f"alter table {table} add foreign key (up) references {parent} (id);\n")

    began = time.monotonic()
    assert printed("large.sql", "q", seconds=20) == ""
    print(f"{label}: {time.monotonic() - began:.1f} s")


opens_quickly("a schema for each tenant", "s{0}.t{1}", "s{0}.t{1}")
opens_quickly("a database for each tenant", "d{0}.dbo.t{1}", "d{0}.DBO.[T{1}]")
opens_quickly("keys that leave the database out", "d.s{0}.t{1}", "s{0}.t{1}")
opens_quickly("keys that add the database", "s{0}.t{1}", "d.s{0}.t{1}")
opens_quickly("keys that could mean any tenant", "s{0}.t{1}", "t{1}")
opens_quickly("keys to a schema that's missing", "s{0}.t{1}", "gone.t{1}")


def follows_indexes_quickly(label, name):
    """Each of 10,000 tables has indexes of the same names, which are skipped, renamed and dropped."""
    with open("large.sql", "w") as file:
        for at in range(10_000):
            table = name.format(at)
            schema = table[: table.find(".") + 1]
            file.write(
                f"create table {table} (id int, up text default 'a\\b', key by_up (up));\n"
                f"create unique index on {table} (id);\n"
                f"create index k on {table} (id);\n"
                f"create unique index if not exists k on {table} (up);\n"
                f"alter index {schema}k rename to j; drop index {schema}j;\n"
                f"drop index if exists {schema}gone; create temp table w{at} (id int);\n"
            )

    began = time.monotonic()
    assert printed("large.sql", "q", seconds=20) == ""
    print(f"{label}: {time.monotonic() - began:.1f} s")


follows_indexes_quickly("indexes in one schema", "t{0}")
follows_indexes_quickly("indexes in a schema each", "s{0}.t")


def long_chain(label, options):
    """Each of 1,999 keys has a name of its own, which USING has to look for in every table before."""
    with open("large.sql", "w") as file:
        columns = ", ".join(f"column_{at} varchar(20) not null" for at in range(20))
        for at in range(2_000):
            key = f", id_{at - 1} int references t{at - 1}" if at else ""
            file.write(f"create table t{at} (id_{at} int primary key, {columns}{key});\n")

    began = time.monotonic()
    sql = printed("large.sql", "/t0\rm/\x15t1999\rm\r", options=options)
    print(f"{label}: {time.monotonic() - began:.1f} s")
    return sql


assert long_chain("a chain of 2,000, with ON", []).count("\n  ON ") == 1_999
assert long_chain("a chain of 2,000, with USING", ["--using"]).count("\n  USING (") == 1_999


def passes_views_quickly(label, name):
    """Each of 10,000 tables has a stand-in, two views, and a trigger with */ in a string."""
    with open("large.sql", "w") as file:
        for at in range(10_000):
            table, view, totals = (name.format(at, kind) for kind in ("t", "v", "m"))
            bare = totals.split(".")[-1]
            file.write(
                f"create table {view} (id int);\n"
                f"create table {table} (id int primary key, up int references {bare} (id)) engine=InnoDB;\n"
                f"/*!50003 trigger k before insert on {table} for each row set new.up = '*/5' */;\n"
                f"drop table {view}; create view {view} as select 1;\n"
                f"create materialized view {totals} as select 1; create unique index k on {bare} (id);\n"
            )

    began = time.monotonic()
    assert printed("large.sql", "q", seconds=20) == ""
    print(f"{label}: {time.monotonic() - began:.1f} s")


passes_views_quickly("views in one schema", "{1}{0}")
passes_views_quickly("views in a schema each", "s{0}.{1}")
