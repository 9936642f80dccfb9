#!/usr/bin/env python3
"""Runs the built driver on input at the spec's limits, and on much of what has no limit."""

import os
import subprocess

# The parts of the largest index. Every name, list and text in them is as long as it may be.
COLUMNS = [f"c{i:0127}" for i in range(97)]
KEYS = ",".join(COLUMNS[:32])
INCLUDED = ",".join(COLUMNS[32:96])
TEXTS = ", ".join(f"'{i:0127}'''" for i in range(32))
# The 31 conditions that follow an index's first.
AND_LISTS = "".join(f" and {c} {'not ' * (i % 2)}in ({TEXTS})" for i, c in enumerate(COLUMNS[:31]))


def expect(title, lines, answers, exit_code=0):
    run = subprocess.run(
        [os.environ["PROGRAM"]], input="\n".join(lines), capture_output=True, text=True, timeout=120
    )
    assert run.returncode == exit_code, f"{title}: exit code {run.returncode}: {run.stderr[:500]}"
    assert run.stdout == "".join(f"{answer}\n" for answer in answers), f"{title}: wrong output"


def full_table():
    # Every name, key list, predicate and number is as large as it may be. Only the last index
    # serves the others, and only their last conditions show that.
    names = [f"i{i:0127}" for i in range(1000)]
    start = f"{'t' * 128} {KEYS} unique where "
    start += "".join(f"{column} > -{'9' * 18} and " for column in COLUMNS[:31]) + COLUMNS[31]
    *narrow, wide = names
    expect(
        "a full table",
        [f"index {name} {start} = {i:018}" for i, name in enumerate(narrow)]
        + [f"index {wide} {start} >= 0", f"index extra {start} >= 0", "plan"]
        + [f"check {' '.join(names)}", f"drop {' '.join(narrow)}", "list"],
        ["ok"] * 1000
        + ["error limit"]
        + [f"remove {name} path={wide} unique={wide}" for name in narrow]
        + ["kept 1 removed 999", f"unsafe {names[0]} path", "dropped 999", f"indexes {wide}"],
        exit_code=1,
    )


def full_lists():
    # As above, with every list, text and set of included columns as large as it may be too. Here
    # the first conditions tell the indexes apart. README.md gives the time if only the last do.
    start = f"t {KEYS} include {INCLUDED} unique where n"
    narrow = [f"i{i}" for i in range(999)]
    expect(
        "full lists",
        [f"index {name} {start} = '{name}'{AND_LISTS}" for name in narrow]
        + [f"index wide {start} <> ''{AND_LISTS}", "covers wide i0", "plan", "check wide"]
        + [f"drop {' '.join(narrow)}", "list"],
        ["ok"] * 1000
        + ["path=yes unique=yes"]
        + [f"remove {name} path=wide unique=wide" for name in narrow]
        + ["kept 1 removed 999", "unsafe wide path", "dropped 999", "indexes wide"],
    )


def full_merges():
    # A full table of the largest indexes is merged into its first, which gains 64 columns. Only the
    # last index enforces the others, so each merge searches the whole table.
    first, *narrow, last = [f"i{i:0127}" for i in range(1000)]
    expect(
        "full merges",
        [f"index {first} t {KEYS} where n <> ''{AND_LISTS}"]
        + [
            f"index {name} t {KEYS} include {INCLUDED} unique where n = '{name}'{AND_LISTS}"
            for name in narrow
        ]
        + [f"index {last} t {KEYS} unique where n <> ''{AND_LISTS}"]
        + [f"merge {first} {name}" for name in narrow + [last]]
        + [f"index extra t {KEYS} include {COLUMNS[96]} where n <> ''{AND_LISTS}"]
        + [f"merge {first} extra", "list"],
        ["ok"] * 1000
        + ["merged 64"]
        + ["merged 0"] * 997
        + [f"unsafe {last} unique", "ok", "error limit", f"indexes {first} {last} extra"],
        exit_code=1,
    )


def many_merges():
    tables = range(100_000)
    expect(
        "many merges",
        [f"index a{t} t{t} x include p" for t in tables]
        + [f"index b{t} t{t} x include q" for t in tables]
        + [f"merge b{t} a{t}" for t in tables]
        + ["list"],
        ["ok"] * (2 * len(tables))
        + ["merged 1"] * len(tables)
        + ["indexes " + " ".join(f"b{t}" for t in tables)],
    )


def many_tables():
    tables = range(100_000)
    expect(
        "many tables",
        [f"index a{t} t{t} x" for t in tables]
        + [f"index b{t} t{t} x,y" for t in tables]
        + ["plan"]
        + [f"drop a{t}" for t in tables]
        + ["list"],
        ["ok"] * (2 * len(tables))
        + [f"remove a{t} path=b{t}" for t in tables]
        + [f"kept {len(tables)} removed {len(tables)}"]
        + ["dropped 1"] * len(tables)
        + ["indexes " + " ".join(f"b{t}" for t in tables)],
    )


def long_session():
    rounds = 100_000
    expect(
        "a long session",
        ["index k t x"] + ["index a t x", "drop a", "list"] * rounds,
        ["ok"] + ["ok", "dropped 1", "indexes k"] * rounds,
    )


def long_lines():
    columns = [f"c{i}" for i in range(200_000)]
    expect(
        "long lines",
        [
            "index a t x",
            "check" + " a" * 1_000_000,
            f"index b t {','.join(columns)}",
            f"index b t {','.join(columns)},c0",
            "index b t x where " + " and ".join(f"{column} = 1" for column in columns),
            " " * 10_000_000 + "list",
        ],
        ["ok", "unsafe a path", "error limit", "error malformed", "error limit", "indexes a"],
        exit_code=1,
    )


def long_lists():
    numbers = [str(i) for i in range(200_000)]
    included = ",".join(f"c{n}" for n in numbers)
    quotes = "''" * 2_000_000
    expect(
        "long lists",
        [
            f"index a t x include {included}",
            "index a t x where n >= 0" + "".join(f" and n <> {n} and s <> '{n}'" for n in numbers),
            f"index a t x where n in ({','.join(numbers)})" + " and n >= 0" * len(numbers),
            f"index a t x where s = '{quotes}'",
            f"index a t x include {included},c0",
            f"index a t x where n in ({','.join(numbers)},true)",
            f"index a t x where s = '{quotes}",
        ],
        ["error limit"] * 4 + ["error malformed"] * 3,
        exit_code=1,
    )


full_table()
full_lists()
full_merges()
many_merges()
many_tables()
long_session()
long_lines()
long_lists()
