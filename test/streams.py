#!/usr/bin/env python3
"""Runs the built driver on real standard inputs, for what the simulated ones don't show."""

import os
import subprocess
import tempfile


def run(stdin, *arguments):
    done = subprocess.run(
        [os.environ["PROGRAM"], *arguments], stdin=stdin, capture_output=True, timeout=120
    )
    return done.returncode, done.stdout, done.stderr


def file_with(contents):
    file = tempfile.TemporaryFile(dir=".", buffering=0)
    file.write(contents)
    file.seek(0)
    return file


def an_argument_leaves_the_input_unread():
    with file_with(b"list\n") as file:
        assert run(file, "extra") == (2, b"", b"usage\n")
        assert file.tell() == 0, "the driver read its input"


def unreadable_input_is_not_taken_for_empty():
    folder = os.open(".", os.O_RDONLY)
    exit_code, stdout, stderr = run(folder)
    os.close(folder)
    assert (exit_code, stdout) == (1, b"") and b"standard input" in stderr


def a_read_may_end_anywhere_in_a_line():
    # Over these shifts, the first read ends at each byte of the pair, even between CR and LF.
    pair, count = b"list\r\nlist\rx\n", 25_000
    for shift in range(len(pair)):
        with file_with(b" " * shift + pair * count) as file:
            assert run(file) == (
                1,
                b"indexes\nerror malformed\n" * count,
                b"".join(b"line %d: malformed\n" % (2 * i + 2) for i in range(count)),
            ), f"wrong output with a shift of {shift}"


an_argument_leaves_the_input_unread()
unreadable_input_is_not_taken_for_empty()
a_read_may_end_anywhere_in_a_line()
