#!/usr/bin/env python3
"""Runs the built driver on real standard streams, for what the simulated ones don't show."""

import os
import resource
import socket
import subprocess
import tempfile


def run(stdin, *arguments):
    done = subprocess.run(
        [os.environ["PROGRAM"], *arguments], stdin=stdin, capture_output=True, timeout=120
    )
    return done.returncode, done.stdout, done.stderr


def file_with(contents):
    file = tempfile.TemporaryFile(dir=".", buffering=0)
    file.write(contents)
    file.seek(0)
    return file


def run_with_room_for(size, stdin):
    """Prints to a file that can't grow past this size, as on a disk that fills up."""
    with file_with(b"") as stdout:
        done = subprocess.run(
            [os.environ["PROGRAM"]],
            stdin=stdin,
            stdout=stdout,
            stderr=subprocess.PIPE,
            preexec_fn=lambda: resource.setrlimit(resource.RLIMIT_FSIZE, (size, size)),
            timeout=120,
        )
        stdout.seek(0)
        return done.returncode, stdout.read(), done.stderr


def an_argument_leaves_the_input_unread():
    with file_with(b"list\n") as file:
        assert run(file, "extra") == (2, b"", b"usage\n")
        assert file.tell() == 0, "the driver read its input"


def unreadable_input_is_not_taken_for_empty():
    folder = os.open(".", os.O_RDONLY)
    exit_code, stdout, stderr = run(folder)
    os.close(folder)
    assert (exit_code, stdout) == (1, b"") and b"standard input" in stderr


def a_read_may_end_anywhere_in_a_line():
    # Over these shifts, the first read ends at each byte of the pair, even between CR and LF.
    pair, count = b"list\r\nlist\rx\n", 25_000
    for shift in range(len(pair)):
        with file_with(b" " * shift + pair * count) as file:
            assert run(file) == (
                1,
                b"indexes\nerror malformed\n" * count,
                b"".join(b"line %d: malformed\n" % (2 * i + 2) for i in range(count)),
            ), f"wrong output with a shift of {shift}"


LOST = b"The program couldn't write its standard output.\n"


def lost_output_is_reported_whether_or_not_a_line_failed():
    lines = b"index a t x\nindex ab t x,y\nplan\n"
    answers = b"ok\nok\nremove a path=ab\nkept 1 removed 1\n"
    for text, stdout, stderr, exit_code in [
        (lines, answers, b"", 0),
        (b"oops\n" + lines, b"error malformed\n" + answers, b"line 1: malformed\n", 1),
        (lines + b"oops", answers + b"error malformed\n", b"line 4: malformed\n", 1),
    ]:
        for size in range(len(stdout) + 1):
            with file_with(text) as file:
                outcome = run_with_room_for(size, file)
            if size < len(stdout):
                assert outcome == (101, stdout[:size], stderr + LOST), (text, outcome)
            else:
                assert outcome == (exit_code, stdout, stderr), (text, outcome)


def lost_output_is_reported_when_the_input_breaks_too():
    # Closing a socket with bytes unread makes its peer's read fail, after what was sent.
    for size, exit_code, last in [(8, 1, []), (7, 101, [LOST])]:
        ours, theirs = socket.socketpair()
        with ours, theirs:
            theirs.sendall(b"unread")
            ours.sendall(b"list\n")
            ours.close()
            code, stdout, stderr = run_with_room_for(size, theirs)
        first, *rest = stderr.splitlines(keepends=True)
        assert (code, stdout, rest) == (exit_code, b"indexes\n"[:size], last), (code, stderr)
        assert b"standard input" in first


an_argument_leaves_the_input_unread()
unreadable_input_is_not_taken_for_empty()
a_read_may_end_anywhere_in_a_line()
lost_output_is_reported_whether_or_not_a_line_failed()
lost_output_is_reported_when_the_input_breaks_too()
