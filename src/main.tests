// Helpers that run the real main on a simulated machine, and tests of its streams and arguments.
// These spell out their exact bytes. The sessions that show the spec's rules are in examples/.

import server/scenarios { CommandResult, run_command }

pub fn run_driver(input: [u8], arguments: Str = "") -> CommandResult {
  var outcome: CommandResult? = none
  scenarios.run(main, autostart: false, () => { outcome = run_command(arguments, input) })
  outcome else panic("the driver wasn't run")
}

pub fn expect_run(input: [u8], expected: CommandResult, arguments: Str = "") {
  expect run_driver(input, arguments) == expected
}

// Runs a session that's written as rows of `LINE => ANSWER`. An answer of several lines goes on in
// rows with no LINE. Each `error` answer also has to show on standard error and in the exit code.
pub fn expect_session(rows: Str) {
  var input = "", line_number = 0, expected = CommandResult {}
  for row in rows.lines() {
    (line, some(answer)) = row.cut_text(" => ") else panic("this row has no answer: {row}")
    if not line.is_blank() {
      input += "{line.trim_end()}\n"
      line_number += 1
    }

    expected.stdout += "{answer}\n"
    if answer.strip_prefix("error ") is some(code) {
      expected.stderr += "line {line_number}: {code}\n"
      expected.exit_code = 1
    }
  }

  expect_run(input, expected)
}

test "a failure is reported with its line, and the run goes on" with scenarios {
  expect_run("# first\n\nindex a t\r\nindex a t x\ncovers a b\nlist", CommandResult {
    exit_code: 1,
    stdout: "error missing\nok\nerror unknown\nindexes a\n",
    stderr: "line 3: missing\nline 5: unknown\n",
  })
}

test "an empty input has no output" with scenarios { expect_run("", CommandResult {}) }

test "comments, blank lines, CRLF and a last line with no end" with scenarios {
  expect_run("# nothing yet\n\nplan\r\nlist", CommandResult {
    stdout: "kept 0 removed 0\nindexes\n",
  })
}

test "a comment may hold any bytes" with scenarios {
  expect_run(concat(["#", [0xff, 0, 0xc3], "\nlist\n"]), CommandResult { stdout: "indexes\n" })
}

test "a stray CR, a form feed, a byte-order mark or a bad byte is part of its word" with scenarios {
  input = each(
    concat(["list\r"]),
    concat(["list\r\r\n"]),
    concat(["\r"]),
    concat(["list", [0x0c], "\n"]),
    concat([[0xef, 0xbb, 0xbf], "list\n"]),
    concat(["list ", [0xff], "\n"]),
  )
  expect_run(input, CommandResult {
    exit_code: 1,
    stdout: "error malformed\n",
    stderr: "line 1: malformed\n",
  })
}

test "only spaces and tabs part words, and only a first word starts a comment" with scenarios {
  input = "\u{feff}list\nlist\rlist\n\t index\ta  t x \r\n  #list\nlist # all\nlist\n"
  expect_run(input, CommandResult {
    exit_code: 1,
    stdout: "error malformed\nerror malformed\nok\nerror malformed\nindexes a\n",
    stderr: "line 1: malformed\nline 2: malformed\nline 5: malformed\n",
  })
}

test "a text can't hold bad bytes, but may hold the character that often replaces them"
    with scenarios {
  bad = each(
    concat([[0xff]]),
    concat([[0xc3]]),
    concat([[0xc0, 0xa7]]),
    concat([[0xed, 0xa0, 0x80]]),
  )
  start = "index a t x where s = '"
  expect_run(concat([start, bad, "' and\n", start, [0xef, 0xbf, 0xbd], "'\n"]), CommandResult {
    exit_code: 1,
    stdout: "error malformed\nok\n",
    stderr: "line 1: malformed\n",
  })
}

test "any argument is a usage error" with scenarios {
  expect_run(
    "list\n",
    CommandResult { exit_code: 2, stderr: "usage\n" },
    each("extra", "--help", "''"),
  )
}
