// These tests run the real main on a simulated machine.

import server/scenarios { CommandResult, run_command }

fn expect_run(input: [u8], expected: CommandResult, arguments: Str = "") {
  scenarios.run(main, autostart: false, () => { expect run_command(arguments, input) == expected })
}

fn expect_output(input: [u8], stdout: Str) { expect_run(input, CommandResult { stdout }) }

test "covers names the first test that fails" with scenarios {
  expect_output(
    "index a t x,y:desc\nindex b t x:desc,y unique\nindex c t x,y\ncovers a b\ncovers a c\ncovers b b\nlist\n",
    "ok\nok\nok\npath=yes unique=no:plain\npath=no:direction unique=none\npath=yes unique=yes\nindexes a b c\n",
  )
}

test "a failure is reported with its line, and the run goes on" with scenarios {
  expect_run("# first\n\nindex a t\r\nindex a t x\ncovers a b\nlist", CommandResult {
    exit_code: 1,
    stdout: "error missing\nok\nerror unknown\nindexes a\n",
    stderr: "line 3: missing\nline 5: unknown\n",
  })
}

test "an empty input has no output" with scenarios { expect_output("", "") }

test "a comment may hold any bytes" with scenarios {
  expect_output(concat(["#", [0xff, 0, 0xc3], "\nlist\n"]), "indexes\n")
}

test "a stray CR, a form feed, a byte-order mark or a bad byte is part of its word" with scenarios {
  input = each(
    concat(["list\r"]),
    concat(["list\r\r\n"]),
    concat(["\r"]),
    concat(["list", [0x0c], "\n"]),
    concat([[0xef, 0xbb, 0xbf], "list\n"]),
    concat(["list ", [0xff], "\n"]),
  )
  expect_run(input, CommandResult {
    exit_code: 1,
    stdout: "error malformed\n",
    stderr: "line 1: malformed\n",
  })
}

test "any argument is a usage error" with scenarios {
  expect_run(
    "list\n",
    CommandResult { exit_code: 2, stderr: "usage\n" },
    each("extra", "--help", "''"),
  )
}

test "check takes one name or more" with scenarios {
  expect_run(
    "index a t x\nindex b t x\ncheck b\ncheck b a\ncheck\ncheck c 1\ncheck c\n",
    CommandResult {
      exit_code: 1,
      stdout: "ok\nok\nsafe\nunsafe a path\nerror missing\nerror malformed\nerror unknown\n",
      stderr: "line 5: missing\nline 6: malformed\nline 7: unknown\n",
    },
  )
}

test "drop prints how many went, or why none can" with scenarios {
  expect_output(
    "index a t x\nindex b t x\ndrop a b\ndrop a a\nindex a t y\nlist\n",
    "ok\nok\nunsafe a path\ndropped 1\nok\nindexes b a\n",
  )
}
