// These tests run the real main on a simulated machine.

import server/scenarios { CommandResult, run_command }

pub fn run_driver(input: [u8], arguments: Str = "") -> CommandResult {
  var outcome: CommandResult? = none
  scenarios.run(main, autostart: false, () => { outcome = run_command(arguments, input) })
  outcome else panic("the driver wasn't run")
}

pub fn expect_run(input: [u8], expected: CommandResult, arguments: Str = "") {
  expect run_driver(input, arguments) == expected
}

// Runs a session that's written as rows of `LINE => ANSWER`. An answer of several lines goes on in
// rows with no LINE. Each `error` answer also has to show on standard error and in the exit code.
pub fn expect_session(rows: Str) {
  var input = "", line_number = 0, expected = CommandResult {}
  for row in rows.lines() {
    (line, some(answer)) = row.cut_text(" => ") else panic("this row has no answer: {row}")
    if not line.is_blank() {
      input += "{line.trim_end()}\n"
      line_number += 1
    }

    expected.stdout += "{answer}\n"
    if answer.strip_prefix("error ") is some(code) {
      expected.stderr += "line {line_number}: {code}\n"
      expected.exit_code = 1
    }
  }

  expect_run(input, expected)
}

fn expect_output(input: [u8], stdout: Str) { expect_run(input, CommandResult { stdout }) }

test "a failure is reported with its line, and the run goes on" with scenarios {
  expect_run("# first\n\nindex a t\r\nindex a t x\ncovers a b\nlist", CommandResult {
    exit_code: 1,
    stdout: "error missing\nok\nerror unknown\nindexes a\n",
    stderr: "line 3: missing\nline 5: unknown\n",
  })
}

test "an empty input has no output" with scenarios { expect_output("", "") }

test "a comment may hold any bytes" with scenarios {
  expect_output(concat(["#", [0xff, 0, 0xc3], "\nlist\n"]), "indexes\n")
}

test "a stray CR, a form feed, a byte-order mark or a bad byte is part of its word" with scenarios {
  input = each(
    concat(["list\r"]),
    concat(["list\r\r\n"]),
    concat(["\r"]),
    concat(["list", [0x0c], "\n"]),
    concat([[0xef, 0xbb, 0xbf], "list\n"]),
    concat(["list ", [0xff], "\n"]),
  )
  expect_run(input, CommandResult {
    exit_code: 1,
    stdout: "error malformed\n",
    stderr: "line 1: malformed\n",
  })
}

test "a text can't hold bad bytes, but may hold the character that often replaces them"
    with scenarios {
  bad = each(
    concat([[0xff]]),
    concat([[0xc3]]),
    concat([[0xc0, 0xa7]]),
    concat([[0xed, 0xa0, 0x80]]),
  )
  start = "index a t x where s = '"
  expect_run(concat([start, bad, "' and\n", start, [0xef, 0xbf, 0xbd], "'\n"]), CommandResult {
    exit_code: 1,
    stdout: "error malformed\nok\n",
    stderr: "line 1: malformed\n",
  })
}

test "any argument is a usage error" with scenarios {
  expect_run(
    "list\n",
    CommandResult { exit_code: 2, stderr: "usage\n" },
    each("extra", "--help", "''"),
  )
}

test "drop prints how many went, or why none can" with scenarios {
  expect_output(
    "index a t x\nindex b t x\ndrop a b\ndrop a a\nindex a t y\nlist\n",
    "ok\nok\nunsafe a path\ndropped 1\nok\nindexes b a\n",
  )
}

test "merge keeps an index that's pinned, or whose constraint would be lost" with scenarios {
  expect_output(
    """
      index a t x,y
      index b t x include p pinned
      index c t x include q unique
      merge a b
      merge a c
      covers a c
      index d t x unique
      merge b c
      list

      """,
    """
      ok
      ok
      ok
      unsafe b pinned
      unsafe c unique
      path=no:include unique=no:plain
      ok
      merged 1
      indexes a b d

      """,
  )
}

test "example: unique twins can't both be dropped" with scenarios {
  expect_output(
    """
      index a t x unique
      index b t x unique
      index c t x,y
      check a
      check a b
      drop a b
      list
      plan
      drop b b
      list

      """,
    """
      ok
      ok
      ok
      safe
      unsafe a unique
      unsafe a unique
      indexes a b c
      remove b path=a unique=a
      kept 2 removed 1
      dropped 1
      indexes a c

      """,
  )
}

test "example: a pinned index stays" with scenarios {
  expect_output(
    """
      index a t x
      index b t x,y
      index c t x,y,z
      index d t x pinned
      plan
      check d
      check c b

      """,
    """
      ok
      ok
      ok
      ok
      remove a path=c
      remove b path=c
      kept 2 removed 2
      unsafe d pinned
      unsafe b path

      """,
  )
}

test "example: comments, blank lines, CRLF and a last line with no end" with scenarios {
  expect_output("# nothing yet\n\nplan\r\nlist", "kept 0 removed 0\nindexes\n")
}

test "example: a merged index holds the columns of both, and the second name is free"
    with scenarios {
  expect_output(
    """
      index a orders cust include total
      index b orders cust include due
      plan
      merge a b
      list
      index b orders cust include due,total
      covers a b
      covers b a
      plan

      """,
    """
      ok
      ok
      kept 2 removed 0
      merged 1
      indexes a
      ok
      path=yes unique=none
      path=yes unique=none
      remove b path=a
      kept 1 removed 1

      """,
  )
}

test "example: a merge gains only the columns that aren't held yet" with scenarios {
  expect_output(
    """
      index a t x,y:desc include p
      index b t x:desc include y,p,q,r
      index c t x
      merge a b
      merge a c
      list
      index d t x,y:desc include p,q,r
      covers a d
      covers d a

      """,
    """
      ok
      ok
      ok
      merged 2
      merged 0
      indexes a
      ok
      path=yes unique=none
      path=yes unique=none

      """,
  )
}

test "example: a merged index keeps its place in catalog order" with scenarios {
  expect_output(
    """
      index b t x include q
      index a t x include p
      index z u x
      index c t x include p,q
      plan
      merge a b
      list
      plan

      """,
    """
      ok
      ok
      ok
      ok
      remove b path=c
      remove a path=c
      kept 2 removed 2
      merged 1
      indexes a z c
      remove c path=a
      kept 2 removed 1

      """,
  )
}

test "example: a merge names the first test that the two don't fit" with scenarios {
  expect_output(
    """
      index a t x,y include p where s = 'open'
      index b u x include q
      index c t y include q
      index d t x,y:desc include q
      index e t x include q
      merge a b
      merge a c
      merge a d
      merge a e
      merge e a
      list
      covers a e

      """,
    """
      ok
      ok
      ok
      ok
      ok
      unsafe b table
      unsafe c columns
      unsafe d direction
      unsafe e predicate
      unsafe a columns
      indexes a b c d e
      path=no:include unique=none

      """,
  )
}

test "example: a merge keeps the first index's predicate and uniqueness" with scenarios {
  expect_output(
    """
      index a users email unique where s in ('new', 'live')
      index b users email include name where s = 'live'
      merge a b
      index c users email include name unique where s in ('live', 'new')
      covers a c
      covers c a
      plan

      """,
    """
      ok
      ok
      merged 1
      ok
      path=yes unique=yes
      path=yes unique=yes
      remove c path=a unique=a
      kept 1 removed 1

      """,
  )
}

test "a merge can reach the limit on included columns, but not pass it" with scenarios {
  columns = List.filled_by(63, i => "c{i}").join(",")
  expect_session("""
    index a t x include {columns}   => ok
    index b t x include c62,c63,c64 => ok
    index c t x include c62,c63     => ok
    index d t y include e,f         => ok
    merge a b                       => error limit
    covers a c                      => path=no:include unique=none
    merge a d                       => unsafe d columns
    merge a c                       => merged 1
    merge a b                       => error limit
    list                            => indexes a b d
    """)
}
