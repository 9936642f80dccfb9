// Compares the driver with the plain model, on generated input (P5 and P6).

import server/scenarios { CommandResult }
import ./main { expect_run, run_driver }
import ./model
import ./sessions { session }

type LineCount = Int where 0 <= it <= 100

fn expect_as_model(input: [u8]) {
  expected = model.run(input)
  exit_code = if expected.stderr.is_empty() { 0 } else { 1 }
  expect_run(input, CommandResult { exit_code, stdout: expected.stdout, stderr: expected.stderr })
}

test "P6: the driver agrees with the model on random sessions" (seed: u64, lines: LineCount)
    with scenarios {
  expect_as_model(session(seed, lines) + "plan\nlist")
}

test "P6: the driver agrees with the model on damaged input" (
  seed: u64,
  damage: List<(u16, u8)>,
  tail: List<u8>,
) with scenarios {
  var input = session(seed, 20).into_bytes()
  for (at, byte) in damage { input[Int(at) % input.size] = byte }
  expect_as_model(input + tail)
}

// Which error wins depends on what follows a bad word, so the line is also cut at each later word.
test "P6: the driver agrees with the model when any one word is replaced" with scenarios {
  words = each(
    "index n t x,y:desc unique pinned where n >= 1 and m is not null",
    "index n t x where n is null and m = -1",
    "index n t x include y,z unique",
    "index n t x where n not in ( 1 , 2 ) and m <> true",
    "index n t x where n = 'a b' and m in ( 'c' , '' )",
    "covers a b",
    "check a b",
    "drop b a",
    "merge a b",
    "plan",
    "list",
  )
    .words()
    .map(word => "{word}")
  others = "a A z 1 -1 + # = == <> < in true ( ) , (1) ' '' x,x x:ascending x:DESC is not null NULL and where include unique pinned".words()
      .map(word => "{word}")
    + ["0".repeat(19), "n".repeat(129), "n".repeat(129) + "!"]
  var input = "index a t x\nindex b t x\nindex all t x,y:desc unique\n"
  for at, word in words {
    for other in others + [word.upper_ascii(), word + "x", word[1..], "{word} {word}"] {
      for end in at + 1..=words.size {
        input += (words[..at] + [other] + words[at + 1..end]).join(" ")

        // The next line needs n to be free, and a and b to be there.
        input += "\ndrop n\nindex a t x\nindex b t x\n"
      }
    }
  }

  expect_as_model(input + "list")
}

// Which indexes remain is the driver's word. The model says what they hold by now, and judges them.
test "P5: every index ever accepted is still served and enforced" (seed: u64, lines: LineCount)
    with scenarios {
  input = session(seed, lines) + "list"
  modeled = model.run(input)
  accepted = modeled.accepted
  output = run_driver(input).stdout.lines()
  expect output.count(line => line == "ok") == accepted.size
  remaining = output[output.size - 1].words()
    .list()[1..]
    .map(
      name => modeled.indexes.first_where(index => index.name == name)
        else panic("{name} shouldn't be there")
    )
  for index in accepted {
    expect remaining.any(
      other => model.serves(other, index) == "yes"
        and Set.of(other.columns + other.included).has_all(Set.of(index.columns + index.included))
    )
    expect not index.is_unique or remaining.any(other => model.enforces(other, index) == "yes")
  }
}

test "the random sessions reach every kind of answer" {
  output = List.filled_by(40, seed => model.run(session(u64(seed), 80)).stdout).join("")
  for answer in [
    "error missing",
    "error malformed",
    "error limit",
    "error duplicate",
    "error contradiction",
    "error unknown",
    "path=yes",
    "path=no:table",
    "path=no:columns",
    "path=no:direction",
    "path=no:include",
    "path=no:predicate",
    "unique=yes",
    "unique=no:table",
    "unique=no:plain",
    "unique=no:columns",
    "unique=no:predicate",
    "unique=i",
    "\nsafe",
    " pinned",
    " path\n",
    " unique\n",
    "dropped 1",
    "dropped 2",
    "merged 0",
    "merged 1",
    "merged 2",
    " table\n",
    " columns\n",
    " direction\n",
    " predicate\n",
  ] {
    expect output.contains(answer)
  }
}

// These answers read the same as those of check and drop, so each is matched with its line.
test "the random sessions try to merge away pinned indexes and needed constraints" {
  var refusals = ""
  for seed in 0..40 {
    input = session(u64(seed), 100)
    lines = input.lines().filter(line => line.words().first() is some(word) and word != "#")
    output = model.run(input).stdout
    for at, answer in output.lines().filter(line => not line.starts_with("remove")) {
      if lines[at].starts_with("merge") { refusals += "{answer}\n" }
    }
  }

  expect refusals.contains(" pinned\n") and refusals.contains(" unique\n")
}
