// Random sessions for the driver. They use few names and numbers, so that indexes often overlap.

import random { Rng }

fn pick(edit rng: Rng, choices: [Str]) -> Text { choices[rng.below(choices.size)] }

fn name(edit rng: Rng) -> Text { "i{rng.below(9)}" }

const values_by_kind: List<List<Str>> = [
  ["-1", "0", "01", "2"],
  ["true", "false"],
  ["''", "'0'", "'é'", "'a, ''b'' (c'"],
]

fn list(edit rng: Rng, values: [Str]) -> Text {
  items = List.filled_by(
    1 + rng.below(3),
    _ => pick(edit rng, ["", " ", "\t"]) + pick(edit rng, values) + pick(edit rng, ["", "", " "]),
  )
  "({items.join(",")})"
}

fn condition(edit rng: Rng) -> Text {
  column = pick(edit rng, ["n", "n", "x"])
  values = values_by_kind[if rng.below(3) == 0 { 0 } else { rng.below(values_by_kind.size) }]
  match rng.below(6) {
    0 => "{column} is {pick(edit rng, ["null", "not null"])}"
    1 => "{column} {pick(edit rng, ["=", "<>"])} {pick(edit rng, values)}"
    2 | 3 => "{column} {pick(edit rng, ["in", "not in"])} {list(edit rng, values)}"
    else =>
      "{column} {pick(edit rng, ["=", "<", "<=", ">", ">="])} {pick(edit rng, values_by_kind[0])}"
  }
}

fn index_line(edit rng: Rng) -> Text {
  columns = pick(edit rng, ["x", "x", "x y", "x y", "x y z", "y", "y x"])
  keys = columns.words().map(column => column + pick(edit rng, ["", "", ":asc", ":desc"]))
  var line = "index {name(edit rng)} {pick(edit rng, ["t", "t", "t", "u"])} {keys.join(",")}"
  if rng.below(4) == 0 {
    line += " include {pick(edit rng, ["y", "z", "z", "w", "z,w", "w,z"])}"
  }

  if rng.below(2) == 0 { line += " unique" }
  if rng.below(9) == 0 { line += " pinned" }
  for at in 0..[0, 0, 1, 1, 2, 3][rng.below(6)] {
    line += " {if at == 0 { "where" } else { "and" }} {condition(edit rng)}"
  }

  line
}

fn any_line(edit rng: Rng) -> Text {
  match rng.below(15) {
    0 => "covers {name(edit rng)} {name(edit rng)}"
    1 => pick(edit rng, ["plan", "plan", "list"])
    2 | 3 | 4 => "drop {name(edit rng)}"
    5 | 6 => "{pick(edit rng, ["check", "drop"])} {name(edit rng)} {name(edit rng)}"
    7 | 8 | 9 => "merge {name(edit rng)} {name(edit rng)}"
    else => index_line(edit rng)
  }
}

// The same line with one word cut, replaced or repeated, or with the rest of it cut.
fn with_mistake(edit rng: Rng, line: Str) -> Text {
  var words = line.words().map(word => "{word}")
  at = rng.below(words.size)
  match rng.below(6) {
    0 => _ = words.remove(at)
    1 => words.truncate(at)
    2 => words.insert(at, words[at])
    3 => words[at] = pick(edit rng, ["a", "0"]).repeat([18, 19, 128, 129][rng.below(4)])
    else =>
      words[at] = pick(edit rng, ["#", "-", "is", "not", "null", "and", "where", "x,x", "x:", "é"])
  }

  words.join(pick(edit rng, [" ", "\t", " \t "]))
}

// About one line in eight has a mistake.
pub fn session(seed: u64, line_count: Size) -> Text {
  var rng = random.new(seed), text = ""
  for _ in 0..line_count {
    line = any_line(edit rng)
    text += if rng.below(8) == 0 { with_mistake(edit rng, line) } else { line }
    text += pick(edit rng, ["\n", "\n", "\r\n"])
  }

  text
}
