// The driver. It reads one operation a line from standard input, and prints each one's answer.

must not panic

import io
import streams
import system { Stdout }
import ./catalog as library { Answer, Catalog, Plan, is_covered, is_kept, keeps_cover }
import ./operations { Operation }
import ./problems { Problem }

fn main() -> u8 uses Env.args, Stdin, Console, Stdout.flush, Stderr, Log {
  // P5, over the whole session: every index accepted so far is still served and enforced.
  claim before run_line(catalog, _) {
    every library.add(_, index) returned outcome {
      if outcome.1 is none { is_covered(index, catalog.indexes()) }
    }
  }

  // Lost output is never silent: unless the exit code is 101, every answer was written out.
  claim if fails or result != 101 {
    after Console.print(_) returned _ { Stdout.flush returned :done }
  }

  if not Env.args().is_empty() {
    io.print_error("usage")
    return 2
  }

  exit_code = run_session() catch e { io.report(1, "error: {e}") }

  // The runtime only reports lost output if main returns 0, and one failed line is enough for 1.
  if Stdout.flush() is not :done {
    return io.report(101, "The program couldn't write its standard output.")
  }

  exit_code
}

// Returns 1 if any line failed, or else 0.
fn run_session() -> u8 {
  var catalog = Catalog(), exit_code: u8 = 0, lines = streams.LineReader.new(system.no_limit)
  while lines.next(() => io.read_stdin_chunk()) {
    run_line(edit catalog, lines.line()) catch problem {
      Console.print("error {problem.name}")
      io.print_error("line {lines.number}: {problem.name}")
      exit_code = 1
    }
  }

  exit_code
}

fn run_line(edit catalog: Catalog, line: [u8]) {
  spec before = (old catalog).indexes()

  // An index is covered once it's accepted, and no later line ends that.
  claim every library.add(_, index) returned outcome {
    if outcome.1 is none { is_covered(index, catalog.indexes()) }
  }

  claim keeps_cover(before, catalog.indexes())

  // No line loses a pinned index, and only a merge can widen one.
  claim every index in before {
    if index.is_pinned {
      is_kept(index, catalog.indexes())
        and if library.merge never called {
          any kept in catalog.indexes() { identical(kept, index) }
        }
    }
  }

  claim if fails { identical(catalog, old catalog) }

  operation = operations.parse(line) else return
  match take operation {
    :add(index) => {
      (next, problem) = library.add(replace(edit catalog, Catalog()), index)
      catalog = next
      if problem is some(reason) { fail reason }
      Console.print("ok")
    }
    :covers(a, b) => match library.covers(catalog, a, b) {
      :compared(path, uniqueness) =>
        Console.print("path={answer_text(path)} unique={uniqueness.map(answer_text) else "none"}")
      :failed(problem) => fail problem
    }
    :plan => print_plan(library.plan(catalog))
    :check(names) => match library.check(catalog, names) {
      :safe => Console.print("safe")
      :unsafe(name, fault) => print_unsafe(name, fault.name)
      :failed(problem) => fail problem
    }
    :drop(names) => {
      (next, outcome) = library.drop(replace(edit catalog, Catalog()), names)
      catalog = next
      match outcome {
        :dropped(count) => Console.print("dropped {count}")
        :unsafe(name, fault) => print_unsafe(name, fault.name)
        :failed(problem) => fail problem
      }
    }
    :merge(a, b) => {
      (next, outcome) = library.merge(replace(edit catalog, Catalog()), a, b)
      catalog = next
      match outcome {
        :merged(gained) => Console.print("merged {gained}")
        :unfit(test) => print_unsafe(b, test.name)
        :unsafe(fault) => print_unsafe(b, fault.name)
        :failed(problem) => fail problem
      }
    }
    :list => {
      var text = "indexes"
      for name in library.list(catalog) { text.add(" {name}") }
      Console.print(text)
    }
  }
}

fn print_plan(plan: Plan) {
  for removal in plan.removals {
    suffix = if removal.enforced_by is some(name) { " unique={name}" } else { "" }
    Console.print("remove {removal.name} path={removal.served_by}{suffix}")
  }

  Console.print("kept {plan.kept} removed {plan.removals.size}")
}

fn print_unsafe(name: Str, reason: Str) { Console.print("unsafe {name} {reason}") }

fn answer_text(answer: Answer) -> Text {
  match answer {
    :yes => "yes"
    :no(test) => "no:{test.name}"
  }
}
