// The two examples in README.md.

import server/scenarios
import ../catalog { Catalog, add, drop, list, plan }
import ../indexes { Index, Key }
import ../main { expect_session }

test "a plan, a drop and a merge on a table of orders" with scenarios {
  expect_session("""
    index orders.pk orders id unique pinned => ok
    index orders.by_id orders id:desc unique => ok
    index orders.by_customer orders customer => ok
    index orders.history orders customer,placed:desc include total => ok
    index orders.open orders customer include due where status in ('open', 'on hold') => ok
    plan                                    => remove orders.by_id path=orders.pk unique=orders.pk
                                            => remove orders.by_customer path=orders.history
                                            => kept 3 removed 2
    drop orders.by_id orders.by_customer    => dropped 2
    merge orders.history orders.open        => merged 1
    list                                    => indexes orders.pk orders.history
    """)
}

test "an index on (x) is redundant beside one on (x, y)" {
  (x, y) = (Key { column: "x" }, Key { column: "y" })
  (one, _) = add(Catalog(), Index { name: "narrow", table: "t", keys: [x] })
  (two, problem) = add(one, Index { name: "wide", table: "t", keys: [x, y] })
  expect problem is none

  (tidy, outcome) = drop(two, plan(two).names())
  expect outcome == :dropped(1) and list(tidy) == ["wide"]
}
