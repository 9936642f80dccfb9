// Which sets of indexes can be removed together (R6 to R9).

import server/scenarios
import ../main { expect_session }

test "drop prints how many went, or why none can" with scenarios {
  expect_session("""
    index a t x => ok
    index b t x => ok
    drop a b    => unsafe a path
    drop a a    => dropped 1
    index a t y => ok
    list        => indexes b a
    """)
}

test "unique twins can't both be dropped" with scenarios {
  expect_session("""
    index a t x unique => ok
    index b t x unique => ok
    index c t x,y      => ok
    check a            => safe
    check a b          => unsafe a unique
    drop a b           => unsafe a unique
    list               => indexes a b c
    plan               => remove b path=a unique=a
                       => kept 2 removed 1
    drop b b           => dropped 1
    list               => indexes a c
    """)
}

test "a pinned index stays" with scenarios {
  expect_session("""
    index a t x        => ok
    index b t x,y      => ok
    index c t x,y,z    => ok
    index d t x pinned => ok
    plan               => remove a path=c
                       => remove b path=c
                       => kept 2 removed 2
    check d            => unsafe d pinned
    check c b          => unsafe b path
    """)
}

test "a name that's dropped and added again comes last in catalog order" with scenarios {
  expect_session("""
    index a t x => ok
    index b t x => ok
    plan        => remove b path=a
                => kept 1 removed 1
    drop a      => dropped 1
    index a t x => ok
    list        => indexes b a
    plan        => remove a path=b
                => kept 1 removed 1
    check a b   => unsafe b path
    """)
}
