// Merging one index into another (R10 and R11).

import server/scenarios
import ../main { expect_session }

test "a merged index holds the columns of both, and the second name is free" with scenarios {
  expect_session("""
    index a orders cust include total     => ok
    index b orders cust include due       => ok
    plan                                  => kept 2 removed 0
    merge a b                             => merged 1
    list                                  => indexes a
    index b orders cust include due,total => ok
    covers a b                            => path=yes unique=none
    covers b a                            => path=yes unique=none
    plan                                  => remove b path=a
                                          => kept 1 removed 1
    """)
}

test "a merge gains only the columns that aren't held yet" with scenarios {
  expect_session("""
    index a t x,y:desc include p     => ok
    index b t x:desc include y,p,q,r => ok
    index c t x                      => ok
    merge a b                        => merged 2
    merge a c                        => merged 0
    list                             => indexes a
    index d t x,y:desc include p,q,r => ok
    covers a d                       => path=yes unique=none
    covers d a                       => path=yes unique=none
    """)
}

test "a merged index keeps its place in catalog order" with scenarios {
  expect_session("""
    index b t x include q   => ok
    index a t x include p   => ok
    index z u x             => ok
    index c t x include p,q => ok
    plan                    => remove b path=c
                            => remove a path=c
                            => kept 2 removed 2
    merge a b               => merged 1
    list                    => indexes a z c
    plan                    => remove c path=a
                            => kept 2 removed 1
    """)
}

test "a merge keeps the first index's predicate and uniqueness" with scenarios {
  expect_session("""
    index a users email unique where s in ('new', 'live')              => ok
    index b users email include name where s = 'live'                  => ok
    merge a b                                                          => merged 1
    index c users email include name unique where s in ('live', 'new') => ok
    covers a c                                                         => path=yes unique=yes
    covers c a                                                         => path=yes unique=yes
    plan                                                               => remove c path=a unique=a
                                                                       => kept 1 removed 1
    """)
}

test "a merge names the first test that the two don't fit" with scenarios {
  expect_session("""
    index a t x,y include p where s = 'open' => ok
    index b u x include q                    => ok
    index c t y include q                    => ok
    index d t x,y:desc include q             => ok
    index e t x include q                    => ok
    merge a b                                => unsafe b table
    merge a c                                => unsafe c columns
    merge a d                                => unsafe d direction
    merge a e                                => unsafe e predicate
    merge e a                                => unsafe a columns
    list                                     => indexes a b c d e
    covers a e                               => path=no:include unique=none
    """)
}

test "a merge can reach the limit on included columns, but not pass it" with scenarios {
  columns = List.filled_by(63, i => "c{i}").join(",")
  expect_session("""
    index a t x include {columns}   => ok
    index b t x include c62,c63,c64 => ok
    index c t x include c62,c63     => ok
    index d t y include e,f         => ok
    merge a b                       => error limit
    covers a c                      => path=no:include unique=none
    merge a d                       => unsafe d columns
    merge a c                       => merged 1
    merge a b                       => error limit
    list                            => indexes a b d
    """)
}

test "merge keeps an index that's pinned, or whose constraint would be lost" with scenarios {
  expect_session("""
    index a t x,y                => ok
    index b t x include p pinned => ok
    index c t x include q unique => ok
    merge a b                    => unsafe b pinned
    merge a c                    => unsafe c unique
    covers a c                   => path=no:include unique=no:plain
    index d t x unique           => ok
    merge b c                    => merged 1
    list                         => indexes a b d
    """)
}

test "a unique index can be merged away once a third enforces it, which then has to stay"
    with scenarios {
  expect_session("""
    index a t x,y include p                         => ok
    index b t x include q unique                    => ok
    index c t x include r unique pinned where n > 0 => ok
    merge a b                                       => unsafe b unique
    merge a c                                       => unsafe c pinned
    covers a b                                      => path=no:include unique=no:plain
    index u t x unique                              => ok
    merge a b                                       => merged 1
    check u                                         => unsafe u unique
    list                                            => indexes a c u
    """)
}

test "a pinned index may be widened, and stays pinned" with scenarios {
  expect_session("""
    index pk users id unique pinned      => ok
    index b users id include name        => ok
    merge pk b                           => merged 1
    index c users id include name unique => ok
    drop pk                              => unsafe pk pinned
    plan                                 => remove c path=pk unique=pk
                                         => kept 1 removed 1
    """)
}

test "a merge tests the fit, then the limit, and then the pin" with scenarios {
  columns = List.filled_by(64, i => "c{i}").join(",")
  expect_session("""
    index a t x include {columns} => ok
    index b t x include q pinned  => ok
    index c t y include q pinned  => ok
    index d t x include c0 pinned => ok
    merge a b                     => error limit
    merge a c                     => unsafe c columns
    merge a d                     => unsafe d pinned
    list                          => indexes a b c d
    """)
}
