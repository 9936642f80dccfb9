// When one index serves or enforces another, by its table and its columns (R3 and R4).

import server/scenarios
import ../main { expect_session }

test "a prefix is served by a longer index on its own table" with scenarios {
  expect_session("""
    index a t x   => ok
    index b t x,y => ok
    index c t y   => ok
    index d u x   => ok
    covers b d    => path=no:table unique=none
    covers b c    => path=no:columns unique=none
    plan          => remove a path=b
                  => kept 3 removed 1
    """)
}

test "directions must be all the same or all opposite" with scenarios {
  expect_session("""
    index a t x,y:desc     => ok
    index b t x:desc,y:asc => ok
    index c t x,y          => ok
    covers a b             => path=yes unique=none
    covers a c             => path=no:direction unique=none
    plan                   => remove b path=a
                           => kept 2 removed 1
    """)
}

test "covers names the first test that fails" with scenarios {
  expect_session("""
    index a t x,y:desc        => ok
    index b t x:desc,y unique => ok
    index c t x,y             => ok
    covers a b                => path=yes unique=no:plain
    covers a c                => path=no:direction unique=none
    covers b b                => path=yes unique=yes
    list                      => indexes a b c
    """)
}

test "a covering index is only served by one that holds its columns" with scenarios {
  expect_session("""
    index a t x include z,y      => ok
    index b t x,y                => ok
    index c t x,y include z      => ok
    index d t x,y:desc include w => ok
    index e t x where n = 1      => ok
    covers b a                   => path=no:include unique=none
    covers c a                   => path=yes unique=none
    covers a b                   => path=no:columns unique=none
    covers b d                   => path=no:direction unique=none
    covers e a                   => path=no:include unique=none
    drop c a                     => unsafe a path
    plan                         => remove a path=c
                                 => remove b path=c
                                 => remove e path=c
                                 => kept 2 removed 3
    drop a b e                   => dropped 3
    list                         => indexes c d
    """)
}

test "the path and the constraint go to different indexes" with scenarios {
  expect_session("""
    index u1 t a unique   => ok
    index u2 t a,b unique => ok
    index w t a,b,c       => ok
    covers w u2           => path=yes unique=no:plain
    covers u1 u2          => path=no:columns unique=yes
    plan                  => remove u2 path=w unique=u1
                          => kept 2 removed 1
    """)
}

test "included columns play no part in uniqueness" with scenarios {
  expect_session("""
    index u t a include b unique        => ok
    index v t a,b unique                => ok
    covers v u                          => path=yes unique=no:columns
    covers u v                          => path=no:columns unique=yes
    check u                             => unsafe u unique
    index w t a include c unique pinned => ok
    covers w u                          => path=no:include unique=yes
    plan                                => remove u path=v unique=w
                                        => kept 2 removed 1
    """)
}

test "an enforcer's keys may be in any order, but it has to be on the same table" with scenarios {
  expect_session("""
    index orders.idx orders x,y unique      => ok
    index users.idx users x,y unique        => ok
    index orders.rev orders y:desc,x unique => ok
    index orders.w orders x,y,z             => ok
    covers users.idx orders.idx             => path=no:table unique=no:table
    covers orders.rev orders.idx            => path=no:columns unique=yes
    plan                                    => remove orders.idx path=orders.w unique=orders.rev
                                            => kept 3 removed 1
    """)
}
