// When a partial index has all of another's rows (R1 and R2).

import server/scenarios
import ../main { expect_session }

test "a wider predicate serves narrower ones" with scenarios {
  expect_session("""
    index p t x where n > 5         => ok
    index q t x where n >= 6        => ok
    index r t x where n is not null => ok
    index s t x where n is null     => ok
    covers q p                      => path=yes unique=none
    covers p r                      => path=no:predicate unique=none
    plan                            => remove p path=r
                                    => remove q path=r
                                    => kept 2 removed 2
    """)
}

test "a full unique index replaces a partial one" with scenarios {
  expect_session("""
    index live users email unique where deleted is null => ok
    index full users email unique                       => ok
    covers live full                                    => path=no:predicate unique=no:predicate
    plan                                                => remove live path=full unique=full
                                                        => kept 1 removed 1
    """)
}

test "ranges, exclusions and lists of integers are compared exactly" with scenarios {
  expect_session("""
    index a t x where n in (3, 1, 01)                    => ok
    index b t x where n >= 1 and n <= 3 and n <> 2       => ok
    index c t y where n > 0                              => ok
    index d t y where n not in (0, -1) and n >= -1       => ok
    index e t z where n >= 1 and n <= 999999999999999999 => ok
    index f t z where n in (1, 2, 999999999999999999)    => ok
    covers a b                                           => path=yes unique=none
    covers b a                                           => path=yes unique=none
    covers c d                                           => path=yes unique=none
    covers d c                                           => path=yes unique=none
    covers f e                                           => path=no:predicate unique=none
    plan                                                 => remove b path=a
                                                         => remove d path=c
                                                         => remove f path=e
                                                         => kept 3 removed 3
    """)
}

test "lists and exclusions of texts" with scenarios {
  expect_session("""
    index open orders cust where status = 'open'               => ok
    index live orders cust where status in ('open', 'on hold') => ok
    index todo orders cust where status not in ('done','void') => ok
    index sold orders cust where status <> 'void'              => ok
    index void orders cust where status = 'void'               => ok
    index blank orders cust where status is null               => ok
    covers live open                                           => path=yes unique=none
    covers open live                                           => path=no:predicate unique=none
    covers live todo                                           => path=no:predicate unique=none
    covers sold todo                                           => path=yes unique=none
    covers todo sold                                           => path=no:predicate unique=none
    covers sold blank                                          => path=no:predicate unique=none
    plan                                                       => remove open path=sold
                                                               => remove live path=sold
                                                               => remove todo path=sold
                                                               => kept 3 removed 3
    """)
}

test "one column may be compared with different kinds" with scenarios {
  expect_session("""
    index a t x unique where v = false   => ok
    index b t x unique where v <> true   => ok
    index c t x where v in (true, false) => ok
    index d t x where v is not null      => ok
    index e t x where v <> 1             => ok
    index f t x where v = '2'            => ok
    covers a b                           => path=yes unique=yes
    covers c d                           => path=no:predicate unique=none
    covers d c                           => path=yes unique=none
    covers e f                           => path=no:predicate unique=none
    covers e c                           => path=no:predicate unique=none
    plan                                 => remove b path=a unique=a
                                         => remove c path=d
                                         => remove e path=d
                                         => remove f path=d
                                         => kept 2 removed 4
    """)
}

test "two spellings of a date are different texts" with scenarios {
  expect_session("""
    index a t x where d = '2027-01-06'                  => ok
    index b t x where d = '2027-1-6'                    => ok
    index c t x where d in ('2027-01-07', '2027-01-06') => ok
    covers a b                                          => path=no:predicate unique=none
    plan                                                => remove a path=c
                                                        => kept 2 removed 1
    """)
}
