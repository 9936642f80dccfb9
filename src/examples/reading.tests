// How a line is read, and which error a bad one gets.

import server/scenarios
import ../main { expect_session }

test "names that differ only in case are different" with scenarios {
  expect_session("""
    index a t x where n = 1                         => ok
    index A T x where n = 1                         => ok
    index b t X where n = 1                         => ok
    index c t x where N = 1                         => ok
    index d t x,X where n is null and N is not null => ok
    covers a A                                      => path=no:table unique=none
    plan                                            => kept 5 removed 0
    """)
}

test "numbers that differ only in their first or last of 18 digits are different" with scenarios {
  other = each("999999999999999998", "899999999999999999", "-999999999999999999")
  expect_session("""
    index a t x where n = 999999999999999999 => ok
    index b t x where n = {other}            => ok
    plan                                     => kept 2 removed 0
    """)
}

test "a text may hold blanks, quotes and keywords" with scenarios {
  expect_session("""
    index a t x where s in ( 'it''s, (a) and #b' ,\t'','é', 'a b' ) and n = 1 => ok
    index b t x where n = 1 and s = 'it''s, (a) and #b' => ok
    index c t x where s in ('é','') and n = 1           => ok
    index d t x where s = 'a  b' and n = 1              => ok
    index e t x where s = 'A b' and n = 1               => ok
    index include u include include unique where not not in (1) and in in (true) => ok
    covers include include                              => path=yes unique=none
    plan                                                => remove b path=a
                                                        => remove c path=a
                                                        => kept 4 removed 2
    """)
}

test "failures change nothing" with scenarios {
  expect_session("""
    index a t                         => error missing
    index a t x,x                     => error malformed
    index a t x where n > 5 and n < 6 => error contradiction
    index a t x                       => ok
    index a u y                       => error duplicate
    drop a zz                         => error unknown
    list                              => indexes a
    """)
}

test "numbers and word counts are checked" with scenarios {
  expect_session("""
    index a t x where n = 1234567890123456789  => error limit
    index a t x where n =                      => error missing
    index a t x where n = 1.5                  => error malformed
    index a t x where n >= -999999999999999999 => ok
    check                                      => error missing
    plan now                                   => error malformed
    list                                       => indexes a
    """)
}

test "check takes one name or more" with scenarios {
  expect_session("""
    index a t x => ok
    index b t x => ok
    check b     => safe
    check b a   => unsafe a path
    check       => error missing
    check c 1   => error malformed
    check c     => error unknown
    """)
}

test "merge takes exactly two different names" with scenarios {
  long = "n".repeat(129)
  expect_session("""
    index a t x           => ok
    index b t x include y => ok
    merge                 => error missing
    merge a               => error missing
    merge a b c           => error malformed
    merge a 9b            => error malformed
    merge a a             => error malformed
    merge zz zz           => error malformed
    merge zz {long}       => error limit
    merge a zz            => error unknown
    merge zz b            => error unknown
    list                  => indexes a b
    """)
}

test "faults in included columns, texts and lists" with scenarios {
  expect_session("""
    index a t x include                                   => error missing
    index a t x where s not                               => error missing
    index a t x where s in                                => error missing
    index a t x include y,x                               => error malformed
    index a t x include y,y where                         => error malformed
    index a t x include y:asc                             => error malformed
    index a t x unique include y                          => error malformed
    index a t x where s = 'open                           => error malformed
    index a t x where s = open                            => error malformed
    index a t x where s = 'a\tb'                          => error malformed
    index a t x where s = 'a'and n = 1                    => error malformed
    index a t x where s < 'a'                             => error malformed
    index a t x where s in ()                             => error malformed
    index a t x where s in (1,)                           => error malformed
    index a t x where s in (1, 2                          => error malformed
    index a t x where s in (1, '2')                       => error malformed
    index a t x where v not in (true, false)              => error contradiction
    index a t x where n = 1 and n <> 'a'                  => error contradiction
    index a t x where n > 0 and n < 3 and n not in (2, 1) => error contradiction
    list                                                  => indexes
    """)
}

test "limits on included columns, texts and lists" with scenarios {
  columns = List.filled_by(64, i => "c{i}").join(",")
  numbers = List.filled_by(32, i => "{i}").join(",")
  letters = "a".repeat(127)
  expect_session("""
    index a t x include {columns}                      => ok
    index b t x include {columns},c64                  => error limit
    index c t x where n in ({numbers})                 => ok
    index d t x where n in ({numbers},0)               => error limit
    index e t x where s = '{letters}'''                => ok
    index f t x where s = '{letters}é'                 => error limit
    index a t x where n in (1234567890123456789)       => error limit
    index g t x where n in (1234567890123456789, true) => error malformed
    list                                               => indexes a c e
    """)
}

test "limits on keys and conditions, and which error comes first" with scenarios {
  keys = List.filled_by(32, i => "c{i}").join(",")
  conditions = List.filled_by(32, i => "c{i} = 1").join(" and ")
  expect_session("""
    index a t {keys}                           => ok
    index b t {keys},c32                       => error limit
    index c t x where {conditions}             => ok
    index d t x where {conditions} and c32 = 1 => error limit
    index a t {keys},c32                       => error limit
    index e t {keys},c32 where                 => error missing
    index a t x where n = 1 and n = 2          => error duplicate
    list                                       => indexes a c
    """)
}
