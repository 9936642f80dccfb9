fn all_of(tests: [Test]) -> Predicate {
  Predicate(tests.map(test => Condition { column: "n", test }))
}

fn n_is(operator: Operator, bound: Int) -> Predicate { all_of([:compare(operator, bound)]) }

test "there is no integer between 5 and 6" {
  expect implies(n_is(:above, 5), n_is(:at_least, 6))
  expect implies(n_is(:at_least, 6), n_is(:above, 5))
  expect not implies(n_is(:at_least, 5), n_is(:above, 5))
  expect implies(all_of([:compare(:above, 4), :compare(:below, 6)]), n_is(:equal, 5))
  expect all_of([:compare(:above, 5), :compare(:below, 6)]).is_contradiction
}

test "a comparison never holds for null" {
  compared = n_is(each(Operator.all), 0)
  expect implies(compared, all_of([:is_not_null]))
  expect not implies(all_of([:is_not_null]), compared)
  expect not implies(all_of([:is_null]), compared)
  expect all_of([:is_null, compared.conditions[0].test]).is_contradiction
}

test "everything implies the empty predicate, and a contradiction implies everything" {
  never_holds = all_of([:is_null, :is_not_null])
  on_m = Predicate([Condition { column: "m", test: :is_null }])
  expect implies(on_m, Predicate()) and not implies(Predicate(), on_m)
  expect implies(never_holds, on_m) and not implies(on_m, never_holds)
  expect not implies(on_m, all_of([:is_null]))
}

test "a row's integers go on past the ends of an Int" {
  expect not n_is(:above, Int.max_value()).is_contradiction
  expect not n_is(:below, Int.min_value()).is_contradiction
  expect not implies(all_of([:is_not_null]), n_is(:at_most, Int.max_value()))
  expect not implies(n_is(:at_most, Int.min_value()), n_is(:equal, Int.min_value()))
}
