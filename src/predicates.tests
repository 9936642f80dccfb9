import ./samples { booleans, numbers, texts }

fn all_of(tests: [Test]) -> Predicate {
  Predicate(tests.map(test => Condition { column: "n", test }))
}

fn n_is(operator: Operator, bound: Int) -> Predicate { all_of([:compare(operator, bound)]) }

test "there is no integer between 5 and 6" {
  expect implies(n_is(:above, 5), n_is(:at_least, 6))
  expect implies(n_is(:at_least, 6), n_is(:above, 5))
  expect not implies(n_is(:at_least, 5), n_is(:above, 5))
  expect implies(all_of([:compare(:above, 4), :compare(:below, 6)]), n_is(:equal, 5))
  expect all_of([:compare(:above, 5), :compare(:below, 6)]).is_contradiction
}

test "a comparison never holds for null" {
  compared = n_is(each(Operator.all), 0)
  expect implies(compared, all_of([:is_not_null]))
  expect not implies(all_of([:is_not_null]), compared)
  expect not implies(all_of([:is_null]), compared)
  expect all_of([:is_null, compared.conditions[0].test]).is_contradiction
}

test "everything implies the empty predicate, and a contradiction implies everything" {
  never_holds = all_of([:is_null, :is_not_null])
  on_m = Predicate([Condition { column: "m", test: :is_null }])
  expect implies(on_m, Predicate()) and not implies(Predicate(), on_m)
  expect implies(never_holds, on_m) and not implies(on_m, never_holds)
  expect not implies(on_m, all_of([:is_null]))
}

test "a row's integers go on past the ends of an Int" {
  expect not n_is(:above, Int.max_value()).is_contradiction
  expect not n_is(:below, Int.min_value()).is_contradiction
  expect not implies(all_of([:is_not_null]), n_is(:at_most, Int.max_value()))
  expect not implies(n_is(:at_most, Int.min_value()), n_is(:equal, Int.min_value()))
}

fn are_equivalent(a: [Test], b: [Test]) -> Bool {
  implies(all_of(a), all_of(b)) and implies(all_of(b), all_of(a))
}

fn is_narrower(a: [Test], b: [Test]) -> Bool {
  implies(all_of(a), all_of(b)) and not implies(all_of(b), all_of(a))
}

test "there are only two booleans" {
  expect are_equivalent([:none_of(booleans([true]))], [:one_of(booleans([false]))])
  expect all_of([:none_of(booleans([true, false]))]).is_contradiction
  expect is_narrower([:one_of(booleans([true, false]))], [:is_not_null])
}

test "a bound moves past the integers that are excluded, whichever is written first" {
  holes = Test.none_of(numbers([1, 0, -1]))
  expect are_equivalent([holes, :compare(:at_least, 0)], [:compare(:above, 1)])
  expect are_equivalent([:compare(:at_most, 0), holes], [:compare(:below, -1)])
  expect all_of([:compare(:above, -2), holes, :compare(:below, 2)]).is_contradiction
  expect is_narrower([:compare(:at_least, -2), holes], [:compare(:at_least, -2)])
  expect is_narrower([:compare(:above, 1)], [holes])
}

test "a range is within a list that has each of its integers" {
  odd: List<Test> = [:compare(:at_least, 1), :compare(:at_most, 3), :none_of(numbers([2]))]
  expect are_equivalent(odd, [:one_of(numbers([3, 1, 3]))])
  expect is_narrower(odd, [:one_of(numbers([1, 2, 3]))])
  expect is_narrower([:one_of(numbers([1, 3]))], odd[..each(1, 2)])
}

test "lists may hold the ends of an Int, and a row's integers still go on" {
  (least, most) = (Int.min_value(), Int.max_value())
  ends = numbers([least, most])
  expect are_equivalent([:compare(:at_least, most), :none_of(ends)], [:compare(:above, most)])
  expect are_equivalent([:compare(:at_most, least), :none_of(ends)], [:compare(:below, least)])
  expect is_narrower([:compare(:equal, each(least, most))], [:one_of(ends)])
  expect is_narrower([:one_of(ends)], [:compare(:at_least, least), :compare(:at_most, most)])
  expect not implies(n_is(:at_least, most), all_of([:one_of(ends)]))
}

test "texts are compared byte for byte, and never run out" {
  expect is_narrower([:one_of(texts(["A", "a ", "", "á"]))], [:none_of(texts(["a"]))])
  expect is_narrower([:none_of(texts(["a", ""]))], [:none_of(texts(["a"]))])
  expect are_equivalent(
    [:none_of(texts(["a"])), :none_of(texts(["b"]))],
    [:none_of(texts(["b", "a"]))],
  )
  expect are_equivalent(
    [:one_of(texts(["a", "b"])), :none_of(texts(["b"]))],
    [:one_of(texts(["a"]))],
  )
}

test "a comparison only holds for its own kind" {
  kinds = [numbers([1]), booleans([true]), texts(["1"])]
  at = each(0..3)
  excluded = Test.none_of(kinds[at])
  values = kinds[(at + each(1, 2)) % 3]
  other = each(Test.one_of(values), Test.none_of(values), Test.is_null)
  expect all_of([excluded, other]).is_contradiction
  expect not implies(all_of([other]), all_of([excluded]))
  expect is_narrower([excluded], [:is_not_null])
}
