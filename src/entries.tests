import ./samples { office, place, remote }

expect resolve([]) == :unlisted

test "entries that agree give the narrowest range's place" {
  covering = [
    office("10.0.0.0/8", "Main"),
    office("10.1.2.0/24", "Main/North/2"),
    office("10.1.0.0/16", "Main/North"),
  ]

  expect resolve(covering) == :located(place("Main/North/2"))
}

test "an entry doesn't conflict with a copy of itself" {
  entry = office("10.1.0.0/16", "Main/North")
  expect resolve([entry, entry]) == :located(place("Main/North"))
}

test "a range that two buildings claim resolves to their campus" {
  covering = [
    office("10.1.0.0/16", "Main/North"),
    office(each("10.1.0.0/16", "10.1.2.0/24"), "Main/South/1"),
  ]

  expect resolve(covering) == :disputed(place("Main"))
}

test "a range that two campuses claim has no location" {
  answer = resolve([office("10.1.0.0/16", "Main/North"), office("10.1.0.0/16", "Harbor/North")])
  expect answer == :disputed(place("")) and "{answer}" == "no location (conflict)"
}

test "a wider entry that agrees with both sides doesn't make a conflict vaguer" {
  covering = [
    office("10.0.0.0/8", "Main"),
    office("10.1.2.0/24", "Main/North/2/201"),
    office("10.1.2.0/24", "Main/North/2/202"),
  ]

  expect resolve(covering) == :disputed(place("Main/North/2"))
}

test "a narrower range with a vaguer place is a conflict" {
  covering = [
    office("10.1.0.0/16", "Main/North/2"),
    office(each("10.1.0.0/16", "10.1.2.0/24"), "Main/North"),
  ]

  expect resolve(covering) == :disputed(place("Main/North"))
}

test "a remote entry wins, however wide it is and whatever place it names" {
  vpn = remote(each("10.0.0.0/8", "10.1.2.0/24", "10.1.2.3"), each("", "Main/North/2/201"))
  expect resolve([office("10.1.2.0/24", "Main/North/2/201"), vpn]) == :remote
}
