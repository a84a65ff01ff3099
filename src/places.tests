expect "{Place.named("Main", "North", "2", "201")}"
  == "campus Main, building North, floor 2, room 201"

expect "{Place.named("", "Depot", "", "5")}" == "building Depot, room 5"

test "a place contains itself and what's inside it" {
  north = Place.named("Main", "North")
  expect north.contains(north) and north.contains(Place.named("Main", "North", "2"))
  expect not north.contains(Place.named("Main"))
  expect not north.contains(Place.named("Main", "Northeast"))
  expect not north.contains(Place.named("Harbor", "North"))
}

test "a campus and a building that have the same name are different places" {
  expect not Place.named("Depot").contains(Place.named("", "Depot"))
}

test "two floors are enclosed by their building, even if their rooms have the same name" {
  rooms = [Place.named("Main", "North", "1", "Lab"), Place.named("Main", "North", "2", "Lab")]
  expect enclosing(rooms) == Place.named("Main", "North")
}

test "nothing encloses two buildings that are on no campus" {
  expect enclosing([Place.named("", "Depot"), Place.named("", "Shop")]).is_anywhere()
}
