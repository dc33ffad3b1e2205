import ./fixtures { mistake_in }

const header = "name,limit_ug_m3,latitude,longitude,end_latitude,end_longitude\n"

test "a home is one point, and a road is many" {
  places = read(header + "\"Smith, J.\",35,39.1,-96.6,,\nK-177,300,39.1,-96.6,39.11,-96.6")
  position = Position { latitude: 39.1, longitude: -96.6 }
  expect places[0] == Place { name: "Smith, J.", limit: 35, position }
  expect places.map(place => place.points(_ => 100.0).size) == [1, 13]
}

test "a mistake is reported with its line" {
  expect mistake_in(header + "K-177,300,39.1,-96.6,{each("39.2,", ",-96.6")}", read)
    == "a road needs both end_latitude and end_longitude, on line 2"
  expect mistake_in(header + "Swapped,35,-96.6,39.1,,", read)
    == "latitude: must be from -90 to 90, on line 2"
  expect mistake_in(header + "Home,0,39.1,-96.6,,", read)
    == "limit_ug_m3: must be from 1 to 1000000, on line 2"
}

test "a misspelled heading doesn't turn a road into a point" {
  text = "name,limit_ug_m3,latitude,longitude,end_lat,end_lon\nK-177,300,39.1,-96.6,39.11,-96.6"
  expect mistake_in(text, read).starts_with("end_latitude: there's no column with this name")
  expect mistake_in(text, read).ends_with(", on line 1")
}
