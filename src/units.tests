import ./fixtures { mistake_in }

const header = "name,acres,fuel_tons_per_acre,percent_burned,smoke_grams_per_kg,"
  + "lit_after_minutes,burn_minutes,latitude,longitude,percent_lofted,plume_rise_feet\n"

// These tests give only the first seven cells of each row.
fn file_of(rows: [Str]) -> Text { header + rows.map(row => "{row},39.1,-96.6,0,0").join("\n") }

fn only_unit(row: Str) -> Unit { read(file_of([row]))[0] }

test "smoke is worked out from the fuel, and rounded up" {
  // 40 acres at 3 tons is 108,862.1688 kg, and 90% of that makes 10 g for each kg.
  expect only_unit("North, 40, 3, 90, 10, 0, 60").grams() == 979_760
  expect only_unit("Least,0.1,0.01,1,0.01,0,60").grams() == 1
  expect only_unit("Most,100000,100,100,100,0,1").grams() == 907_184_740_000
}

test "the first puffs take the grams that are left over" {
  expect only_unit("Strip,0.1,1,100,0.1,0,4").puff_grams() == [3, 3, 2, 2]
  expect only_unit("Least,0.1,0.01,1,0.01,0,3").puff_grams() == [1, 0, 0]
}

test "a mistake is reported with its line" {
  expect mistake_in(header, read) == "there are no rows"
  expect mistake_in("", read) == "there are no rows"
  expect mistake_in(file_of(["North,0,3,90,10,0,60"]), read)
    == "acres: must be from 0.1 to 100000, on line 2"
  expect mistake_in(file_of(["North,40,3,90,10,0,60", "South,40,,90,10,0,60"]), read)
    == "fuel_tons_per_acre: is empty, but must be a number with at most 2 decimal places, on line 3"
  expect mistake_in(file_of(["North,40,3,90,10,0,0"]), read)
    == "burn_minutes: must be from 1 to 1440, on line 2"
  expect mistake_in(file_of(["North,40"]), read)
    == "a row has a different number of cells than the header, on line 2"
  expect mistake_in("name\nNorth", read) == "latitude: there's no column with this name, on line 1"
}
