import ../rules/notation { airline_of }
import ../rules/samples { first_forecast }

test "flights that land together from one city have one sum, and the others their own" {
  flown = first_forecast(airline_of([
    "HAL 07:00, ALD 09:00",
    "HAL 07:00, ALD 17:00",
    "HAL 07:00, BRI 09:00",
  ]))
  taken = flown.takings
  expect landings(flown).map(it => it.1)
    == [taken[0] + taken[2], taken[1], taken[3], taken[4], taken[5]]
}
