import ./samples { airline_of, keen }

test "each goal measures its own part of a day" {
  // The flight from Aldermouth loses on paper, and feeds the one to Brinsea.
  crowd = keen(20, :aldermouth, :brinsea) + keen(9, :halfway, :brinsea)
  flown = day.fly(airline_of(["ALD 09:00, HAL 11:00", "BRI 09:00, HAL 11:00"]), crowd)
  expect Goal.all.map(goal => "{goal.name} {goal.progress(flown)}").join(", ")
    == "meeting 1, network 2, feeder 1, busy_hub 20, every_city 3, great_hub 20, everywhere 2"
}
