import ./notation { airline_of }
import ./samples { keen }

test "each goal measures its own part of a day" {
  // The flight from Aldermouth loses on paper, and feeds the one to Brinsea.
  crowd = keen(20, :aldermouth, :brinsea) + keen(9, :halfway, :brinsea)
  flown = day.fly(airline_of(["ALD 09:00, HAL 11:00", "BRI 09:00, HAL 11:00"]), crowd)
  expect Goal.all.map(goal => "{goal.name} {goal.progress(flown)}").join(", ")
    == "meeting 1, network 2, feeder 1, busy_hub 20, every_city 3, great_hub 20, everywhere 2"
}

test "two planes only meet if people change between them in both directions" {
  airline = airline_of(["ALD 09:00, HAL 11:00", "BRI 09:00, HAL 11:00", "COR 09:00, HAL 11:00"])
  outward = keen(1, :aldermouth, :brinsea)
  expect not Goal.meeting.is_met(day.fly(airline, outward + keen(1, :aldermouth, :corvane)))
  expect Goal.meeting.is_met(day.fly(airline, outward + keen(1, :brinsea, :aldermouth)))
}

test "planes meet in one direction if either change is to another plane, and not if neither is" {
  // Ada goes out to Brinsea by herself, and hands over to Bea at the last change of the way back.
  airline = airline_of([
    "KES 06:00, ALD 08:00, HAL 10:00, BRI 12:00, HAL 14:00, ALD 20:00",
    "ALD 16:00, KES 18:00",
  ])

  (there, back) = (keen(1, :kestrelle, :brinsea), keen(1, :brinsea, :kestrelle))
  expect day.fly(airline, there + back).travelers() == 2
  expect [there, back].map(crowd => Goal.meeting.progress(day.fly(airline, crowd))) == [0, 1]
  expect not Goal.meeting.is_met(day.fly(airline, there + back))
}

test "a flight that feeds less than it loses isn't a feeder" {
  // Each flight costs $1,750, which takes twelve fares of $153.
  airline = airline_of(["ALD 09:00, HAL 11:00", "BRI 09:00, HAL 11:00"])
  expect not Goal.feeder.is_met(day.fly(airline, keen(11, :aldermouth, :brinsea)))
  expect Goal.feeder.is_met(day.fly(airline, keen(12, :aldermouth, :brinsea)))
}

test "a flight whose travelers only take seats that others would have bought isn't a feeder" {
  airline = airline_of(["ALD 09:00, HAL 11:00", "BRI 09:00, HAL 11:00"])
  crowd = keen(12, :aldermouth, :brinsea) + keen(36, :halfway, :brinsea)
  expect not Goal.feeder.is_met(day.fly(airline, crowd))
}
