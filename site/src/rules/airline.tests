import ./samples { airline_of }

fn saved_pair() -> Text {
  json.encode(airline_of(["HAL 07:00, ALD 09:00", "HAL 07:40, BRI 10:00"]))
}

test "a saved airline whose two planes are both Ada isn't read" {
  expect json.try_decode<Airline>(saved_pair()) is not none
  expect json.try_decode<Airline>(saved_pair().replace(`"bea"`, `"ada"`)) is none
}

test "a saved fleet may have gaps in its names, but has them in order" {
  expect json.try_decode<Airline>(saved_pair().replace(`"bea"`, `"hope"`)) is not none
  expect json.try_decode<Airline>(saved_pair().replace(`"ada"`, `"hope"`)) is none
}
