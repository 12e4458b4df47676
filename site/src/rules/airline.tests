import ./notation { airline_of, days_of, wave, waves_of }
import ./samples { first_forecast, one_wave }

fn saved_pair() -> Text {
  json.encode(airline_of(["HAL 07:00, ALD 09:00", "HAL 07:40, BRI 10:00"]))
}

test "a saved airline whose two planes are both Ada isn't read" {
  expect json.try_decode<Airline>(saved_pair()) is not none
  expect json.try_decode<Airline>(saved_pair().replace(`"bea"`, `"ada"`)) is none
}

test "a saved fleet may have gaps in its names, but has them in order" {
  expect json.try_decode<Airline>(saved_pair().replace(`"bea"`, `"hope"`)) is not none
  expect json.try_decode<Airline>(saved_pair().replace(`"ada"`, `"hope"`)) is none
}

test "waves are kept in order, and at least 30 minutes apart" {
  expect waves_of(airline_of([], waves: ["11:00", "23:00", "06:00", "11:30", "10:30"]))
    == "06:00, 10:30, 11:00, 11:30, 23:00"
  expect one_wave().with_wave(wave(each("10:35", "11:00", "11:25"))) is none
}

test "removing a wave leaves its flights loose, where they are" {
  loose = one_wave().without_wave(wave("11:00"))
  expect loose.waves.is_empty()
  expect days_of(loose)
    == ["HAL 07:00, ALD 09:20, HAL 11:00, ALD 12:40", "HAL 07:40, BRI 09:20, HAL 11:00, BRI 12:40"]
  expect [one_wave(), loose].map(plan => first_forecast(plan).profit()) == [882, 882]
}

test "a wave stays when its last flight goes" {
  expect waves_of(one_wave().without_plane(:ada).without_plane(:bea)) == "11:00"
}

test "a saved airline is read with its waves, unless a flight is off its wave's time" {
  plan =
    airline_of(["HAL 07:00, ALD 09:20 [11:00], HAL 11:00 [11:00], ALD 15:00"], waves: ["11:00"])
  saved = json.encode(plan)
  expect json.try_decode<Airline>(saved) == plan
  (before, after) = each(
    (`"aldermouth","leaves":560`, `"aldermouth","leaves":555`),
    (`"halfway","leaves":660`, `"halfway","leaves":665`),
    (`"leaves":420`, `"leaves":420,"wave":660`),
    (`"pipit"`, `"curlew"`),
  )

  expect json.try_decode<Airline>(saved.replace(before, after)) is none
}

test "a saved airline isn't read if a wave is missing, too near another, or not a wave's time" {
  saved = json.encode(one_wave())
  expect json.try_decode<Airline>(saved.replace("[660]", "[360,660,690,1380]")) is not none
  waves = each("[]", "[665]", "[660,685]", "[690,660]", "[355,660]", "[660,1385]", "[660,701]")
  expect json.try_decode<Airline>(saved.replace("[660]", waves)) is none
}

test "a saved flight that isn't to or from Halfway can't be in a wave" {
  saved = json.encode(airline_of(["ALD 11:00, ESK 15:00"], waves: ["11:00"]))
  expect json.try_decode<Airline>(saved) is not none
  expect json.try_decode<Airline>(saved.replace(`"leaves":660`, `"leaves":660,"wave":660`)) is none
}
