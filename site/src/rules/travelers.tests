test "a seed always gives the same crowd, and another seed a different one" {
  expect crowd(1, none) == crowd(1, none)
  expect crowd(1, none) != crowd(2, none)
}

test "nobody travels to where they already are" {
  expect crowd(1, :halfway).all(person => person.from != person.to)
}

test "two cities of a million send about a hundred people each way, or twice that to a festival" {
  going = crowd(1, none).count(it => it.from == :aldermouth and it.to == :brinsea)
  expect 85 <= going <= 115
  expect demand(:aldermouth, :brinsea, :brinsea) == 200.0
  expect demand(:aldermouth, :brinsea, :corvane) == 100.0
}
