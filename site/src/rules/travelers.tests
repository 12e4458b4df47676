test "a seed always gives the same crowd, and another seed a different one" {
  first = crowd(1, Outlook {})
  expect crowd(1, Outlook {}) == first
  expect crowd(2, Outlook {}) != first
}

test "nobody travels to where they already are" {
  expect crowd(1, Outlook { festival: :brinsea }).all(person => person.from != person.to)
}

test "two cities of a million send about forty people each way" {
  going = crowd(1, Outlook {}).count(it => it.from == :aldermouth and it.to == :brinsea)
  expect 34 <= going <= 46
}

test "demand grows with the season, and doubles for a festival at either end" {
  expect demand(:aldermouth, :brinsea, Outlook { percent: 150 }) == 60.0
  expect demand(:aldermouth, :brinsea, Outlook { festival: :brinsea }) == 80.0
  expect demand(:aldermouth, :brinsea, Outlook { festival: :aldermouth }) == 80.0
  expect demand(:aldermouth, :brinsea, Outlook { festival: :corvane }) == 40.0
}
