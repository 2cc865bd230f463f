test "numbers are listed once each in the order that they came, until they're cleared" {
  var counts = Counts(5)
  for (number, amount) in [(3, 2), (0, 1), (3, 4)] { counts.add(number, amount) }
  expect counts.numbers == [3, 0] and counts.count_of(3) == 6 and counts.count_of(1) == 0

  counts.clear()
  counts.add(0, 7)
  expect counts.numbers == [0] and counts.count_of(0) == 7 and counts.count_of(3) == 0
}

test "only the listed numbers are added to, whether they're more or fewer than the amounts" {
  var counts = Counts(9), amounts = Map<Size, Int>()
  for number in [0, 1, 8] { counts.add(number, 1) }
  for number in 1..each(3, 7) { amounts[number] = 10 }
  counts.add_to_listed(amounts)
  expect counts.numbers == [0, 1, 8] and [0, 1, 2, 8].map(n => counts.count_of(n)) == [1, 11, 0, 1]
}
