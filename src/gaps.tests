pub fn in_march(day: Int, dish_id: Str, diners: List<Text>) -> Dinner {
  Dinner { date: time.Date.of(2027, 3, day) else never, dish_id, diners }
}

test "each diner's gap is from their own last serving of that dish" {
  repeat = in_march(20, "soup", ["ola", "liv", "per"])
  log = [
    in_march(18, "soup", ["liv"]),
    in_march(1, "soup", ["ola", "liv"]),
    in_march(25, "soup", ["ola", "liv", "per"]),
    in_march(19, "tacos", ["ola", "liv", "per"]),
    copy repeat,
    in_march(5, "soup", ["ola"]),
  ]
  expect gap_before(log, "ola", repeat) == 15
  expect gap_before(log, "liv", repeat) == 2
  expect gap_before(log, "per", repeat) is none
}

expect gap_before([], "ola", in_march(1, "soup", ["ola"])) is none
