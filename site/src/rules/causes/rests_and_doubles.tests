import ../../notation/samples {
  early_late_resort, early_late_trio, listed, rolling_resort, two_earlies_resort,
}

test "a short rest is put down to the exceptions on either side of it" {
  expect listed(rolling_resort(["5 Jan: Beat works night"])) == ["6 Jan Beat 390 by 13"]
  lines = ["5 Jan: Beat works late", "4 Jan: Beat works night"]
  expect listed(rolling_resort(lines)) == ["5 Jan Beat 690 by 13 14"]
}

test "a line that cuts a rest short is blamed, even if it gives back the pattern's own shift" {
  nights = ["6 to 7 Jan: Anna works night", "7 Jan: Anna works early", "6 Jan: Curdin works early"]
  expect listed(two_earlies_resort(nights)) == ["7 Jan Anna 540 by 15 16"]
  tight = [
    "5 Jan: Zoe works late",
    "5 Jan: Zoe works early",
    "pattern tight: night, early, 5 off",
    "crew Juniors: tight",
    "  Zoe: all",
  ]
  expect listed(two_earlies_resort(tight)) == ["5 Jan Zoe 540 by 16 17"]
}

test "a short rest within the pattern is put down to the pattern" {
  strict = rolling_resort([]).replace("12h", "18h")
  expect listed(strict) == ["5 Jan Jürg 1065 by 6", "7 Jan Anna 1065 by 6", "9 Jan Beat 1065 by 6"]
}

test "a line that lengthens the pattern's short rest, but not enough, is blamed alone" {
  tight: List<Str> = [
    "pattern tight: night, early, 5 off",
    "crew Juniors: tight",
    "  Zoe: all",
    "shift mid: 08:00-14:00",
  ]
  expect listed(early_late_resort(tight)) == ["5 Jan Zoe 540 by 17"]
  expect listed(early_late_resort(tight + ["5 Jan: Zoe works mid"])) == ["5 Jan Zoe 600 by 21"]
}

test "a short rest is put down to the shifts at its ends, and not to the rest of a double" {
  doubles = [
    "8 Jan: Curdin works late",
    "8 Jan: Curdin also works night",
    "9 Jan: Curdin also works early",
    "9 Jan: Curdin also works noon",
    "shift noon: 13:00-15:00",
  ]
  expect listed(early_late_trio(doubles)) == ["9 Jan Curdin 540 by 17 18"]
  strict = ["rest: 18h01", "8 Jan: Beat also works lunch", "shift lunch: 13:00-14:00"]
  expect listed(early_late_trio(strict)).filter(it => it.starts_with("9 Jan Beat"))
    == ["9 Jan Beat 1080 by 8"]
}

test "a double that's too long and overlaps is one problem, beside the lowest line for each shift" {
  lines = [
    "10 Jan: Curdin works late",
    "10 Jan: Curdin also works night",
    "10 Jan: Curdin also works early",
    "10 Jan: Curdin also works late on Chair",
  ]
  expect listed(early_late_trio(lines))
    == ["10 Jan Curdin's double is too long at 15h and overlaps by 1h by 17 18 19"]
}

test "a double that runs into the next morning is blamed for the rest and the gap there too" {
  expect listed(early_late_trio(["shift snow: 22:00-08:00", "8 Jan: Anna also works snow"])) == [
    "8 Jan Anna's double is too long at 25h by 17",
    "9 Jan Gondola early -1 by 17",
    "9 Jan Anna -60 by 17",
  ]
}
