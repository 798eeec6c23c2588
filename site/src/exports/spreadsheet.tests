import ../notation/samples { early_late_trio, rolling_resort, rota_of }

test "there's a row for each person and day" {
  text = spreadsheet_of(rota_of(rolling_resort(["5 Jan: Beat works night"])))
  rows = text.replace("\"", "").lines()
  expect rows.size == 1 + 7 * 3
  expect rows[5] == "2027-01-05;Beat;Valley;night;18:00;00:30;spare;"
  expect rows[8] == "2027-01-06;Beat;Valley;early;07:00;13:00;Gondola;390"
  expect rows[9] == "2027-01-06;Jürg;Valley;off;;;;"
}

test "someone who is still on yesterday's shift is given no lift, and their overlap" {
  lines = ["shift watch: 22:00-08:00", "5 Jan: Beat works watch"]
  rows = spreadsheet_of(rota_of(rolling_resort(lines))).replace("\"", "").lines()
  expect rows[8] == "2027-01-06;Beat;Valley;early;07:00;13:00;not counted;-60"
}

test "a double has a row for each shift, with its own lift, and the rest on the first" {
  lines = ["8 Jan: Gondola needs 1 night", "8 Jan: Beat also works night on Gondola"]
  rows = spreadsheet_of(rota_of(early_late_trio(lines))).replace("\"", "").lines()
  expect rows.filter(row => row.starts_with("2027-01-08;Beat")) == [
    "2027-01-08;Beat;Second;late;12:00;18:00;Chair;1080",
    "2027-01-08;Beat;Second;night;18:00;22:00;Gondola;",
  ]
}
