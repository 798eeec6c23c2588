import ../../notation/samples {
  early_late_resort, early_late_trio, listed, rolling_resort, rota_of, two_earlies_resort,
}

test "a gap is put down to the leave that opens it, and not to leave on a day off" {
  expect listed(rolling_resort(["4 Jan: Anna leave", "4 Jan: Beat leave"]))
    == ["4 Jan Gondola early -1 by 13"]
}

test "a gap that no exception opens is put down to the line that asks for people" {
  expect listed(rolling_resort(["4 Jan: Piz Chair needs 2 night"]))
    == ["4 Jan Piz Chair night -2 by 13"]
  expect listed(rolling_resort([]).replace("Chair: none", "Chair: late"))[0]
    == "4 Jan Piz Chair late -1 by 8"
}

test "leave that only deepens a gap shares it with the line that asks for people" {
  lines = ["4 Jan: Gondola needs 2 early", "4 Jan: Anna leave"]
  expect listed(rolling_resort(lines)) == ["4 Jan Gondola early -2 by 13 14"]
}

test "leave isn't blamed for a gap that would be there anyway" {
  lines = ["4 Jan: Piz Chair needs early", "4 Jan: Anna leave"]
  expect listed(rolling_resort(lines))
    == ["4 Jan Gondola early -1 by 14", "4 Jan Piz Chair early -1 by 13"]
}

test "leave is blamed for a lift that the person can't run, if they would have freed someone who can" {
  lines = ["4 Jan: Piz Chair needs early", "4 Jan: Beat works early", "4 Jan: Beat leave"]
  expect listed(rolling_resort(lines)) == ["4 Jan Piz Chair early -1 by 15"]
}

test "leave isn't blamed if the person couldn't have helped" {
  lines = ["crew Trainees: rolling", "  Zoë: none", "4 Jan: Zoë leave", "4 Jan: Anna leave"]
  expect listed(rolling_resort(lines)) == ["4 Jan Gondola early -1 by 16"]
}

test "a line that draws someone to one lift is blamed for the gap on another" {
  sent = ["4 Jan: Piz Chair needs early", "4 Jan: Anna works early on Piz Chair"]
  expect listed(rolling_resort(sent)) == ["4 Jan Gondola early -1 by 14"]
  drawn = [
    "4 Jan: Piz Chair needs early",
    "4 Jan: Beat works early",
    "4 Jan: Gondola needs 2 early",
  ]
  expect listed(rolling_resort(drawn)) == ["4 Jan Piz Chair early -1 by 15"]
}

test "leave is blamed even if undoing another line too would send someone to an earlier lift" {
  lines = [
    "5 Jan: Chair needs 2 early",
    "5 Jan: Anna works early on Chair",
    "5 Jan: Zoe leave",
    "crew Juniors: days",
    "  Zoe: Chair",
  ]
  without_beat = two_earlies_resort(lines).replace("Beat: all", "Beat: none")
  expect listed(without_beat) == ["5 Jan Gondola early -1 by 16", "5 Jan Chair early -1 by 17"]
}

test "lines that only cause a gap together are all blamed" {
  raised = ["5 Jan: Gondola needs 2 early", "5 Jan: Beat leave"]
  expect listed(two_earlies_resort(raised))
    == ["5 Jan Gondola early -1 by 16", "5 Jan Chair early -1 by 15 16"]

  // Beat would go to the Gondola unless Anna came back too, though she can't run the Chair.
  both_away = two_earlies_resort(["5 Jan: Anna leave", "5 Jan: Beat leave"])
    .replace("Anna: all", "Anna: Gondola")
  expect listed(both_away) == ["5 Jan Gondola early -1 by 15 16", "5 Jan Chair early -1 by 15 16"]
}

test "if any two of three lines would have to go, all three are blamed" {
  juniors = two_earlies_resort([
    "5 Jan: Uma leave", "5 Jan: Vera leave", "5 Jan: Zoe leave", "crew Juniors: days",
    "  Uma: Gondola", "  Vera: Gondola", "  Zoe: Gondola",
  ]).replace("Gondola: 1 early", "Gondola: 3 early")
  expect listed(juniors)
    == ["5 Jan Gondola early -1 by 15 16 17", "5 Jan Chair early -1 by 15 16 17"]
  drawn = [
    "5 Jan: Gondola needs 2 early",
    "5 Jan: Curdin leave",
    "5 Jan: Daniela leave",
    "5 Jan: Pool works early",
    "5 Jan: Tow needs early",
    "lift Tow: none",
  ]
  expect listed(two_earlies_resort(drawn))
    == ["5 Jan Chair early -1 by 15 16 17", "5 Jan Tow early -1 by 15 16 17"]
}

test "of two lines that each keep someone away, the one that sets that day's duty is blamed" {
  expect listed(two_earlies_resort(["5 Jan: Anna leave", "5 Jan: Anna off"]))
    == ["5 Jan Chair early -1 by 15"]
  lines = ["5 Jan: Anna leave", "4 Jan: Anna works watch", "shift watch: 22:00-08:00"]
  expect listed(two_earlies_resort(lines))
    == ["4 Jan Chair early -1 by 16", "5 Jan Chair early -1 by 15"]
}

test "a tie to another lift is blamed, even if yesterday's exception keeps that person away too" {
  lines = [
    "5 Jan: Anna works early on Tow",
    "4 Jan: Anna works watch",
    "5 Jan: Tow needs early",
    "shift watch: 22:00-08:00",
    "lift Tow: none",
  ]
  expect listed(two_earlies_resort(lines)).filter(it => it.starts_with("5 Jan"))
    == ["5 Jan Chair early -1 by 15", "5 Jan Tow early -1 by 16", "5 Jan Anna -60 by 16"]
}

test "leave is blamed once the pattern's overlapping shift has been taken away" {
  lines = [
    "5 Jan: Elio leave",
    "5 Jan: Elio off",
    "4 Jan: Elio off",
    "5 Jan: Chair needs 2 early",
    "shift watch: 22:00-08:00",
    "pattern nights: watch, early, 5 off",
    "crew Guards: nights",
    "  Elio: all",
  ]
  expect listed(two_earlies_resort(lines)) == ["5 Jan Chair early -1 by 15"]
}

test "leave over both of a pattern's overlapping shifts gets all the blame for the gap" {
  guards: List<Str> = [
    "shift watch: 22:00-08:00",
    "pattern nights: watch, early, 5 off",
    "crew Guards: nights",
    "  Elio: all",
    "5 Jan: Chair needs 1 early",
  ]
  expect listed(early_late_resort(guards + ["4 to 5 Jan: Elio leave"]))
    == ["5 Jan Chair early -1 by 22"]
  expect listed(early_late_resort(guards)) == ["5 Jan Chair early -1 by 18", "5 Jan Elio -60 by 18"]
}

test "a pattern whose shifts overlap is blamed, if a tie only causes a gap together with it" {
  lines = [
    "5 Jan: Beat works early on Gondola",
    "shift watch: 22:00-08:00",
    "pattern nights: watch, early, 5 off",
    "crew Guards: nights",
    "  Elio: Gondola",
  ]
  without_anna = two_earlies_resort(lines).replace("Anna: all", "Anna: none")
  expect listed(without_anna).filter(it => it.starts_with("5 Jan"))
    == ["5 Jan Chair early -1 by 15 17", "5 Jan Elio -60 by 17"]
}

test "a line that reopens a lift is blamed for the people that it draws from a later one" {
  lines = ["5 Jan: Beat leave", "5 Jan: Gondola closed", "5 Jan: Gondola needs 1 early"]
  expect listed(two_earlies_resort(lines)) == ["5 Jan Chair early -1 by 15 17"]
}

test "a line that frees someone from a lift is blamed for the gap that they leave there" {
  lines = ["5 Jan: Beat leave", "5 Jan: Anna works early on Chair", "5 Jan: Anna works early"]
  expect listed(two_earlies_resort(lines)) == ["5 Jan Chair early -1 by 15 17"]
}

test "a line that calls someone in to one lift isn't blamed for the gap on another" {
  (gondola, chair) = ("8 Jan: Gondola needs 1 night", "8 Jan: Chair needs 1 night")
  expect listed(two_earlies_resort([gondola, chair, "8 Jan: Curdin works night on Chair"]))
    == ["8 Jan Gondola night -1 by 15"]
  expect listed(two_earlies_resort([gondola, chair, "8 Jan: Curdin works night on Gondola"]))
    == ["8 Jan Chair night -1 by 16"]
}

test "a line that covers for leave doesn't share the blame for it" {
  lines = ["5 Jan: Anna leave", "5 Jan: Beat leave", "5 Jan: Curdin works early on Chair"]
  expect listed(two_earlies_resort(lines)) == ["5 Jan Gondola early -1 by 15 16"]
}

test "a line isn't blamed for the gap that it narrows" {
  lines = [
    "5 Jan: Gondola needs 2 early",
    "5 Jan: Chair closed",
    "5 Jan: Anna and Beat leave",
    "5 Jan: Curdin works early on Gondola",
  ]
  expect listed(two_earlies_resort(lines)) == ["5 Jan Gondola early -1 by 17"]
}

test "a line that moves someone is blamed for the shift that they left, and for their rest" {
  lines = [
    "8 Jan: Gondola needs 1 night",
    "8 Jan: Chair needs 1 night",
    "8 Jan: Anna works night on Chair",
  ]
  expect listed(two_earlies_resort(lines))
    == ["8 Jan Gondola night -1 by 15", "8 Jan Chair early -1 by 17", "9 Jan Anna 540 by 17"]
}

test "a line that ties someone to a lift is blamed, if they'd be on that shift anyway" {
  by_pattern = ["5 Jan: Anna leave", "5 Jan: Beat works early on Chair"]
  expect listed(two_earlies_resort(by_pattern)) == ["5 Jan Gondola early -1 by 15 16"]
  by_exception = [
    "8 Jan: Gondola needs 1 night",
    "8 Jan: Curdin works night",
    "8 Jan: Curdin works night on Chair",
  ]
  expect listed(two_earlies_resort(by_exception)) == ["8 Jan Gondola night -1 by 17"]
}

test "a line that ties someone to a lift isn't blamed for that lift's own gap" {
  lines = [
    "5 Jan: Chair needs 2 early",
    "5 Jan: Beat works early on Chair",
    "5 Jan: Zoe leave",
    "crew Juniors: days",
    "  Zoe: Chair",
  ]
  expect listed(two_earlies_resort(lines)) == ["5 Jan Chair early -1 by 17"]
}

test "no line for today is blamed for someone whose pattern still has them on yesterday's shift" {
  guards = [
    "5 Jan: Chair needs 2 early",
    "shift watch: 22:00-08:00",
    "crew Guards: nights",
    "  Elio: all",
  ]
  on_leave = ["pattern nights: watch, early, 5 off", "5 Jan: Elio leave"]
  expect listed(two_earlies_resort(guards[..] + on_leave)) == ["5 Jan Chair early -1 by 15"]
  called_twice = [
    "pattern nights: watch, off",
    "5 Jan: Elio works early",
    "5 Jan: Elio works early on Chair",
  ]
  expect listed(two_earlies_resort(guards[..] + called_twice))
    == ["5 Jan Chair early -1 by 15", "5 Jan Elio -60 by 21"]
}

test "a line that calls someone back from a day off that was granted isn't blamed" {
  lines = ["5 Jan: Anna leave", "5 Jan: Beat off", "5 Jan: Beat works early on Chair"]
  expect listed(two_earlies_resort(lines)) == ["5 Jan Gondola early -1 by 15"]
}

test "a line that calls one person in is still blamed for another whom it ties to a lift" {
  lines = ["5 Jan: Anna leave", "5 Jan: Beat and Curdin work early on Chair"]
  expect listed(two_earlies_resort(lines)) == ["5 Jan Gondola early -1 by 15 16"]
}

test "a line that calls in someone who is still at work is blamed for the overlap, but not the gap" {
  by_exception = [
    "5 Jan: Anna leave",
    "5 Jan: Curdin works early",
    "4 Jan: Curdin works watch",
    "shift watch: 22:00-08:00",
  ]
  expect listed(two_earlies_resort(by_exception))
    == ["5 Jan Chair early -1 by 15 17", "5 Jan Curdin -60 by 16 17"]
  by_pattern = [
    "5 Jan: Chair needs 2 early",
    "5 Jan: Elio works early",
    "shift watch: 22:00-08:00",
    "pattern nights: watch, off",
    "crew Guards: nights",
    "  Elio: all",
  ]
  expect listed(two_earlies_resort(by_pattern))
    == ["5 Jan Chair early -1 by 15", "5 Jan Elio -60 by 16"]
}

test "a shift that runs into the next morning's is blamed for the gap there" {
  lines = ["shift watch: 22:00-08:00", "5 Jan: Beat works watch"]
  expect listed(rolling_resort(lines)) == ["6 Jan Gondola early -1 by 14", "6 Jan Beat -60 by 14"]
}

fn gaps_with(lines: [Str]) -> List<Text> {
  listed(early_late_trio(lines)).filter(it => it.contains("Gondola") or it.contains("Chair"))
}

test "the lower of two lines that add the same shift is blamed for tying it to another lift" {
  lines = [
    "8 Jan: Gondola needs 1 night",
    "8 Jan: Chair needs 1 night",
    "8 Jan: Beat also works night on Gondola",
    "8 Jan: Beat also works night on Chair",
  ]
  expect listed(early_late_trio(lines)) == ["8 Jan Gondola night -1 by 19"]
  season = rota_of(early_late_trio(lines))
  friday = season.plan.season.first + 4
  expect season.shifts(1, friday).map(it => (it.name, season.lift_of(1, friday, it)))
    == [("late", 1), ("night", 1)]
}

test "added shifts that are still going on when another starts are blamed for its gap" {
  expect gaps_with(["6 Jan: Beat also works early"]) == ["6 Jan Chair late -1 by 16"]
  both = ["6 Jan: Beat also works early", "6 Jan: Beat also works noon", "shift noon: 11:00-14:00"]
  expect gaps_with(both) == ["6 Jan Chair late -1 by 16 17"]
}

test "a line that adds a shift isn't blamed for a gap on it, even if its person can't count" {
  expect gaps_with(["6 Jan: Chair needs 2 late", "6 Jan: Anna also works late"])
    == ["6 Jan Chair late -1 by 16"]
}

test "a line that overrules an added shift is blamed for its gap, unless it couldn't have counted" {
  night = ["8 Jan: Chair needs night", "8 Jan: Beat also works night", "8 Jan: Beat works late"]
  expect gaps_with(night) == ["8 Jan Chair night -1 by 18"]
  late = ["8 Jan: Chair needs 2 late", "8 Jan: Anna also works late", "8 Jan: Anna leave"]
  expect gaps_with(late) == ["8 Jan Gondola early -1 by 18", "8 Jan Chair late -1 by 16"]
}

test "a day off is blamed for the shift that it takes, and not the line that adds one to it" {
  expect gaps_with(["8 Jan: Beat off", "8 Jan: Beat also works early"])
    == ["8 Jan Chair late -1 by 16"]
}
