import ./fixtures { early, late, night, person_with, plan_for }
import ./plan { Lift }

const two_lifts = [
  Demand { lift: 0, shift: early, needed: 1, line: 1 },
  Demand { lift: 1, shift: early, needed: 1, line: 2 },
]

const on_early = Presence { shift: early }

fn staff_when(skills: List<List<Int>>, presences: [Presence]) -> List<List<Int>> {
  people = skills.map(lifts => person_with([:off], lifts))
  cover(two_lifts, people, presences).map(found => found.staff)
}

test "someone who can run both lifts counts toward the first alone" {
  expect staff_when([[0, 1]], [on_early]) == [[0], []]
}

test "nobody counts toward a lift that they can't run, or on another shift" {
  expect staff_when([[0], [0], [1]], [on_early, on_early, Presence { shift: late }]) == [[0], []]
}

test "people get the lift that's first in their list when that leaves no gap" {
  expect staff_when([[1, 0], [0, 1]], [on_early, on_early]) == [[1], [0]]
}

test "someone who is sent to a lift goes there or nowhere" {
  sent = Presence { shift: early, only_on: 1 }
  expect staff_when([[1], [0, 1]], [on_early, sent]) == [[], [1]]
  expect staff_when([[0]], [sent]) == [[], []]
}

test "an exception changes a need for its own days and shifts, and the lower line wins" {
  var resort = plan_for([])
  resort.lifts = [Lift { line: 3, name: "Chair", needs: [Need { shift: early, count: 1 }] }]
  resort.need_exceptions = [
    NeedException {
      line: 7,
      days: Set.of([1, 2]),
      lifts: [0],
      needs: [Need { shift: night, count: 2 }],
    },
    NeedException {
      line: 8,
      days: Set.of([2]),
      lifts: [0],
      needs: [Need { shift: night, count: 0 }],
    },
  ]
  needs = [0, 1, 2].map(
    day => resort.shifts
      .flat_map(shift => demands_on(resort, day, shift))
      .map(demand => "{demand.needed}@{demand.line}")
      .join(" ")
  )
  expect needs == ["1@3 0@3 0@3", "1@3 0@3 2@7", "1@3 0@3 0@8"]
}
