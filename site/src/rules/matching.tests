test "someone is moved over to free the only person who can do a job" {
  jobs = [Job { needed: 1, candidates: [0, 1] }, Job { needed: 1, candidates: [0] }]
  expect match_people(jobs, 2).posts == [1, 0]
}

test "a job takes its first choice, and no more people than it needs" {
  expect match_people([Job { needed: 1, candidates: [2, 0] }], 3).posts == [none, none, 0]
}

// Tries every way of placing the people from `id` on, and gives the best counts, earlier jobs
// first.
fn best_counts(jobs: [Job], id: Int, people: Int, counts: List<Int>) -> List<Int> {
  if id == people { return counts }
  var best = best_counts(jobs, id + 1, people, counts)
  for at, job in jobs {
    if not job.candidates.has(id) or counts[at] == job.needed { continue }
    var more = copy counts
    more[at] += 1
    found = best_counts(jobs, id + 1, people, more)
    if found > best { best = found }
  }

  best
}

test "no placing of four people among three jobs does better" {
  for needs in [[1, 1, 1], [2, 1, 1], [1, 2, 2], [0, 3, 1]] {
    for skills in 0..4096 {
      jobs = List.filled_by(3, at => Job {
        needed: needs[at],
        candidates: [0, 1, 2, 3].filter(id => (skills >> (at * 4 + id)) % 2 == 1),
      })

      posts = match_people(jobs, 4).posts
      counts = List.filled_by(3, at => Int(posts.count(post => post == at)))
      expect counts == best_counts(jobs, 0, 4, [0, 0, 0])
    }
  }
}
