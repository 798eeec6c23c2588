// Shares people out among jobs, where each job can only use some of them.
//
// Taking the first free person for each job would leave gaps that a swap could close. So when a
// job finds nobody free, it takes someone from another job that can find a replacement in turn.
import ./plan { PersonId }

// The candidates are in order of preference.
pub data Job { needed: Size, candidates: List<PersonId> }

pub data Matching {
  // The job that each person has, so nobody can have two.
  posts: List<Int?>,
  // The jobs that have used up all their candidates between them.
  is_exhausted: List<Bool>,
}

pub spec fn staff_count(posts: [Int?], job: Int) -> Int { posts.count(post => post == job) }

spec fn is_allowed(jobs: [Job], posts: [Int?]) -> Bool {
  (every job in jobs {
    every id in job.candidates { 0 <= id < posts.size }
  })
    and every id in 0..posts.size {
      if posts[id] is some(job) { 0 <= job < jobs.size and jobs[job].candidates.has(id) }
    }
}

pub spec fn is_among(post: Int?, group: [Bool]) -> Bool {
  post is some(job) and 0 <= job < group.size and group[job]
}

// Whether everyone who could do this job already has one in `group`.
pub spec fn is_used_up(job: Job, posts: [Int?], group: [Bool]) -> Bool {
  every id in job.candidates { 0 <= id < posts.size and is_among(posts[id], group) }
}

// Whether the placing `other` gives `job` more people than `posts` does, and no earlier job fewer.
spec fn does_better(other: [Int?], posts: [Int?], job: Int) -> Bool {
  staff_count(other, job) > staff_count(posts, job)
    and every earlier in 0..job { staff_count(other, earlier) >= staff_count(posts, earlier) }
}

spec fn cannot_do_better(jobs: [Job], posts: [Int?], job: Int) -> Bool {
  every other: List<Int?> {
    if other.size == posts.size and is_allowed(jobs, other) { not does_better(other, posts, job) }
  }
}

// If there are too few people, the earlier jobs get them.
pub fn match_people(jobs: [Job], people: Size) -> Matching {
  proved require every job in jobs {
    every id in job.candidates { 0 <= id < people }
  }

  claim result.posts.size == people and result.is_exhausted.size == jobs.size
  claim is_allowed(jobs, result.posts)

  // A job is only short if it's in a group that has nobody left to draw on. So no swap could
  // fill it without leaving another short.
  claim every at in 0..jobs.size {
    staff_count(result.posts, at) == jobs[at].needed
      or (staff_count(result.posts, at) < jobs[at].needed and result.is_exhausted[at])
  }

  claim every at in 0..jobs.size {
    if result.is_exhausted[at] { is_used_up(jobs[at], result.posts, result.is_exhausted) }
  }

  // No other placing could give a short job more people, except by taking them from an earlier one.
  claim every at in 0..jobs.size {
    staff_count(result.posts, at) == jobs[at].needed or cannot_do_better(jobs, result.posts, at)
  }

  var posts = List<Int?>.filled(people, none), is_exhausted = List.filled(jobs.size, false)
  for job in 0..jobs.size {
    // The later jobs have nobody yet.
    invariant every at in job..jobs.size { staff_count(posts, at) == 0 }

    // Each earlier job is as well off as it can be.
    invariant every at in 0..job {
      staff_count(posts, at) == jobs[at].needed or cannot_do_better(jobs, posts, at)
    }

    spec before = posts
    var found = 0
    while found < jobs[job].needed and not is_exhausted[job] {
      // Swaps change who has the other jobs, but not how many.
      invariant every at in 0..jobs.size {
        at == job or staff_count(posts, at) == staff_count(before, at)
      }

      var is_tried = is_exhausted
      if add_person(jobs, job, edit posts, edit is_tried) {
        found += 1
      } else {
        is_exhausted = is_tried
      }
    }

    // So the earlier jobs are still as well off.
    prove every at in 0..job {
      if cannot_do_better(jobs, before, at) { cannot_do_better(jobs, posts, at) }
    }

    prove if is_exhausted[job] { cannot_do_better(jobs, posts, job) } by {
      used_up_cannot_do_better(jobs, posts, is_exhausted, job)
    }
  }

  Matching { posts, is_exhausted }
}

// Finds one more person for `job`, without taking anyone from a job that has been tried.
fn add_person(jobs: [Job], job: Int, edit posts: List<Int?>, edit is_tried: List<Bool>) -> Bool {
  proved require 0 <= job < jobs.size and is_tried.size == jobs.size and not is_tried[job]
  proved require is_allowed(jobs, posts)
  claim posts.size == old posts.size and is_allowed(jobs, posts)
  claim is_tried.size == jobs.size and is_tried[job]
  claim every at in 0..jobs.size {
    if (old is_tried)[at] { is_tried[at] }
  }

  claim every id in 0..posts.size {
    if (old posts)[id] == job or is_among((old posts)[id], old is_tried) {
      posts[id] == (old posts)[id]
    }
  }

  claim if result {
    every at in 0..jobs.size {
      staff_count(posts, at) == staff_count(old posts, at) + (if at == job { 1 } else { 0 })
    }
  }

  claim if not result {
    posts == old posts and every at in 0..jobs.size {
      if is_tried[at] and not (old is_tried)[at] { is_used_up(jobs[at], posts, is_tried) }
    }
  }

  is_tried[job] = true
  for id in jobs[job].candidates {
    if posts[id] is none {
      posts[id] = job
      return true
    }
  }

  for id in jobs[job].candidates {
    invariant every at in 0..jobs.size {
      at == job or not is_tried[at] or (old is_tried)[at] or is_used_up(jobs[at], posts, is_tried)
    }

    other = posts[id] else continue
    if not is_tried[other] and add_person(jobs, other, edit posts, edit is_tried) {
      posts[id] = job
      return true
    }
  }

  false
}

// Whoever could work in a group that's used up already does. So one of its jobs can only gain
// someone if another loses them, and the later jobs have nobody to lose.
proof fn used_up_cannot_do_better(jobs: [Job], posts: [Int?], group: [Bool], job: Int) {
  require group.size == jobs.size and 0 <= job < jobs.size and group[job]
  require every at in 0..jobs.size {
    if group[at] { is_used_up(jobs[at], posts, group) }
  }

  require every at in job + 1..jobs.size { staff_count(posts, at) == 0 }
  claim cannot_do_better(jobs, posts, job)

  prove every other: List<Int?> {
    if other.size == posts.size and is_allowed(jobs, other) { not does_better(other, posts, job) }
  } by {
    group_only_shrinks(other, posts, group)
    if does_better(other, posts, job) { group_grows(other, posts, group, job, jobs.size) }
  }
}

// The people who work in the jobs of `group` that come before `end`.
spec fn group_staff(posts: [Int?], group: [Bool], end: Int) -> Int {
  posts.count(post => is_among(post, group) and post is some(job) and job < end)
}

proof fn group_only_shrinks(other: [Int?], posts: [Int?], group: [Bool]) {
  require other.size == posts.size
  require every id in 0..posts.size {
    if is_among(other[id], group) { is_among(posts[id], group) }
  }

  claim group_staff(other, group, group.size) <= group_staff(posts, group, group.size)

  if posts.size > 0 {
    group_only_shrinks(other[..posts.size - 1], posts[..posts.size - 1], group)
  }
}

proof fn group_grows(other: [Int?], posts: [Int?], group: [Bool], job: Int, end: Int) {
  require 0 <= end <= group.size and 0 <= job < group.size and group[job]
  require every at in 0..group.size { staff_count(other, at) >= staff_count(posts, at) }
  require staff_count(other, job) > staff_count(posts, job)
  claim group_staff(other, group, end) >= group_staff(posts, group, end) + Int(job < end)

  if end > 0 {
    group_grows(other, posts, group, job, end - 1)

    // Each placing's count grows by the people that it has in that job.
    next_job_adds_its_staff(other, group, end - 1)
    next_job_adds_its_staff(posts, group, end - 1)
  }
}

proof fn next_job_adds_its_staff(posts: [Int?], group: [Bool], job: Int) {
  require 0 <= job < group.size
  claim group_staff(posts, group, job + 1)
    == group_staff(posts, group, job) + (if group[job] { staff_count(posts, job) } else { 0 })
}
