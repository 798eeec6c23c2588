// Reads the dated lines, such as "24 Dec: Anna leave" and "every Fri: Chair needs 2 night".
import ../rules/calendar { Day }
import ../rules/plan { DutyChange, DutyException, LiftId, Need, NeedException, PersonId }
import ./dates { read_days }
import ./draft { Draft }
import ./words { Word, find_key, key_of, split_items, unreadable }
import ./written_date { parse_weekday }

const verbs: [Str] = ["off", "leave", "work", "works", "need", "needs", "closed"]
const verb_hint = "Say what changes, like Anna leave, Anna off, Anna works night, Anna also works night, Chair needs 2 night or Chair closed."

pub fn starts_with_date(head: [Word]) -> Bool {
  match head {
    [first, ..] if first.key is "every" | "from" | "until" or first.key[0].is_digit() => true
    [first, second, ..] => parse_weekday(first.key) is not none and second.key[0].is_digit()
    else => false
  }
}

pub fn add_exception(edit draft: Draft, line: Int, head: [Word], body: [Word]) {
  // The dates can't be judged until the season's own mistake has been mended.
  days = if draft.has_season() { read_days(head, draft.plan.season) } else { Set<Day>() }
  at = find_key(body, verbs) else fail unreadable(body, verb_hint)
  (subject, verb, rest) = (body[..at], body[at].key, body[at + 1..])
  if verb is "off" | "leave" | "closed" and not rest.is_empty() {
    fail unreadable(rest, "Nothing comes after “{verb}”. To give a reason, put a # before it.")
  }

  if verb is "need" | "needs" | "closed" {
    lifts = draft.find_lifts(subject)
    needs = if verb == "closed" {
      draft.plan.shifts.map(shift => Need { shift, count: 0 })
    } else {
      draft.read_needs(rest)
    }

    draft.plan.need_exceptions.push(NeedException { line, days, lifts, needs })
  } else {
    is_on_leave = verb == "leave" and subject.last()?.key == "on"
    who = if is_on_leave { subject[..at - 1] } else { subject }
    is_added = ends_in_also(draft, who)
    people = find_people(draft, if is_added { who[..who.size - 1] } else { who })
    if is_added and rest.is_empty() {
      fail unreadable(
        body[who.size - 1..],
        "“also” can only add a shift. Write it like Anna also works night.",
      )
    }

    change = match verb {
      "off" => DutyChange { line, duty: :off }
      "leave" => DutyChange { line, duty: :leave }
      else => read_work(draft, line, people, rest)
    }

    draft.plan.duty_exceptions.push(DutyException {
      days,
      people,
      change: DutyChange { ..change, is_added },
    })
  }
}

// The word isn't reserved, so that a notation which has it in someone's name still reads the same.
fn ends_in_also(draft: Draft, who: [Word]) -> Bool {
  who.last()?.key == "also" and not draft.people_names.has(split_items(who).last() else [])
}

fn find_people(draft: Draft, list: [Word]) -> List<PersonId> {
  match split_items(list) {
    [] => fail unreadable(list, "Say who this is about.")
    [only] if key_of(only) == "all" => draft.plan.person_ids()
    items => items.flat_map(item => draft.groups[draft.people_names.find(item)])
  }
}

// Reads "night" or "night on Chair".
fn read_work(draft: Draft, line: Int, people: [PersonId], rest: [Word]) -> DutyChange {
  at = find_key(rest, ["on"]) else return DutyChange { line, duty: :work(draft.find_shift(rest)) }
  (shift, lift) = (draft.find_shift(rest[..at]), draft.lift_names.find(rest[at + 1..]))
  for id in people {
    person = draft.plan.people[id]
    if not person.lifts.has(lift) {
      fail unreadable(
        rest[at + 1..],
        "{person.name} isn't qualified for {draft.plan.lifts[lift].name}.",
      )
    }
  }

  DutyChange { line, duty: :work(shift), only_on: lift }
}
