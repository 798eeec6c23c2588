// Reads the dated lines, such as "24 Dec: Anna leave" and "every Fri: Chair needs 2 night".
import ../rules/calendar { Day }
import ../rules/plan { DutyChange, DutyException, LiftId, Need, NeedException, PersonId }
import ./dates { read_days }
import ./draft { Draft }
import ./words { Word, cut_last_word, find_key, key_of, split_items, unreadable }
import ./written_date { parse_weekday }

const verbs: [Str] = ["off", "leave", "work", "works", "need", "needs", "closed"]
const verb_hint = "Say what changes, like Anna leave, Anna off, Anna works night, Anna also works night, Chair needs 2 night or Chair closed."

// What follows the dates, as in "Anna and Beat", "work" and "night on Chair".
data Sentence { subject: [Word], verb: Word, rest: [Word] }

pub fn starts_with_date(head: [Word]) -> Bool {
  match head {
    [first, ..] if first.key is "every" | "from" | "until" or first.key[0].is_digit() => true
    [first, second, ..] => parse_weekday(first.key) is not none and second.key[0].is_digit()
    else => false
  }
}

pub fn add_exception(edit draft: Draft, line: Int, head: [Word], body: [Word]) {
  // The dates can't be judged until the season's own mistake has been mended.
  days = if draft.plan.has_season() { read_days(head, draft.plan.season) } else { Set<Day>() }
  sentence = read_sentence(body)
  if sentence.verb.key is "need" | "needs" | "closed" {
    (lifts, needs) = read_for_lifts(draft, sentence)
    draft.plan.need_exceptions.push(NeedException { line, days, lifts, needs })
  } else {
    (people, change) = read_for_people(draft, line, sentence)
    draft.plan.duty_exceptions.push(DutyException { days, people, change })
  }
}

fn read_sentence(body: [Word]) -> Sentence {
  at = find_key(body, verbs) else fail unreadable(body, verb_hint)
  (subject, verb, rest) = (body[..at], body[at], body[at + 1..])
  if verb.key is "off" | "leave" | "closed" and not rest.is_empty() {
    fail unreadable(rest, "Nothing comes after “{verb.key}”. To give a reason, put a # before it.")
  }

  // "On leave" is another way to say "leave".
  if verb.key == "leave" and cut_last_word(subject, "on") is some((who, _)) {
    return Sentence { subject: who, verb, rest }
  }

  Sentence { subject, verb, rest }
}

// Reads "Chair needs 2 night" or "Chair closed".
fn read_for_lifts(draft: Draft, sentence: Sentence) -> (List<LiftId>, List<Need>) {
  lifts = draft.find_lifts(sentence.subject)
  needs = if sentence.verb.key == "closed" {
    draft.plan.shifts.map(shift => Need { shift, count: 0 })
  } else {
    draft.read_needs(sentence.rest)
  }

  (lifts, needs)
}

// Reads "Anna leave", "Anna off", "Anna works night" or "Anna also works night".
fn read_for_people(draft: Draft, line: Int, sentence: Sentence) -> (List<PersonId>, DutyChange) {
  (who, also) = cut_also(draft, sentence.subject)
  people = find_people(draft, who)
  if also is some(word) and sentence.rest.is_empty() {
    fail unreadable(
      [word, sentence.verb],
      "“also” can only add a shift. Write it like Anna also works night.",
    )
  }

  change = match sentence.verb.key {
    "off" => DutyChange { line, duty: :off }
    "leave" => DutyChange { line, duty: :leave }
    else => read_work(draft, line, people, sentence.rest)
  }

  (people, DutyChange { ..change, is_added: also is not none })
}

// Takes "also" off "Anna and Beat also". The word isn't reserved, so it stays if it ends a name.
fn cut_also(draft: Draft, subject: [Word]) -> ([Word], Word?) {
  (who, also) = cut_last_word(subject, "also") else return (subject, none)
  is_name = draft.people_names.has(split_items(subject).last() else [])
  if is_name { (subject, none) } else { (who, also) }
}

fn find_people(draft: Draft, list: [Word]) -> List<PersonId> {
  match split_items(list) {
    [] => fail unreadable(list, "Say who this is about.")
    [only] if key_of(only) == "all" => draft.plan.person_ids()
    items => items.flat_map(item => draft.groups[draft.people_names.find(item)])
  }
}

// Reads "night" or "night on Chair".
fn read_work(draft: Draft, line: Int, people: [PersonId], rest: [Word]) -> DutyChange {
  at = find_key(rest, ["on"]) else return DutyChange { line, duty: :work(draft.find_shift(rest)) }
  (shift, lift) = (draft.find_shift(rest[..at]), draft.lift_names.find(rest[at + 1..]))
  for id in people {
    person = draft.plan.people[id]
    if not person.lifts.has(lift) {
      fail unreadable(
        rest[at + 1..],
        "{person.name} isn't qualified for {draft.plan.lifts[lift].name}.",
      )
    }
  }

  DutyChange { line, duty: :work(shift), only_on: lift }
}
