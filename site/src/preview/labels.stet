// The short labels that stand for duties, in the grid and its key.
import unicode
import ../rules/plan { Duty, Plan }

// Each shift's label is at its id.
pub type Labels { of_shifts: List<Text> }

pub fn Labels.new(plan: Plan) -> Labels {
  Labels { of_shifts: labels_for(plan.shifts.map(shift => shift.name)) }
}

pub fn Labels.for_duty(self, duty: Duty) -> Text {
  match duty {
    :off => "·"
    :leave => "✕"
    :work(shift) => @of_shifts[shift.id]
  }
}

// Whether a name has one or two characters, as a reader would count them.
fn is_short(name: Str) -> Bool { unicode.grapheme_count(name) <= 2 }

// Labels are in capitals, so this also pairs the dotless ı with I, which `name_key` alone doesn't.
fn caseless(text: Str) -> Text { unicode.name_key(unicode.upper(text)) }

// A shift with a short name goes by that. Any other goes by its initial, with a number if others
// share that, or if it's taken.
fn labels_for(names: [Text]) -> List<Text> {
  claim result.size == names.size
  claim every at, name in names {
    if is_short(name) { result[at] == name }
  }

  // No label that's made up for a shift could be taken for another shift's name or label.
  claim every at, name in names {
    every other in 0..names.size {
      is_short(name)
        or other == at
        or (caseless(result[at]) != caseless(names[other])
          and caseless(result[at]) != caseless(result[other]))
    }
  }

  initials = names.map(name => if is_short(name) { "" } else { unicode.upper(name.first_chars(1)) })
  name_keys = names.map(name => caseless(name))
  var labels = List<Text>(), label_keys = List<Text>()
  for at, name in names {
    invariant label_keys == labels.map(label => caseless(label))
    invariant every done in 0..at {
      if is_short(names[done]) {
        labels[done] == names[done]
      } else {
        every other in 0..names.size { other == done or label_keys[done] != name_keys[other] }
          and every other in 0..done { label_keys[done] != label_keys[other] }
      }
    }

    label = if is_short(name) {
      name
    } else {
      free_label(
        initials,
        at,
        key => label_keys.has(key) or name_keys[..at].has(key) or name_keys[at + 1..].has(key),
      )
    }

    label_keys.push(caseless(label))
    labels.push(label)
  }

  labels
}

// The initial at `at`, numbered by its place among those that share it, or else by the next number
// that isn't taken.
fn free_label(initials: [Text], at: Int, is_taken: fn(Text) -> Bool) -> Text {
  initial = initials[at]
  is_shared = initials.count(other => other == initial) > 1
  if not is_shared and not is_taken(caseless(initial)) { return initial }
  var number = initials[..at].count(other => other == initial) + 1
  while is_taken(caseless("{initial}{number}")) { number += 1 }
  "{initial}{number}"
}

expect labels_for(["spät", "früh", "Spätabend", "übung"]) == ["S1", "F", "S2", "Ü"]
