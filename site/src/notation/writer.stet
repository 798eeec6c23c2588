// Writes exceptions, for the buttons that change a day.
import ../rules/calendar { Day }
import ../rules/plan { Duty, PersonId, Plan, Shift }
import ../rules/stand_ins { Call }
import ../wording
import ./words { key_of, split_lines, split_words }

pub fn exception_line(day: Day, person: Str, duty: Duty) -> Text {
  verb = if duty is :work(_) { "works " } else { "" }
  "{wording.day_and_month(day)}: {person} {verb}{wording.duty(duty)}"
}

pub fn added_shift_line(day: Day, person: Str, shift: Shift) -> Text {
  exception_line(day, "{person} also", :work(shift))
}

// This names the lift, or else another that's short could take the person.
pub fn call_line(call: Call, plan: Plan) -> Text {
  (person, shift) = (plan.people[call.person].name, call.demand.shift)
  line = if call.is_double {
    added_shift_line(call.day, person, shift)
  } else {
    exception_line(call.day, person, :work(shift))
  }

  "{line} on {plan.lifts[call.demand.lift].name}"
}

// Those whose `also` line would be misread, as Beat's is if a person or a crew is named Beat Also.
pub fn misread_as_doubles(text: Str, plan: Plan) -> List<PersonId> {
  heads = Set.of(split_lines(text).map(line => key_of(line.head)))
  plan.person_ids().filter(id => {
    other = key_of(split_words("{plan.people[id].name} also"))
    heads.has(other) or heads.has("crew {other}")
  })
}

// The line goes last, since the lowest exception wins. Any blank lines and spaces that the text
// ends in are dropped.
pub fn append_trimming_end(text: Str, line: Str) -> Text { "{text.trim_end()}\n{line}\n" }

expect append_trimming_end("a\n\n", exception_line(20_826, "Anna", :leave))
  == "a\n8 Jan: Anna leave\n"

// The lines go after all of the text, even any blank lines and spaces that it ends in.
pub fn append_keeping_end(text: Str, lines: [Text]) -> Text {
  claim result.bytes
    == text.bytes
      + (if text.ends_with("\n") { "" } else { "\n" }).bytes
      + lines.flat_map(line => line.bytes + "\n".bytes)

  var longer = Text(text)
  if not text.ends_with("\n") { longer.add("\n") }
  for line in lines { longer.add("{line}\n") }
  longer
}

expect append_keeping_end("a # ", ["b", "c"]) == "a # \nb\nc\n"
expect append_keeping_end("a \n\n", ["b"]) == "a \n\nb\n"
