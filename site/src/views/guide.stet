// A guide to the notation. Its examples make one rota between them, and a test reads that.
import icons { Icon }
import widgets/dialog
import ../rules/plan { usual_double_limit, usual_rest_limit }
import ../wording

data Topic { key title: Text, example: List<Text>, notes: List<Text> }

const topics = [
  Topic {
    title: "The season and its shifts",
    example: [
      "season: 12 Dec 2026 to 11 Apr 2027",
      "rest: 11h30",
      "shift early: 07:00-13:30",
      "shift late: 12:00-18:00",
      "shift night: 17:30-00:30",
    ],
    notes: [
      "A rest under your limit is underlined. Without a rest line, the limit is {wording.duration(usual_rest_limit)}.",
      "Times are Swiss, and rests allow for the nights when the clocks change.",
    ],
  },
  Topic {
    title: "What each lift needs",
    example: ["lift Gondola: 2 early, 2 late", "lift Chair: 1 early, 1 late", "lift T-bar: none"],
    notes: [
      "People are put on lifts for you. If there are too few, the lifts listed first get them.",
    ],
  },
  Topic {
    title: "Patterns and crews",
    example: [
      "pattern rolling: 2 early, 2 late, 2 off",
      "crew Valley: rolling, stagger 2, anchor 14 Dec",
      "  Anna: Gondola, Chair",
      "  Beat: all",
      "  Gian Luca: T-bar, offset 1",
    ],
    notes: [
      "Indent people under their crew, each with the lifts that they're qualified for.",
      "The first person is at day 1 on the anchor date, or else on the season's first day.",
      "With stagger 2, each person runs two days behind the one above.",
      "An offset, on a crew or a person, puts them that many days further behind.",
    ],
  },
  Topic {
    title: "Exceptions for people",
    example: [
      "1 to 7 Feb: Anna leave  # A reason, if you like",
      "Thu 24 Dec, 31.12.: Beat and Gian Luca off",
      "8 Jan: Beat works night on Chair",
      "from 5 Apr: Valley works early",
    ],
    notes: [
      "An exception replaces that day's duty, and the cycle carries on as if it weren't there.",
      "Leave beats every other line. Otherwise the lower line wins.",
    ],
  },
  Topic {
    title: "A second shift on the same day",
    example: [
      "15 Jan: Beat also works night",
      "22 Jan: Anna and Beat also work night on Chair",
      "longest double: 13h30",
    ],
    notes: [
      "An also line adds a shift to the day, and its lift is for that shift alone.",
      "Leave overrules it, and so does a works or off line below it.",
      "A day with two or more shifts is a double, and the time between them is a break, not a rest.",
      "It's a bad double if its shifts overlap, or if it's over your limit from first start to last end.",
      "Without a longest double line, the limit is {wording.duration(usual_double_limit)}.",
    ],
  },
  Topic {
    title: "Exceptions for lifts",
    example: [
      "every Fri from 8 Jan to 12 Mar: Chair needs 2 night",
      "every Sat and Sun: T-bar needs 1 early, 1 late",
      "every Mon to Fri until 18 Dec: all closed",
    ],
    notes: ["A need changes just the shifts that it names. The lower line wins."],
  },
]

pub view Guide(on.close) {
  <dialog.Sheet side={:right} class="guide" aria-label="The notation" on.close={on.close()}>
    <header>
      <h2>"The notation"</h2>
      <button class="ghost icon" aria-label="Close the guide" on.click={on.close()}>
        <Icon name={icons.x}/>
      </button>
    </header>
    for topic in topics {
      <section>
        <h3 class="caption">{topic.title}</h3>
        <pre>{topic.example.join("\n")}</pre>
        <p>{topic.notes.join(" ")}</p>
      </section>
    }
  </dialog.Sheet>
}
