import ../rules/plan { Duty }

// style.css has this many colors for shifts.
const color_count = 6

pub fn class_for(duty: Duty) -> HtmlName {
  match duty {
    :off => "duty-off"
    :leave => "duty-leave"
    :work(shift) => "duty-{shift.id % color_count}"
  }
}
