// Values that the tests of the rules share.
import time

pub fn day_of(text: Str) -> Int {
  (time.Date.parse(text) else panic("a test has a bad date")).day_number()
}
