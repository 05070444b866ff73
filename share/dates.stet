// An announcement's date reads the same on a screen, in the history and in a mail.
import time

pub fn in_words(date: time.Date) -> Text {
  "{date.day} {time.month_names[date.month - 1]} {date.year}"
}

// Whether the second word is a month, as it is in the above. `entry_detail.in_order` relies on
// this.
pub fn starts_with_date(text: Str) -> Bool {
  text.words().list() is [_, month, ..] and time.month_names.has(month)
}

expect in_words(time.Date { year: 2027, month: 12, day: 1 }) == "1 December 2027"
