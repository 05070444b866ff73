import time

// These are written out, since they stand for entries that are already saved.
test in_order {
  :sentences, "On Free, relying on Sync, Search." => "On Free, relying on Sync, Search."
  :sentences, "On Free, relying on א, ב."         => "On Free\u{200e}, relying on א\u{200e}, ב."
  :features, "א: 15 March 2027. “ב, ג: 5”"        => "א\u{200e}: 15 March 2027. “ב, ג: 5”"
  :features, "א: still 15 March 2027."            => "א: still 15 March 2027."
  :plans, "It was called \u{202e}Paid\u{2069}."   => "It was called Paid."
}

test "a mark is put after each name in a list that's written today" {
  expect in_order(:sentences, of_sentence("א", ["ב", "ג"], ["ד", "ה"])).replace("\u{200e}", "|")
    == "On א|, relying on ב|, ג. Dropped ד|, ה."
}

test "a mark is put before a date that's written today, in any month" {
  date = dates.in_words(time.Date.of(2027, each(1..=12), 1) else panic("no such month"))
  expect in_order(:features, on_plan("א", date)) == "א\u{200e}: {date}."
}
