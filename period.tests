import time

fn next_is_numbered_one_more<P: Period>(period: P) -> Bool {
  next = period.next() else return true
  next.number() == period.number() + 1
}

test "periods are numbered without gaps" (count: Int, day: time.Date, month: time.YearMonth) {
  expect next_is_numbered_one_more(count)
  expect next_is_numbered_one_more(day)
  expect next_is_numbered_one_more(month)
}

test "January follows December" {
  december = time.YearMonth { year: 2026, month: 12 }
  expect december.next() == time.YearMonth { year: 2027, month: 1 }
  expect next_is_numbered_one_more(december)
}

test "a leap day is a period" {
  eve = time.Date { year: 2028, month: 2, day: 28 }
  expect eve.next() == time.Date { year: 2028, month: 2, day: 29 }
}

expect Int.max_value().next() is none
