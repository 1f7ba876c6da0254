import time { Date }
import ./report

test "every week's ladder is allowed" (week: Date) {
  brief = cliff.invent_brief(week)
  expect ladder(brief).flaw(brief) is none
}

test "somebody gets up each of this year's ladders" {
  set_time_limit(120s)
  first = Date.read("2027-01-04") else panic("that's a date")
  brief = cliff.invent_brief(first.plus_days(7 * each(0..52)) else panic("that's a date"))
  expect report.report_on(brief, ladder(brief)).grade is not none
}
