test "a heading has the time in whole seconds, and every line of the message" {
  time_made = Moment.from_ms(86_401_500)
  record = Record { author: "Ann", message: "one\ntwo", time: time_made, edits: Map(), digest: "" }

  expect heading(7, record) == "change 7 by Ann at 1970-01-02T00:00:01Z\n  one\n  two\n"
}
