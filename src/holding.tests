import ./usage { calendar_of }

fn at(text: Str) -> Moment { time.parse(text) else panic("that's a time") }

fn held_since(text: Str) -> Holding {
  Holding {
    title: "vogue",
    first_path: "/fox",
    file: "f",
    size: 1,
    since: at(text),
    added_by: "ann",
  }
}

fn Holding.days_through(self, date: Str) -> Calendar {
  @calendar_through(Date.parse(date) else panic("that's a date"))
}

test "any moment of a day counts as that day" {
  var holding = held_since("2027-03-02T23:59:59.999Z")
  expect holding.days_through("2027-02-28") == calendar_of("")
  expect holding.days_through("2027-03-04") == calendar_of(".HHH")

  holding.move_to_trash(at("2027-03-03T00:00:00Z"), "ann")
  expect holding.days_through("2027-03-05") == calendar_of(".HHtt")
  expect holding.days_through("2027-04-30") == calendar_of("tt")

  holding.end(at("2027-03-04T12:00:00Z"))
  expect holding.days_through("2027-03-31") == calendar_of(".HHt")
}

test "trash that's cleared late is billed for 30 days" {
  var holding = held_since("2028-01-01T12:00:00Z")
  holding.move_to_trash(at("2028-01-30T12:00:00Z"), "ann")
  holding.end(at("2029-01-01T00:00:00Z"))
  expect holding.days_through("2028-02-29") == calendar_of("t".repeat(29))
  expect holding.days_through("2028-03-31") == calendar_of("")
}

test "a clock that's set back doesn't end a holding before it began" {
  var holding = held_since("2027-03-03T12:00:00Z")
  holding.move_to_trash(at("2027-03-01T12:00:00Z"), "ann")
  holding.end(at("2027-02-01T12:00:00Z"))
  expect holding.days_through("2027-03-31") == calendar_of("..H")
}
