// Reads a calendar such as "HHtt", which is two days held and then two in the trash.
pub fn calendar_of(days: Str) -> Calendar {
  var calendar: Calendar = [:absent; 31]
  for day, letter in days.bytes {
    calendar[day] = match letter {
      'H' => :holding
      't' => :in_trash
      else => :absent
    }
  }

  calendar
}

test "a title's folders merge into one calendar" {
  var file = FileUse("a", 1)
  file.add("vogue", calendar_of("HHttt"))
  file.add("vogue", calendar_of(".HH...H"))
  expect file.calendars.size == 1 and file.calendars.get("vogue") == calendar_of("HHHtt.H")
}

test "trash is paid for only on days when nobody holds the file" {
  var file = FileUse("a", 1)
  file.add("vogue", calendar_of("Httt"))
  file.add("wired", calendar_of("HHt"))
  expect file.payers(0) == Payers { standing: :holding, count: 2 }
  expect file.payers(1) == Payers { standing: :holding, count: 1 }
  expect file.payers(2) == Payers { standing: :in_trash, count: 2 }
  expect file.payers(3) == Payers { standing: :in_trash, count: 1 }
  expect file.payers(4).count == 0
}
