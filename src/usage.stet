// Who pays for a file on each day of a month. Folders end here: however many holdings a title has
// of a file, it has one standing on each day.
part proofs/usage

// A title's tie to a file on one day. Those with the highest rank pay for that day.
pub table Standing | rank: Int {
  absent           | 0
  in_trash         | 1
  holding          | 2
}

// A day of a month, counting from 0.
pub type DayIndex = Int where 0 <= it < 31
pub type Calendar = [Standing; 31]

pub fn is_blank(calendar: Calendar) -> Bool { calendar.all(standing => standing is :absent) }

pub type FileUse {
  pub readonly id: Text,
  pub readonly size: Size,
  pub readonly calendars: Map<Text, Calendar>,  // by title
}

pub fn FileUse.new(id: Str, size: Size) -> FileUse { FileUse { id, size, calendars: Map() } }

// Counts one of a title's holdings.
pub fn FileUse.add(edit self, title: Str, calendar: Calendar) {
  claim every day in 0..31 {
    @standing(title, day).rank == max((old self).standing(title, day).rank, calendar[day].rank)
  }

  claim every other: Text {
    if other != title { @calendars.get(other) == (old @calendars).get(other) }
  }

  // Another folder, on days when the title has the file anyway, changes nothing that's billed from.
  claim if (old @calendars).has(title)
      and every day in 0..31 { calendar[day].rank <= (old self).standing(title, day).rank } {
    identical(self, old self)
  }

  proof maps_go_by_entries()
  var merged: Calendar = @calendars.get(title) else [:absent; 31]
  for day in 0..31 {
    if calendar[day].rank > merged[day].rank { merged[day] = calendar[day] }
  }

  @calendars.put(title, merged)
}

// Whether any title holds the file or has it in the trash.
pub spec fn FileUse.is_stored(self, day: Int) -> Bool {
  0 <= day < 31 and any _, calendar in @calendars { calendar[day] is not :absent }
}

pub spec fn FileUse.standing(self, title: Str, day: Int) -> Standing {
  if 0 <= day < 31 and @calendars.get(title) is some(calendar) { calendar[day] } else { :absent }
}

pub spec fn FileUse.is_paid_by(self, title: Str, day: Int) -> Bool {
  0 <= day < 31 and @charges(@standing(title, day), day)
}

pub spec fn FileUse.payer_count(self, day: Int) -> Int {
  if day < 0 or day >= 31 { return 0 }
  @calendars.entry_list().count(entry => @charges(entry.value[day], day))
}

// A holder always pays, and a title with the file in its trash pays just when nobody holds it.
spec fn FileUse.charges(self, standing: Standing, day: DayIndex) -> Bool {
  match standing {
    :holding => true
    :in_trash => every _, other in @calendars { other[day] is not :holding }
    :absent => false
  }
}

// Why a title pays for a file on a day, if it does.
pub type Role = not_paying | alone | sharing | in_trash

pub spec fn FileUse.role(self, title: Str, day: Int) -> Role {
  if not @is_paid_by(title, day) { return :not_paying }
  if @standing(title, day) is :in_trash { return :in_trash }
  if @payer_count(day) == 1 { :alone } else { :sharing }
}

pub spec fn FileUse.has_payers(self, day: Int, payers: Payers) -> Bool {
  payers.count == @payer_count(day) and every title: Text {
    payers.include(@standing(title, day)) == @is_paid_by(title, day)
  }
}

// The titles that pay for a file on one day, in equal parts.
pub data Payers { standing: Standing, count: Size }

pub fn Payers.include(self, standing: Standing) -> Bool {
  standing is not :absent and standing == @standing
}

pub fn FileUse.payers(self, day: DayIndex) -> Payers {
  claim result.count == @calendars.count((_, calendar) => result.include(calendar[day]))
  claim every _, calendar in @calendars {
    result.include(calendar[day]) == @charges(calendar[day], day)
  }

  claim @has_payers(day, result)

  // Someone pays for each day that the file is stored.
  claim (result.count > 0) == @is_stored(day)

  holders = @calendars.count((_, calendar) => calendar[day] is :holding)
  if holders > 0 { return Payers { standing: :holding, count: holders } }
  Payers {
    standing: :in_trash,
    count: @calendars.count((_, calendar) => calendar[day] is :in_trash),
  }
}
