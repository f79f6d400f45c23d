// The record that a title had a copy of a file, where and when. A holding only goes forward, from
// held to in the trash to ended, and is never removed. Restoring a file starts a new one, but
// moving it doesn't. One that's merged into another skips the trash.
import time { Date, YearMonth }
import server/store
import ./paths { FilePath }
import ./usage { Calendar, Standing }

const time_in_trash = 30 * 24h

// `until` is when the file left the trash, or will if nobody restores or deletes it first.
pub data Release { at: Moment, by: Text, until: Moment } where at <= until

pub type Stage = held | in_trash(Release) | ended(Release)

// `file` is the SHA-256 of the contents, in hex. `size` is kept here because a file is still billed
// for after its contents are deleted.
pub data Holding {
  title: Text,
  first_path: FilePath,
  file: Text,
  size: Size,
  since: Moment,
  added_by: Text,
  stage: Stage = :held,
  moved_to: FilePath? = none,  // `State.moves` has where it was in each month
}

pub Holding is store.Row { first_path as "path" }

pub fn Holding.path(self) -> FilePath { @moved_to else @first_path }

pub fn Holding.first_month(self) -> YearMonth { time.date(@since).year_month() }

pub fn Holding.release(self) -> Release? {
  match @stage {
    :held => none
    :in_trash(release) | :ended(release) => release
  }
}

pub fn Holding.move_to_trash(edit self, now: Moment, by: Str) {
  require @stage is :held

  at = max(now, @since)  // The clock may have been set back.
  @stage = :in_trash(Release { at, by, until: at + time_in_trash })
}

// Ends this holding, since `heir` has the same file and takes its place. If the clock has been set
// back, it lasts until the heir began, so that no day goes unbilled.
pub fn Holding.merge_into(edit self, heir: Holding, now: Moment, by: Str) {
  require @stage is :held

  at = max(now, max(@since, heir.since))
  @stage = :ended(Release { at, by, until: at })
}

// Ending late, as after the server was down, doesn't lengthen the time that's billed.
pub fn Holding.end(edit self, now: Moment) {
  :in_trash(release) = @stage else panic("a holding ends from the trash")
  @stage = :ended(Release { ..release, until: min(max(now, release.at), release.until) })
}

pub fn Holding.can_be_restored(self, now: Moment) -> Bool {
  @stage is :in_trash(release) and now < release.until
}

// This goes by its stage, so what's been released stays so if the clock is set back.
pub fn Holding.standing_now(self, now: Moment) -> Standing {
  if @stage is :held { :holding } else if @can_be_restored(now) { :in_trash } else { :absent }
}

// The standing that this holding gives its title on the day that begins at `start`.
pub fn Holding.standing(self, start: Moment) -> Standing {
  // No day is billed that's over before the holding began, or begins after it left the trash.
  claim if start + 24h <= @since or (@release() is some(release) and release.until < start) {
    result is :absent
  }

  // A day on which the file was held at any moment counts as held.
  claim every moment: Moment {
    if start <= moment < start + 24h
        and @since <= moment
        and moment <= (@release()?.at else moment) {
      result is :holding
    }
  }

  // A day after the one on which it was released never does.
  claim if @release() is some(release) and release.at < start { result is not :holding }

  // The days in between are in the trash.
  claim if @since < start + 24h
      and @release() is some(release)
      and release.at < start <= release.until {
    result is :in_trash
  }

  if @since >= start + 24h { return :absent }
  match @stage {
    :held => :holding
    :in_trash(release) | :ended(release) => {
      if release.at >= start {
        :holding
      } else if release.until >= start {
        :in_trash
      } else {
        :absent
      }
    }
  }
}

// Its standings from the start of a month through `last`, in UTC.
pub fn Holding.calendar_through(self, last: Date) -> Calendar {
  claim never panics
  claim every day in 0..31 { result[day] == @standing_on(day, last) }

  first = last.with_day(1).start_of_day()
  var calendar: Calendar = [:absent; 31]
  for day in 0..last.day { calendar[day] = @standing(first + 24h * day) }
  calendar
}

// `day` counts from 0 in the month of `last`, and nothing counts after `last`.
pub spec fn Holding.standing_on(self, day: Int, last: Date) -> Standing {
  opaque
  if 0 <= day < last.day { @standing(last.with_day(day + 1).start_of_day()) } else { :absent }
}

// Whether this is the next step of `earlier`, or a proper start if there's none.
pub fn Holding.can_follow(self, earlier: Holding?) -> Bool {
  before = earlier else return @stage is :held and @moved_to is none
  moved_to = if before.stage is :held { @moved_to } else { before.moved_to }
  self == Holding { ..before, stage: @stage, moved_to } and match (before.stage, @stage) {
    (:held, :held) => true
    (:held, :in_trash(release)) => release.at >= @since
    (:held, :ended(release)) => release.at >= @since and release.until == release.at
    (:in_trash(first), :ended(last)) =>
      last.until <= first.until and last.at == first.at and last.by == first.by
    else => false
  }
}

// Whether this tells the same story as `earlier` up to `cutoff`.
pub fn Holding.agrees_before(self, earlier: Holding?, cutoff: Moment) -> Bool {
  claim if result {
    every start: Moment {
      if start + 24h <= cutoff { @standing(start) == (earlier?.standing(start) else :absent) }
    }
  }

  @times_up_to(cutoff) == (earlier?.times_up_to(cutoff) else (cutoff, cutoff, cutoff))
}

fn Holding.times_up_to(self, cutoff: Moment) -> (Moment, Moment, Moment) {
  release = @release()
  (
    min(@since, cutoff),
    min(release?.at else cutoff, cutoff),
    min(release?.until else cutoff, cutoff),
  )
}

pub data HoldingIndexes {
  title: store.Index<Text>,
  file: store.Index<Text>,
  held_file: store.Index<Text>,
  needed_file: store.Index<Text>,        // held or in the trash
  held_path: store.Index<(Text, Text)>,  // by title and path
  trash_path: store.Index<(Text, Text)>,
  begun: store.Index<(Text, YearMonth)>,  // by title and first month
  expires: store.Due,
}

pub HoldingIndexes is store.Indexes<Text, Holding> {
  fn add_keys(edit self, _id: Text, holding: Holding) {
    @title.add(holding.title)
    @file.add(holding.file)
    @begun.add((holding.title, holding.first_month()))
    match holding.stage {
      :held => {
        @needed_file.add(holding.file)
        @held_file.add(holding.file)
        @held_path.add_unique((holding.title, holding.path()))
      }
      :in_trash(release) => {
        @needed_file.add(holding.file)
        @trash_path.add((holding.title, holding.path()))
        @expires.add(release.until)
      }
      :ended(_) => {}
    }
  }
}
