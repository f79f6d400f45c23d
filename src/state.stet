// The stored data, and the rules that every change to it has to pass.
import server/saved_state { Tx }
import server/store

const id_characters = ascii_set("abcdefghijklmnopqrstuvwxyz0123456789-")

pub type TitleId = Text
  where 1 <= it.size <= 64 and it.bytes.all(byte => id_characters.has(byte)),
    "must be 1 to 64 lower-case letters, digits or hyphens"

pub type TitleName = Text where 1 <= it.size <= 200

// A magazine. Titles are never removed, since statements name them.
pub data Title { name: TitleName }

// The role of the people who manage titles and the bill.
pub const administrator = 1

// A member's place among a title's editors.
pub data Seat { since: Moment }
pub data SeatIndexes { title: store.Index<Text> }

pub SeatIndexes is store.Indexes<(Text, Text), Seat> {
  fn add_keys(edit self, key: (Text, Text), _seat: Seat) { @title.add(key.1) }
}

pub type State {
  pub titles: store.Table<Text, Title> = store.Table(),

  // By member and title.
  pub seats: store.Table<(Text, Text), Seat, store.InMemory, SeatIndexes> = store.Table(),
}

pub State is store.Tables

pub fn State.edits(self, member: Str, title: Str) -> Bool { @seats.has((member, title)) }

pub const database = saved_state.Database<State>.new()

pub State is saved_state.Stored {
  keeps_members = true

  fn rules(before: State, after: State, edit tx: Tx) {
    // A new table won't compile until it's listed here.
    State { titles, seats } = after

    by_administrator = tx.role >= administrator
      or (titles.all_changes(before.titles, (_, _, _) => false)
        and seats.all_changes(before.seats, (_, _, _) => false))
    tx.guard_rule("only an administrator changes titles and editors", by_administrator)

    titles_stay = titles.all_old_rows(before.titles, _ => false)
    tx.guard_rule("a title is never changed or removed", titles_stay)
    tx.guard_rule(
      "there are at most 1,000 titles",
      titles.size() <= 1_000,
      message: "There are too many titles.",
    )
  }
}
