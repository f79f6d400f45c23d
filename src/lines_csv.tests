// The lines for the first days of a month that's over. No route asks for those, but they let the
// slow model check that a copy from after `last` is never shown.
pub fn for_first_days(state: State, title: Str, last: Date, lines: [Line]) -> Text {
  write(lines, shown_copies(state, title, last, it => it.standing(end_of(last.year_month()))))
}
