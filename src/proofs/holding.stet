// A lemma for the claims about a holding's moves.
part of holding

proof fn earlier_moves_stay(moves: [Move], move: Move, month: YearMonth) {
  claim if month <= move.month {
    (moves.filter(it => it.month < move.month) + [move]).filter(it => it.month < month)
      == moves.filter(it => it.month < month)
  }

  if moves.size > 0 { earlier_moves_stay(moves[..moves.size - 1], move, month) }
}
