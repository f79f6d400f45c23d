pub fn empty_state() -> State { State {} }
