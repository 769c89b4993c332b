pub fn empty() -> State { State {} }
