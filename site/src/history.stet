// The steps that Undo goes back through, in play and in the draft.
import extra/undo { History }

const most_steps = 300

pub fn new_history<T>() -> History<T> { History<T>.new(max_steps: most_steps) }
