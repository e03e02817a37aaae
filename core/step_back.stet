// The distances that keep a short step back from undoing a change. They're all in steps of the rim,
// and all follow from the first.

// A move of this much mustn't undo a merge, a split, a shrinking or a growing.
pub const step_back = 2

// The least distance that a step back can't cover.
pub const safe_margin = step_back + 1

// Two markers can each step back toward the other, so they need twice that between them.
pub const safe_margin_for_two = 2 * safe_margin

// How far something that's dragged along may fall behind. A step back then doesn't move it at all.
pub const max_lag = safe_margin

// Once it's left this far behind in one frame, the move is taken for a jump and not for a tremble.
pub const jump = 3 * max_lag

pub type Lag = Int where -max_lag <= it <= max_lag

// Takes the steps to something that's dragged along, and returns those that are left once it is.
pub fn dragged(behind: Int) -> Lag { behind.clamp(-max_lag, max_lag) }
