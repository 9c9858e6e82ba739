// The fall in fishing income that budgets are tested against, and whose figures they're tested on.
import ../rules/fishing { Fall, no_fall }
import ../rules/goals { feared_fall }

pub var fall = feared_fall

// Whether the plan and the accounts are shown with the fall too.
pub var is_applied = false

// Whether the stress test tries every budget's choices on the desk's figures, in place of its own.
pub var uses_desk_figures = false

pub live applied_fall = if @is_applied { @fall } else { no_fall }

pub fn set_applied(is_chosen: Bool) { @is_applied = is_chosen }

pub fn set_uses_desk_figures(is_chosen: Bool) { @uses_desk_figures = is_chosen }

pub fn set_fall(chosen: Fall) { @fall = chosen }
