// The fall in fishing income that budgets are tested against.
import ../rules/fishing { Fall, no_fall }
import ../rules/goals { feared_fall }

pub var fall = feared_fall

// Whether the plan and the accounts are shown with the fall too.
pub var is_applied = false

pub live applied_fall = if @is_applied { @fall } else { no_fall }

pub fn set_applied(is_chosen: Bool) { @is_applied = is_chosen }

pub fn set_fall(chosen: Fall) { @fall = chosen }
