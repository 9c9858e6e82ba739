// The fall in fishing income that budgets are tested against.
import ../rules/fishing { Fall, no_fall }

pub var fall = Fall { percent: 25, from: 2, length: :two_years }

// Whether the plan and the accounts are shown with the fall too.
pub var is_applied = false

pub live applied_fall = if @is_applied { @fall } else { no_fall }

pub fn set_applied(is_chosen: Bool) { @is_applied = is_chosen }

pub fn set_fall(chosen: Fall) { @fall = chosen }
