// The fall in fishing income that budgets are tested against.
import ../rules/fishing { Fall }

pub var fall = Fall { percent: 25, from: 2, length: :two_years }

pub fn set_fall(chosen: Fall) { @fall = chosen }
