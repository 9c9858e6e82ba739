// That a share reaches 15% just when it's shown as at least 15.0%.
part of money

pub proof fn the_goal_agrees_with_what_is_shown(part: Money, whole: Money) {
  require whole > 0
  claim reaches_share(part, whole, 15) == (rounded_share(part, whole) >= 150)
}
