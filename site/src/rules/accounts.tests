import ./fishing { no_fall }
import ./plan { plan_of }

test "with nothing new, the free money grows with the taxes" {
  years = forecast(Plan(), no_fall)
  expect years.map(it => it.free_money()) == [7.00, 7.30, 7.60, 7.90, 8.20, 8.50]
  expect years.map(it => it.closing) == [7.00, 11.30, 15.90, 20.80, 26.00, 31.50]
}

test "a gift passes through the accounts, and then claims later years' money" {
  years = forecast(plan_of([(0, :fund(:stadium, 0.50))]), no_fall)
  expect years[0].income() == 44.50 and years[0].spending() == 41.00 and years[0].closing == 6.50
  expect years.map(it => it.free_money()) == [7.00, 7.30, 6.70, 7.00, 7.30, 7.60]
}

test "a deficit empties the reserve, and the overdraft costs interest the year after" {
  years = forecast(Plan(), Fall { percent: 50, from: 0, length: :one_year })
  expect years[0].free_money() == -2.00 and years[0].deficit() == 5.00
  expect years[0].closing == -2.00 and years[0].is_overdrawn()
  expect years.map(it => it.commitments.interest) == [0, 0.16, 0, 0, 0, 0]
  expect years[1].closing == 2.14 and years[1].deficit() == 0
}
