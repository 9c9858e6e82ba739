import ./accounts { forecast }
import ./fishing { Fall, no_fall }
import ./nation { Year }
import ./plan { Choice, plan_of }

fn handed_on(choices: [(Year, Choice)], fall: Fall = no_fall) -> AllOpen {
  once_all_open(forecast(plan_of(choices), fall)[5])
}

test "a building that's open in 2033 isn't counted again" {
  expect handed_on([(3, :fund(:stadium, 0.50)), (4, :fund(:solar, 2.40))])
    == AllOpen { under_way: [], revenue: 42.40, free_money: 8.30 }
}

test "buildings under way add their earnings and running costs, and not their upkeep" {
  late: List<Project> = [:hospital, :school, :stadium, :airport]
  expect handed_on(late.map(project => (4, :fund(project, 3.00))))
    == AllOpen { under_way: late, revenue: 41.85, free_money: 5.40 }
}

test "a building that's part funded isn't under way, and a fall in 2033 still counts" {
  fall = Fall { percent: 10, from: 4, length: :for_good }
  expect handed_on([(3, :fund(:airport, 2.50)), (4, :fund(:stadium, 0.40))], fall: fall)
    == AllOpen { under_way: [:airport], revenue: 40.05, free_money: 6.25 }
}
