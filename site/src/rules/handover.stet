// What the successor is handed, counting the buildings whose bills haven't yet begun.
import ./accounts { Accounts }
import ./money { Money, share }
import ./projects { Project }

// A year's revenue and free money as they would be with the buildings `under_way` open too.
pub data AllOpen { under_way: List<Project>, revenue: Money, free_money: Money }

pub fn AllOpen.free_share(self) -> F64 { share(@free_money, @revenue) }

// Upkeep is paid from free money, so it's no part of this.
pub fn once_all_open(year: Accounts) -> AllOpen {
  under_way = year.works.filter(works => works.stage == :building).map(works => works.project)
  earnings = under_way.sum(project => project.terms().earnings)
  running_costs = under_way.sum(project => project.terms().running_cost)
  AllOpen {
    under_way,
    revenue: year.revenue.total() + earnings,
    free_money: year.free_money() + earnings - running_costs,
  }
}
