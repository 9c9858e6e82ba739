// What the successor is handed, counting the buildings whose bills haven't yet begun.
import ./accounts { Accounts, forecast }
import ./fishing { Fall }
import ./money { Money, share, share_text }
import ./plan { Plan }
import ./projects { Project }
import ./works { is_matched_by, works_in }

part proofs/handover

// A year's revenue and free money as they would be with the buildings `under_way` open too.
pub data AllOpen { under_way: List<Project>, revenue: Money, free_money: Money }

pub fn AllOpen.free_share(self) -> F64 { share(@free_money, @revenue) }

pub fn AllOpen.free_share_text(self) -> Text { share_text(@free_money, @revenue) }

// Upkeep is paid from free money, so it's no part of this.
pub fn once_all_open(year: Accounts) -> AllOpen {
  claim never panics

  // There's revenue to take a share of. The other bounds are loose, and only rule out overflow.
  claim 0 < result.revenue <= 110_000 and -300_000 <= result.free_money <= 110_000

  building = year.works.filter(works => works.stage == :building)
  earnings = building.sum(works => works.terms.earnings)
  running_costs = building.sum(works => works.terms.running_cost)
  AllOpen {
    under_way: building.map(works => works.project),
    revenue: year.revenue.total() + earnings,
    free_money: year.free_money() + earnings - running_costs,
  }
}
