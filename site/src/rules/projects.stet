// The buildings that the ministries have asked for, and the terms on which each can be built.
import json { Json }
import ./money { Money }
import ./nation { Ministry }

pub table Project | ministry: Ministry | title: Str            | donor: Str? {
  hospital        | :health            | "Hospital wing"       | "Pacific Health Fund"
  clinic          | :health            | "Outer island clinic" | none
  school          | :education         | "High school"         | "Southern Cross Aid"
  stadium         | :education         | "Games stadium"       | "Friendship Foundation"
  airport         | :transport         | "Airport terminal"    | "Oceania Development Bank"
  seawall         | :transport         | "Seawall"             | "Rising Seas Fund"
  solar           | :utilities         | "Solar farm"          | "Rising Seas Fund"
  water           | :utilities         | "Desalination plant"  | "Southern Cross Aid"
  wharf           | :fisheries         | "Tuna wharf"          | "Oceania Development Bank"
  market          | :fisheries         | "Fish market"         | none
}

pub Project is Json

// The nation pays `local_cost` first, which is the local match if there's a donor. The donor then
// pays an `installment` in each of the `build_years`. The other three are yearly, once it's open.
pub data Terms {
  local_cost: Money,
  installment: Money,
  build_years: Int,
  running_cost: Money,
  upkeep: Money,
  earnings: Money,
}

pub fn Project.terms(self) -> Terms {
  (local_cost, installment, build_years, running_cost, upkeep, earnings) = figures(self)
  Terms { local_cost, installment, build_years, running_cost, upkeep, earnings }
}

// The columns are the fields of Terms, in order.
table figures(project: Project) -> (Money, Money, Int, Money, Money, Money) {
  :hospital => (2.00, 4.00, 2, 1.20, 0.20, 0.00)
  :clinic   => (0.90, 0.00, 1, 0.20, 0.10, 0.00)
  :school   => (1.50, 1.50, 2, 0.55, 0.10, 0.00)
  :stadium  => (0.50, 4.50, 2, 0.90, 0.30, 0.00)
  :airport  => (2.50, 2.50, 3, 0.80, 0.20, 0.35)
  :seawall  => (1.60, 2.40, 1, 0.05, 0.10, 0.00)
  :solar    => (2.40, 3.60, 1, 0.20, 0.10, 0.90)
  :water    => (0.80, 2.20, 1, 0.50, 0.10, 0.00)
  :wharf    => (3.00, 2.50, 2, 0.40, 0.20, 1.30)
  :market   => (1.20, 0.00, 1, 0.10, 0.10, 0.30)
}

// All that the donor has promised.
pub fn Terms.grant(self) -> Money { @installment * @build_years }

// A project has a grant just if it has a donor, and none comes without a local match.
claim every project: Project {
  (project.terms().grant() > 0) == (project.donor is not none) and project.terms().local_cost > 0
}

pub table purpose(project: Project) -> Str {
  :hospital => "Surgery and dialysis at home, in place of a flight abroad."
  :clinic   => "Care for 900 people who are now a day away by boat."
  :school   => "Places for 400 pupils who now leave school at fourteen."
  :stadium  => "Seats for 5,000, and a turn at hosting the regional games."
  :airport  => "Room for a second airline, which would pay landing fees."
  :seawall  => "Keeps the king tides out of 300 homes."
  :solar    => "Sells power that is now made from imported diesel."
  :water    => "Drinking water through a drought."
  :wharf    => "Lets the tuna fleet unload here, and pay port fees."
  :market   => "Ice and stalls for the village fishers to rent."
}
