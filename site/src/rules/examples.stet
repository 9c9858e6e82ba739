// Plans to start from and to compare with.
import ./plan { Plan, plan_of }
import ./shelf { Budget, Shelf }

// This is on the desk at the first visit. It looks affordable, and gets tighter every year.
pub fn ministers_draft() -> Plan {
  plan_of([
    (0, :fund(:hospital, 2.00)),
    (0, :fund(:stadium, 0.50)),
    (0, :fund(:clinic, 0.90)),
    (0, :hire(:health, 3)),
    (0, :hire(:education, 3)),
    (1, :fund(:school, 1.50)),
    (1, :fund(:seawall, 1.60)),
    (1, :hire(:health, 4)),
    (1, :maintain(:transport, 60)),
    (2, :fund(:solar, 1.00)),
    (2, :hire(:education, 4)),
    (2, :maintain(:transport, 40)),
    (3, :maintain(:transport, 30)),
    (3, :maintain(:utilities, 40)),
  ])
}

fn every_gift() -> Plan {
  plan_of([
    (0, :fund(:stadium, 0.50)),
    (0, :fund(:hospital, 2.00)),
    (0, :fund(:water, 0.80)),
    (1, :fund(:airport, 2.50)),
    (1, :fund(:school, 1.50)),
    (2, :fund(:seawall, 1.60)),
    (3, :fund(:solar, 2.40)),
    (4, :fund(:wharf, 3.00)),
  ])
}

fn earn_first() -> Plan {
  plan_of([
    (0, :fund(:solar, 2.40)),
    (0, :fund(:wharf, 1.60)),
    (1, :fund(:wharf, 1.40)),
    (1, :fund(:market, 1.20)),
    (3, :fund(:clinic, 0.90)),
    (3, :hire(:education, 4)),
    (4, :hire(:health, 4)),
  ])
}

pub fn first_shelf() -> Shelf {
  Shelf {
    budgets: [
      Budget { name: "The ministers' draft", plan: ministers_draft() },
      Budget { name: "Take every gift", plan: every_gift() },
      Budget { name: "Earn first", plan: earn_first() },
    ],
  }
}
