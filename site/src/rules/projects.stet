// The buildings that the ministries have asked for. Their terms are in figures.stet.
import json { Json }
import ./nation { Ministry }

pub table Project | ministry: Ministry | title: Str            | donor: Str? {
  hospital        | :health            | "Hospital wing"       | "Pacific Health Fund"
  clinic          | :health            | "Outer island clinic" | none
  school          | :education         | "High school"         | "Southern Cross Aid"
  stadium         | :education         | "Games stadium"       | "Friendship Foundation"
  airport         | :transport         | "Airport terminal"    | "Oceania Development Bank"
  seawall         | :transport         | "Seawall"             | "Rising Seas Fund"
  solar           | :utilities         | "Solar farm"          | "Rising Seas Fund"
  water           | :utilities         | "Desalination plant"  | "Southern Cross Aid"
  wharf           | :fisheries         | "Tuna wharf"          | "Oceania Development Bank"
  market          | :fisheries         | "Fish market"         | none
}

pub Project is Json

pub table purpose(project: Project) -> Str {
  :hospital => "Surgery and dialysis at home, in place of a flight abroad."
  :clinic   => "Care for 900 people who are now a day away by boat."
  :school   => "Places for 400 pupils who now leave school at fourteen."
  :stadium  => "Seats for 5,000, and a turn at hosting the regional games."
  :airport  => "Room for a second airline, which would pay landing fees."
  :seawall  => "Keeps the king tides out of 300 homes."
  :solar    => "Sells power that is now made from imported diesel."
  :water    => "Drinking water through a drought."
  :wharf    => "Lets the tuna fleet unload here, and pay port fees."
  :market   => "Ice and stalls for the village fishers to rent."
}
