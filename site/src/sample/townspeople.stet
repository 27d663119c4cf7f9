// Who lives in Alder Bay, where they go, and when.
import ../city/stops { Stop }

// Times are in minutes. People set out around `leaves` and stay for about `stays`, and `spread` is
// the standard deviation of both. Each considers `choices` places, and goes to the handiest.
pub table Crowd  | people: Int | leaves: Int | stays: Int | spread: Int | choices: Int {
  office_workers | 2700        | 470         | 530        | 36          | 3
  students       | 750         | 555         | 380        | 85          | 1
  early_nurses   | 260         | 375         | 500        | 30          | 1
  late_nurses    | 200         | 800         | 480        | 30          | 1
  dockers        | 330         | 375         | 510        | 38          | 1
  pupils         | 120         | 465         | 430        | 18          | 1
  shoppers       | 1200        | 730         | 110        | 125         | 4
  night_owls     | 520         | 1135        | 170        | 55          | 2
  wanderers      | 600         | 760         | 200        | 170         | 3
}

const suburbs: List<Stop> = [
  :westgate, :orchard_row, :tannery, :highfield, :quarry_road, :cedar_heights, :elm_cross,
  :pinecrest, :reservoir, :larkhill, :heath_end, :southmead, :saltmarsh, :dunes, :lighthouse,
  :vicarage, :marina, :eastbank, :rose_gardens, :allotments, :gasworks, :foundry_lane,
]

// In these lists, a stop that's named twice is twice as likely.
pub fn Crowd.homes(self) -> List<Stop> {
  match self {
    :students => [
      :highfield, :highfield, :quarry_road, :weavers, :southmead, :eastbank, :marina, :tannery,
      :lighthouse, :linden_park,
    ]
    :early_nurses | :late_nurses => [
      :saltmarsh, :saltmarsh, :saltmarsh, :southmead, :southmead, :orchard_row, :cedar_heights,
      :pinecrest, :east_pier,
    ]
    :dockers => [
      :westgate, :westgate, :westgate, :larkhill, :larkhill, :weavers, :brickfields, :ropewalk,
    ]
    :wanderers => Stop.all.list()
    else => suburbs
  }
}

pub fn Crowd.places(self) -> List<Stop> {
  match self {
    :office_workers => [
      :central, :central, :central, :central, :guildhall, :guildhall, :courthouse, :old_market,
      :science_park, :iron_bridge, :customs_house, :mill_bridge, :museum,
    ]
    :students => [:university, :university, :university, :university, :science_park, :library]
    :early_nurses | :late_nurses => [:hospital]
    :dockers => [:container_port, :container_port, :container_port, :shipyard]
    :pupils => [:schoolhouse]
    :shoppers => [
      :old_market, :old_market, :central, :central, :arcade, :fish_market, :library, :hospital,
      :linden_park,
    ]
    :night_owls => [:theater, :theater, :stadium, :marina, :ferry_quay, :central]
    :wanderers => Stop.all.list()
  }
}
