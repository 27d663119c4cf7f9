// The bus stops of Alder Bay, a made-up town, and the distances between them.

// Positions are on the map's grid, which starts in the north-west corner.
pub const meters_per_unit = 6

pub table Stop   | label: Str       | x: Int | y: Int {
  allotments     | "Allotments"     | 230    | 530
  arcade         | "Arcade"         | 720    | 315
  brickfields    | "Brickfields"    | 320    | 530
  cedar_heights  | "Cedar Heights"  | 60     | 210
  central        | "Central"        | 490    | 360
  container_port | "Container Port" | 930    | 575
  courthouse     | "Courthouse"     | 490    | 445
  customs_house  | "Customs House"  | 585    | 445
  dunes          | "Dunes"          | 180    | 670
  east_pier      | "East Pier"      | 720    | 610
  eastbank       | "Eastbank"       | 680    | 360
  elm_cross      | "Elm Cross"      | 320    | 210
  ferry_quay     | "Ferry Quay"     | 490    | 605
  fish_market    | "Fish Market"    | 490    | 525
  foundry_lane   | "Foundry Lane"   | 780    | 360
  gasworks       | "Gasworks"       | 800    | 445
  guildhall      | "Guildhall"      | 405    | 360
  heath_end      | "Heath End"      | 70     | 600
  highfield      | "Highfield"      | 170    | 60
  hospital       | "Hospital"       | 850    | 290
  iron_bridge    | "Iron Bridge"    | 580    | 360
  larkhill       | "Larkhill"       | 925    | 215
  library        | "Library"        | 320    | 295
  lighthouse     | "Lighthouse"     | 425    | 670
  linden_park    | "Linden Park"    | 490    | 210
  marina         | "Marina"         | 720    | 530
  mill_bridge    | "Mill Bridge"    | 555    | 295
  museum         | "Museum"         | 490    | 295
  observatory    | "Observatory"    | 640    | 210
  old_market     | "Old Market"     | 320    | 360
  orchard_row    | "Orchard Row"    | 140    | 360
  pinecrest      | "Pinecrest"      | 415    | 50
  quarry_road    | "Quarry Road"    | 245    | 135
  reservoir      | "Reservoir"      | 490    | 125
  ropewalk       | "Ropewalk"       | 720    | 445
  rose_gardens   | "Rose Gardens"   | 405    | 210
  saltmarsh      | "Saltmarsh"      | 250    | 600
  schoolhouse    | "Schoolhouse"    | 235    | 210
  science_park   | "Science Park"   | 795    | 55
  shipyard       | "Shipyard"       | 865    | 510
  southmead      | "Southmead"      | 140    | 530
  st_annes       | "St Anne's"      | 795    | 285
  stadium        | "Stadium"        | 150    | 210
  tannery        | "Tannery"        | 230    | 360
  theater        | "Theater"        | 405    | 445
  university     | "University"     | 720    | 130
  vicarage       | "Vicarage"       | 720    | 210
  weavers        | "Weavers"        | 320    | 445
  westgate       | "Westgate"       | 70     | 430
}

// The rules compare squared distances, which are whole numbers, so no rounding can move a stop
// into or out of walking distance.
pub fn squared_meters(from: Stop, to: Stop) -> Int {
  east = (to.x - from.x) * meters_per_unit
  south = (to.y - from.y) * meters_per_unit
  east * east + south * south
}

pub fn are_within(meters: Int, from: Stop, to: Stop) -> Bool {
  squared_meters(from, to) <= meters * meters
}

// This is rounded up, so that a walk that's over a limit is never shown as meeting it.
pub fn meters_between(from: Stop, to: Stop) -> Int {
  F64(squared_meters(from, to)).sqrt().ceil().to_int() else panic("the town isn't that large")
}
