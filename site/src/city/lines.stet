// The bus lines of Alder Bay, and their timetables.
import ./stops { Stop, meters_between }

const bus_meters_a_minute = 240

// A bus leaves each end of a line every `headway` minutes, counting from midnight.
pub table Line | number: Int | label: Str  | headway: Int {
  crosstown    | 1           | "Crosstown" | 10
  ferry        | 2           | "Ferry"     | 15
  market       | 3           | "Market"    | 15
  campus       | 4           | "Campus"    | 10
  northern     | 5           | "Northern"  | 15
  docks        | 6           | "Docks"     | 20
  eastside     | 7           | "Eastside"  | 20
}

fn outbound_stops(line: Line) -> List<Stop> {
  match line {
    :crosstown => [
      :westgate, :orchard_row, :tannery, :old_market, :guildhall, :central, :iron_bridge,
      :eastbank, :foundry_lane, :hospital, :larkhill,
    ]
    :ferry => [
      :pinecrest, :reservoir, :linden_park, :museum, :central, :courthouse, :fish_market,
      :ferry_quay, :lighthouse,
    ]
    :market => [
      :highfield, :quarry_road, :elm_cross, :library, :old_market, :weavers, :brickfields,
      :saltmarsh, :dunes,
    ]
    :campus => [
      :heath_end, :southmead, :allotments, :brickfields, :theater, :central, :mill_bridge,
      :observatory, :university, :science_park,
    ]
    :northern => [
      :cedar_heights, :stadium, :schoolhouse, :elm_cross, :rose_gardens, :linden_park,
      :observatory, :vicarage, :st_annes,
    ]
    :docks => [
      :weavers, :theater, :courthouse, :customs_house, :ropewalk, :gasworks, :shipyard,
      :container_port,
    ]
    :eastside => [:university, :vicarage, :arcade, :ropewalk, :marina, :east_pier]
  }
}

// A route is a line in one direction. A position along it counts its stops from 0.
pub data Route { line: Line, is_outbound: Bool }

// A bus calls at `stop` this many minutes after it sets out.
pub data Call { stop: Stop, minutes: Int }

pub const routes: List<Route> = Line.all.flat_map(line => [line.outbound(), line.inbound()])

const timetables: List<List<Call>> = routes.map(timetable)

fn timetable(route: Route) -> List<Call> {
  var stops = outbound_stops(route.line)
  if not route.is_outbound { stops.reverse() }

  var calls = List<Call>(), minutes = 0
  for position, stop in stops {
    if position > 0 {
      minutes += meters_between(stops[position - 1], stop).ceil_div(bus_meters_a_minute)
    }

    calls.push(Call { stop, minutes })
  }

  calls
}

pub fn Line.outbound(self) -> Route { Route { line: self, is_outbound: true } }

pub fn Line.inbound(self) -> Route { Route { line: self, is_outbound: false } }

pub fn Line.serves(self, stop: Stop) -> Bool { @outbound().position_of(stop) is not none }

// The route's place in `routes`.
pub fn Route.index(self) -> Int {
  Int(@line) * 2 + (if @is_outbound { 0 } else { 1 })
}

pub fn Route.calls(self) -> [Call] { timetables[@index()] }

pub fn Route.stop_at(self, position: Int) -> Stop { @calls()[position].stop }

pub fn Route.position_of(self, stop: Stop) -> Int? {
  @calls().find_where(call => call.stop == stop)
}

pub fn Route.terminus(self) -> Stop { @stop_at(@calls().size - 1) }

pub fn Route.minutes_between(self, from: Int, to: Int) -> Int {
  @calls()[to].minutes - @calls()[from].minutes
}

pub fn lines_at(stop: Stop) -> List<Line> { Line.all.filter(line => line.serves(stop)) }
