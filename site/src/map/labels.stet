// Where each stop's name goes, so that it stays clear of the lines and of other names.
import ../city/stops { Stop }

pub table Side | dx: Int | dy: Int | anchor: Literal {
  above        | 0       | -14     | "middle"
  below        | 0       | 23      | "middle"
  left         | -13     | 4       | "end"
  right        | 13      | 4       | "start"
  above_left   | -10     | -12     | "end"
  above_right  | 10      | -12     | "start"
  below_left   | -10     | 22      | "end"
  below_right  | 10      | 22      | "start"
}

pub table side_of(stop: Stop) -> Side {
  :cedar_heights or :schoolhouse or :orchard_row or :tannery or :highfield or :pinecrest => :above
  :southmead or :customs_house => :above
  :stadium or :rose_gardens or :guildhall or :allotments or :iron_bridge => :below
  :westgate or :heath_end or :st_annes or :eastbank => :below
  :library or :museum or :weavers or :fish_market or :ferry_quay or :lighthouse or :arcade => :left
  :container_port              => :left
  :observatory or :central     => :above_left
  :elm_cross or :vicarage or :quarry_road or :gasworks => :above_right
  :old_market                  => :below_left
  :brickfields or :theater or :courthouse or :ropewalk or :foundry_lane or :linden_park => :below_right
  else                         => :right
}

// The stops that are named even on a small map.
pub const landmarks: List<Stop> = [
  :central, :old_market, :elm_cross, :brickfields, :university, :hospital, :highfield, :pinecrest,
  :westgate, :heath_end, :dunes, :lighthouse, :ropewalk, :container_port, :observatory, :courthouse,
  :science_park,
]
