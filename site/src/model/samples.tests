// Values that several files' tests start from.
import ./clock { HoursAhead, IslandTime, Margin, PortCall, ShipTime }

pub fn island_time(hour: Int, minute: Int = 0) -> IslandTime {
  IslandTime { minutes: hour * 60 + minute }
}

pub fn port_call(
  ashore: Str,
  aboard: Str,
  hours_ahead: HoursAhead = 0,
  margin: Margin = 60,
) -> PortCall {
  PortCall {
    ashore: ShipTime.from_field(ashore) else panic("not a time"),
    aboard: ShipTime.from_field(aboard) else panic("not a time"),
    hours_ahead,
    margin,
  }
}
