// Tickets are usually numbered in order. While their serials keep rising, no two deliveries can
// look alike, so their names needn't be kept or compared.

// The last 16 bytes of a delivery's decomposed name, as a number. simplifier.stet works it out. No
// name's low word is 0, since a decomposed name isn't empty and has no control characters.
pub type Serial = (u64, u64)

// Whether each serial of a run is above the one before it.
pub type Trend { pub readonly is_rising: Bool = true, first: Serial? = none, last: Serial = (0, 0) }

pub fn Trend.new() -> Trend { Trend {} }

pub inline fn Trend.add(edit self, serial: Serial) {
  if @first is none { @first = serial }
  if serial <= @last { @is_rising = false }
  @last = serial
}

// Adds all the serials of the run that comes next.
pub fn Trend.extend(edit self, later: Trend) {
  @add(later.first else return)
  @is_rising &= later.is_rising
  @last = later.last
}
