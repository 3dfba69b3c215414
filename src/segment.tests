const day = time.Date.parse("2026-09-01") else panic("it's a date")

fn with_bins(count: Size) -> Segment {
  var segment = Segment.new()
  for _ in 0..count { segment.add_bin() }
  segment.start_day(day)
  segment
}

fn Segment.deliver_with(edit self, bin: Size, kg: Load, protein: F64) -> u16 {
  parcel = @deliver(bin, kg)
  @add_protein(bin, kg, protein)
  parcel
}

test "a parcel ends where its bin is drawn from" {
  var segment = with_bins(2)
  expect segment.deliver_with(0, 10, 12.0) == 0 and segment.deliver_with(1, 5, 9.0) == 1
  segment.move(1, 0, 2)
  expect segment.deliver_with(0, 30, 10.0) == 0 and segment.deliver_with(1, 7, 9.0) == 2
  segment.clean_out(0, 42)
  expect segment.deliver_with(0, 1, 8.0) == 3
  segment.finish()

  expect segment.parcels[0] == Parcel { kg: 40, protein_kg: 420.0, deliveries: 2 }
  expect segment.parcels.map(parcel => Int(parcel.kg)) == [40, 5, 7, 1]
  expect segment.entries == [
    :day(day),
    :deliver(1, 1, 5),
    :move(1, 0, 2),
    :deliver(0, 0, 40),
    :cleanout(0, 0, 42),
    :deliver(3, 0, 1),
    :deliver(2, 1, 7),
  ]
  expect segment.sweepings == [Sweepings { bin: 0, date: day }]
}

test "a shipment's loads from each bin are one draw" {
  var segment = with_bins(2)
  for _ in 0..3 {
    segment.ship(0, 0, 10)
    segment.ship(1, 0, 1)
  }

  expect segment.entries == [:day(day), :ship(0, 0, 30), :ship(1, 0, 3)]
}

test "loads stay apart if anything else touches the bin in between" {
  var segment = with_bins(2)
  segment.ship(0, 0, 10)
  match each(0..6) {
    0 => _ = segment.deliver_with(0, 1, 12.0)
    1 => segment.move(0, 1, 1)
    2 => segment.move(1, 0, 1)
    3 => segment.ship(0, 1, 1)
    4 => segment.weigh_up(0, 50)
    else => segment.clean_out(0, 0)
  }

  segment.ship(0, 0, 20)
  expect segment.entries.size == 4
  expect segment.entries[1] == :ship(0, 0, 10) and segment.entries[3] == :ship(0, 0, 20)
}

test "a sum that can't be counted is refused" {
  var segment = with_bins(2)
  _ = segment.deliver_with(0, Int.max_value(), 12.0)
  expect segment.deliver_with(0, 1, 12.0) fails Refused {}
  segment.ship(1, 0, Int.max_value())
  expect segment.ship(1, 0, 1) fails Refused {}
}

expect "2026-09-01,deliver,D,,A,1,F,9\n".size == least_delivery_bytes
