// The deliveries of one segment, in 16 bytes each.
import ./names { Packed, Span }
import ./weights { Load }

// The `at`th delivery that a segment has kept. They sort in the ledger's order.
pub data DeliveryId { segment: Size, at: u16 }

// A name of up to 8 bytes is padded with spaces, which no name ends in. A longer one is in
// `long_names`, and its number there follows the byte `long_mark`, which isn't in any UTF-8.
//
// A weight of more than any truck's has a `kg` of 0, and is at the same index in `heavy`. `parcel`,
// `farmer` and `protein` are the segment's own numbers.
pub data Delivery { name: [u8; 8], kg: u16, parcel: u16, farmer: u16, protein: u16 }

const long_mark: u8 = 0xff
const spaces: u64 = 0x2020_2020_2020_2020

// `proteins` has the distinct readings, as percentages. The segment's parcels are those of the
// ledger's from `first_parcel` to `parcel_end`.
pub type Deliveries {
  pub readonly all: List<Delivery> = [],
  heavy: List<Int> = [],
  long_names: Packed = Packed.new(),
  pub farmers: Packed = Packed.new(),
  pub proteins: List<F64> = [],
  pub first_parcel: Size = 0,
  pub parcel_end: Size = 0,
}

pub fn Deliveries.new() -> Deliveries { Deliveries {} }

// Growing the list by doubling would copy it, and leave up to half of it unused.
pub fn Deliveries.reserve(edit self, count: Size) { @all.reserve_exact(count) }
pub fn Deliveries.shrink_to_fit(edit self) { @all.shrink_to_fit() }

pub inline fn Deliveries.count(self) -> Size { @all.size }

pub inline fn Deliveries.push(
  edit self,
  text: [u8],
  name: Span,
  kg: Load,
  parcel: u16,
  farmer: u16,
  protein: u16,
) {
  light_kg = u16.of(kg) else 0
  if light_kg == 0 {
    @heavy.grow_to(@count(), 0)
    @heavy.push(kg)
  }

  var word: u64 = 0
  if 1 <= name.size <= 8 {
    mask = u64.max_value() >> (64 - 8 * name.size)
    word = (text.load_le64(name.start) & mask) | (spaces & ~mask)
  } else {
    word = (u64(@long_names.count()) << 8) | u64(long_mark)
    @long_names.push(name.of(text))
  }

  @all.push(Delivery { name: word.le_bytes(), kg: light_kg, parcel, farmer, protein })
}

pub inline fn Deliveries.kg(self, at: u16) -> Int {
  light_kg = @all[at].kg
  if light_kg != 0 { light_kg } else { @heavy[at] }
}

pub inline fn Deliveries.parcel(self, at: u16) -> Size { @first_parcel + Int(@all[at].parcel) }

pub inline fn Deliveries.name(self, at: u16) -> [u8] {
  word = @all[at].name.load_le64(0)
  if u8.wrap(word) == long_mark { return @long_names.get(Size(word >> 8)) }
  @all[at].name[..8 - (word ^ spaces).leading_zeros() / 8]
}
