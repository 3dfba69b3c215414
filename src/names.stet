// Short texts that are packed together, and a table that numbers them. A ledger has millions of
// cells but few distinct names, so these are made to be looked up without copying a cell.

// Code that reads a cell a word at a time may look this far past its start or its end.
pub const margin = 128

// A cell, as a part of a text that goes on for at least `margin` bytes after it.
pub data Span { start: Int, size: Int }

pub inline fn Span.of(self, text: [u8]) -> [u8] { text[@start..@start + @size] }

// Returns the bytes with a margin after them, for a Span that starts at 0.
pub fn with_margin(bytes: [u8]) -> List<u8> { concat([bytes, [u8(0); margin]]) }

pub type Packed { bytes: List<u8> = [], ends: List<Size> = [0] }

pub fn Packed.new() -> Packed { Packed {} }
pub inline fn Packed.count(self) -> Size { @ends.size - 1 }
pub inline fn Packed.get(self, number: Size) -> [u8] { @bytes[@ends[number]..@ends[number + 1]] }

pub fn Packed.text(self, number: Size) -> Str { @get(number).utf8() else panic("names are UTF-8") }

pub inline fn Packed.push(edit self, name: [u8]) {
  @bytes.extend(name)
  @ends.push(@bytes.size)
}

// A name of up to this many bytes is its own tag, with its size in the top byte. A longer one's tag
// is a hash with the top bit set. So no tag is 0, which marks a free slot.
const short_size = 7

data Slot { tag: u64 = 0, number: Size = 0 }

// Numbers names from 0, in the order that they're added. It's a hash table with linear probing.
pub type Names {
  pub readonly all: Packed = Packed {},
  slots: List<Slot> = List.filled(1 << 8, Slot {}),
  shift: Shift = 64 - 8,
}

type Shift = Int where 8 <= it < 64

pub fn Names.new() -> Names { Names {} }

const multiplier: u64 = 0x9e37_79b9_7f4a_7c15

inline fn is_short(name: Span) -> Bool { 1 <= name.size <= short_size }

inline fn tag_of(text: [u8], name: Span) -> u64 {
  if not is_short(name) { return hash(name.of(text)) | (u64(1) << 63) }
  mask = (u64(1) << (8 * name.size)) - 1
  (text.load_le64(name.start) & mask) | (u64(name.size) << 56)
}

pub inline fn hash(name: [u8]) -> u64 {
  if name.size < 8 { return mixed(name.load_le64_padded()) }
  var state = u64(name.size)
  for at in 0..name.size - 8 by 8 { state = mixed(state ^ name.load_le64(at)) }
  mixed(state ^ name.load_le64(name.size - 8))
}

inline fn mixed(word: u64) -> u64 { (word *% multiplier) ^ word.mul_high(multiplier) }

inline fn Names.first_slot(self, tag: u64) -> Size { Size((tag *% multiplier) >> @shift) }

pub inline fn Names.find(self, text: [u8], name: Span) -> Size? {
  if is_short(name) {
    tag = tag_of(text, name)
    slot = @slots[@first_slot(tag)]
    if slot.tag == tag { return slot.number }
  }

  @search(text, name)
}

fn Names.search(self, text: [u8], name: Span) -> Size? {
  tag = tag_of(text, name)
  var at = @first_slot(tag)
  loop {
    slot = @slots[at]
    if slot.tag == 0 { return none }
    if slot.tag == tag and (is_short(name) or @all.get(slot.number) == name.of(text)) {
      return slot.number
    }

    at = (at + 1) & (@slots.size - 1)
  }
}

// Returns the name's number, and adds it if it's new.
pub fn Names.add(edit self, text: [u8], name: Span) -> Size {
  require name.size > 0

  if @find(text, name) is some(known) { return known }

  // Most slots stay free, since a second probe is a branch that can't be predicted.
  if 4 * @all.count() >= @slots.size { @grow() }
  number = @all.count()
  @all.push(name.of(text))
  @place(Slot { tag: tag_of(text, name), number })
  number
}

fn Names.grow(edit self) {
  old_slots = replace(edit @slots, List.filled(4 * @slots.size, Slot {}))
  @shift -= 2
  for slot in old_slots {
    if slot.tag != 0 { @place(slot) }
  }
}

inline fn Names.place(edit self, slot: Slot) {
  var at = @first_slot(slot.tag)
  while @slots[at].tag != 0 { at = (at + 1) & (@slots.size - 1) }
  @slots[at] = slot
}
