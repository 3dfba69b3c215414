// Simplifies deliveries' names, quickly enough for a million of them.
//
// It gives a name's *decomposed* form, which is `look_alikes.simplified` with each accent as a
// character of its own. So it's the same for just the same names. But nothing in it combines with a
// byte of visible ASCII, and so it can be put together from the forms of the name's parts.
import unicode
import ./look_alikes
import ./names { Span }
import ./serials { Serial }
import ./visible { is_visible_ascii }

pub type Simplifier {
  form: List<u8> = [],
  // The forms of the runs between bytes of visible ASCII, which are slow to work out but seldom
  // new.
  runs: Map<List<u8>, Text> = Map(),
  // What came before the last name's ending of visible ASCII, such as "Ticket ". The next usually
  // shares it.
  stem: List<u8> = [],
  stem_serial: Serial = (0, 0),
}

pub fn Simplifier.new() -> Simplifier { Simplifier {} }

pub fn Simplifier.decomposed(edit self, name: [u8]) -> edit [u8] {
  @form.grow_to(name.size, 0)
  var at = 0, size = 0
  while at < name.size {
    byte = name[at]
    if byte < 0x80 {
      @form[size] = byte.lower_ascii()
      if is_visible_ascii(byte) { size += 1 }
      at += 1
    } else {
      rest = name[at..]
      run = rest[..rest.find_where(next => is_visible_ascii(next)) else rest.size]
      run_form = @runs.get_or_insert_by(run, () => decompose_slowly(run))
      @form.grow_to(size + run_form.size + name.size, 0)
      @form[size..size + run_form.size].copy_from(run_form)
      size += run_form.size
      at += run.size
    }
  }

  @form[..size]
}

fn decompose_slowly(run: [u8]) -> Text {
  unicode.nfd(look_alikes.simplified(run.utf8() else panic("names are UTF-8")))
}

pub inline fn Simplifier.serial(edit self, text: [u8], name: Span) -> Serial {
  require name.size > 0

  last = if name.size < 8 {
    text.load_be64(name.start) >> (64 - 8 * name.size)
  } else {
    text.load_be64(name.start + name.size - 8)
  }

  ending = visible_ending(last)
  if ending == name.size { return (0, lower_word(last)) }

  stem = name.of(text)[..name.size - ending]
  if stem != @stem { @set_stem(stem) }
  if ending == 0 { return @stem_serial }
  (high, low) = @stem_serial
  if ending == 8 { return (low, lower_word(last)) }
  bits = 8 * ending
  (
    (high <<% bits) | (low >> (64 - bits)),
    (low <<% bits) | lower_word(last & ~(u64.max_value() <<% bits)),
  )
}

fn Simplifier.set_stem(edit self, stem: [u8]) {
  var high: u64 = 0, low: u64 = 0
  for byte in @decomposed(stem).last_items(16) {
    (high, low) = ((high <<% 8) | (low >> 56), (low <<% 8) | u64(byte))
  }

  @stem_serial = (high, low)
  @stem.clear()
  @stem.extend(stem)
}

const ones: u64 = 0x0101_0101_0101_0101

// Counts the bytes of visible ASCII at the low end of a word.
inline fn visible_ending(word: u64) -> Int {
  (((word -% 0x21 * ones) | (word +% ones) | word) & (0x80 * ones)).trailing_zeros() / 8
}

// Puts a word of ASCII in lower case.
inline fn lower_word(word: u64) -> u64 {
  capitals = (word +% (0x80 - 0x41) * ones) & ~(word +% (0x7f - 0x5a) * ones) & (0x80 * ones)
  word | (capitals >> 2)
}
