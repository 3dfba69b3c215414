// What each weigh-up found, beside how much grain its bin had handled.
import big
import time
import ./history { Finding, Step, findings, handled, held }
import ./places { Places }
import ./weights { Event, Kg }

// `bin` is the bin's number. Grain that's moved back and forth is handled each time, so that sum
// may not fit in an Int.
pub data Weighup { date: time.Date, bin: Size, book: Kg, measured: Kg, handled: i128 }

pub fn Weighup.difference(self) -> Int { @measured - @book }

pub spec fn Weighup.finding(self) -> Finding {
  Finding { bin: @bin, book: @book, measured: @measured, handled: @handled }
}

// A percentage of any size, with two decimals.
pub data Percent { hundredths: big.Nat }

pub Percent is Shown, FromText {
  misfit = "must be digits, with a point and one or two decimals if wanted"

  fn text(self) -> Text {
    digits = @hundredths.decimal().pad_start(3, '0')
    "{digits[..digits.size - 2]}.{digits[digits.size - 2..]}"
  }

  fn read(text: Str) -> Percent? {
    (whole, rest) = text.cut('.')
    decimals = rest else "0"
    if whole.is_empty() or not (1 <= decimals.size <= 2) { return none }
    digits = "{whole}{decimals.pad_end(2, '0')}"
    Percent { hundredths: try big.Nat.parse_decimal(digits, digits.size) }
  }
}

// Whether the difference, either way, is more than this much of what the bin handled.
pub fn Weighup.is_over(self, limit: Percent) -> Bool {
  claim result
    == (max(@measured - @book, @book - @measured) * 100 * 100 > limit.hundredths.value() * @handled)

  allowed = limit.hundredths.to_integer().mul(big.Integer.from_i128(@handled))
  big.Integer.from_i128(i128(@difference().abs()) * 10_000).compare(allowed) > 0
}

pub type Logbook {
  pub readonly all: List<Weighup> = [],
  pub readonly steps: ProofOnly<List<Step>> = proof_only([]),  // All that it has been given.
  handled: List<i128> = [],                                    // So far, by each bin's number.
}
  claim @all.map(weighup => weighup.finding()) == findings(@steps)
  claim every bin: Size { (@handled.get(bin) else 0) == handled(@steps, :bin(bin)) }

pub fn Logbook.new() -> Logbook {
  claim result.steps.is_empty()

  Logbook {}
}

// `book` is what a weigh-up's bin held just before it.
pub fn Logbook.add(edit self, event: Event, book: Kg, date: time.Date, known: Places) {
  proved require known.allows(event)
  proved require if event is :weighup(bin, _) { book == held(@steps, known.spot(bin)) }

  claim @steps == old @steps + [known.step(event)]

  @handled.grow_to(known.bins.size, 0)
  match event {
    :deliver(_, bin, kg) => @handled[known.all[bin].number] += kg
    :transfer(from, to, kg) => {
      if from != to and known.all[to].kind is :bin { @handled[known.all[to].number] += kg }
    }
    :cleanout(bin, _, _) => @handled[known.all[bin].number] = 0
    :weighup(id, measured) => {
      bin = known.all[id].number
      @all.push(Weighup { date, bin, book, measured, handled: @handled[bin] })
      @handled[bin] = measured
    }
  }

  @steps = proof_only(@steps + [known.step(event)])
}
