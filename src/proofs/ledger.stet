// Why a Ledger's claims hold.
part of ledger

spec fn Ids.are_in(self, known: Places) -> Bool {
  (every id in @bins { known.is_bin(id) })
    and (every id in @shipments { known.is_outlet(id) })
    and every id in @sweepings { known.is_outlet(id) }
}

spec fn Ids.setting(self, before: Merged, known: Places) -> Setting {
  Setting {
    before,
    bins: @bins.map(id => known.number(id)),
    shipments: @shipments,
    sweepings: @sweepings,
  }
}

// Later entries can't make up for one that breaks a rule.
proof fn refusal_stands(setting: Setting, entries: [Entry], at: Int) {
  require 0 <= at < entries.size

  spec so_far = setting.before.events + setting.events(entries[..at + 1])
  spec all = setting.before.events + setting.events(entries)
  claim intake(so_far) <= intake(all), if balances(all) { balances(so_far) }

  if at + 1 < entries.size {
    earlier = entries[..entries.size - 1]
    refusal_stands(setting, earlier, at)
  }
}
