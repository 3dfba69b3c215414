// The terms that the forward pass's proof uses.
part of trace

spec fn are_within_contact(contents: [Content]) -> Bool {
  every content in contents { content.is_within_contact() }
}

// Whether each bin and outlet has just the contacts that these steps give it.
spec fn are_after(
  steps: [history.Step],
  parcel: ParcelId,
  bins: [Content],
  outlets: [Content],
) -> Bool {
  (every number, bin in bins {
    bin.is_contact == could_hold(steps, :parcel(parcel), :bin(number))
  })
    and every id, outlet in outlets {
      outlet.is_contact == could_hold(steps, :parcel(parcel), :outlet(id))
    }
}

// Whether the `first` rows and the `last` have been cleared, and the others are as they were.
spec fn are_cleared(was: [Content; width], rows: [Content; width], first: Int, last: Int) -> Bool {
  every at, row in rows {
    identical(row, if at < first or at >= width - last { Content {} } else { was[at] })
  }
}

// Whether the `named` bins have taken their rows' contacts, and the others are as they were.
spec fn are_replaced(
  named: [u32],
  rows: [Content; width],
  was: [Content],
  bins: [Content],
) -> Bool {
  bins.size == was.size
    and named.size <= width
    and (every at, bin in named {
      bin < bins.size and bins[bin].is_contact == rows[at].is_contact
    })
    and every number, bin in bins {
      bin.is_contact == was[number].is_contact or any own in named { own == number }
    }
}

// Whether the `named` outlets have gained their rows' contacts, and the others are as they were.
spec fn are_added(
  named: [u32],
  rows: [Content; width],
  was: [Content],
  outlets: [Content],
) -> Bool {
  outlets.size == was.size
    and named.size <= width
    and (every at, id in named {
      id < outlets.size
        and outlets[id].is_contact == (was[id].is_contact or rows[width - 1 - at].is_contact)
    })
    and every id, outlet in outlets {
      outlet.is_contact == was[id].is_contact or any own in named { own == id }
    }
}
