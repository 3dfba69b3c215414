// Ledgers, and parts of them, that many tests start from.
pub const harvest: [u8] = embed "../examples/harvest.csv"

pub const header = "date,event,id,from,to,kg,farmer,protein\n"
pub const first_row = "2026-09-02,deliver,D1,,A,100,Ames,12.5\n"

// Lines 2 to 4 of a ledger, which leave grain in the bins A and B.
pub const two_bins = """
  2026-09-01,deliver,D1,,A,1000,Ames,12
  2026-09-01,deliver,D2,,B,1000,Cho,12
  2026-09-02,ship,T1,A,,500,,

  """
