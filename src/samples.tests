// Ledgers, and parts of them, that many tests start from.
pub const harvest: [u8] = embed "../examples/harvest.csv"

pub const header = "date,event,id,from,to,kg,farmer,protein\n"
pub const first_row = "2026-09-02,deliver,D1,,A,100,Ames,12.5\n"
