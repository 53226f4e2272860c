// The names and quantities that the rest of the library is written in.

// Names a forecast, a contract, a link, an invoice or a department. Names are compared exactly.
pub type Name = Text where not it.is_blank(), "can't be blank"

// Money is counted in whole units of the trade's own currency.
pub type Units = Int where it >= 0
pub type Amount = Int where it >= 1

pub type Currency = Text where is_currency_code(it), "must be three capital letters"

fn is_currency_code(text: Str) -> Bool { text.size == 3 and text.bytes.all(c => c is 'A'..='Z') }

// The upper limit is the length of the calendar, from the year 0 to 9999.
pub type Days = Int where 0 <= it <= 3_652_425
pub type Period = Days where it >= 1
