// The values that come in from outside, with their limits. The limits are generous, and keep the
// worth of the largest invoice within what a Money can hold.
import time { Date }
import unicode

// A retailer's or a person's name, as one line with a single space between its words. So a stray
// space doesn't make a second retailer, and a name can't add lines to a letter.
pub type Name { spelling: Text }

pub Name is Shown {
  fn text(self) -> Text { @spelling }
}

pub Name is FromText {
  misfit = "must have 1 to 100 printable characters"
  fn read(text: Str) -> Name? {
    spelling = unicode.words(text).join(" ")
    if spelling.is_blank() or spelling.char_count() > 100 { return none }
    if spelling.char_list().any(c => c.is_unsafe_to_print()) { return none }
    Name { spelling }
  }
}

pub type Note = Text where it.char_count() <= 2000

pub type Percent = Decimal(2)
pub type FeeRate = Percent where 0 <= it <= 100

pub type WindowDays = Int where 1 <= it <= 3650

// Every amount is in the supplier's one currency.
pub type Money = Decimal(2)
pub type Total = Money where it >= 0
pub type Amount = Money where 0 < it <= 1_000_000_000
pub type Price = Money where 0 <= it <= 1_000_000

pub const max_lines = 1000

pub type Units = Int where 1 <= it <= 1_000_000
pub type UnitsOrNone = Int where 0 <= it <= 1_000_000

pub type Day = Date where 2000 <= it.year <= 2999, "must be in the years 2000 to 2999"

// A product's SKU, a promotion's code or a document's number. People type these, so " inv-1" and
// "INV-1" are read as the same code.
pub type Code { spelling: Text }

pub Code is Shown {
  fn text(self) -> Text { @spelling }
}

pub Code is FromText {
  misfit = "must have 1 to 64 printable ASCII characters"
  fn read(text: Str) -> Code? {
    trimmed = text.trim()
    if not (1 <= trimmed.size <= 64 and trimmed.bytes.all(b => b is ' '..='~')) { return none }
    Code { spelling: trimmed.upper_ascii() }
  }
}
