// Prices, which are checked as they were written. A Turkish seller's 18.500 means 18,500 lira, and
// once it's a number, nothing tells it from 18.50.
import json { Json }

pub type Lira = Decimal(2)
pub type Price = Amount where it.lira > 0, "has to be more than 0"

// Other modules can only get one by reading it.
pub type Amount { pub readonly lira: Lira }

pub Amount is Equal

pub Amount is StandIn {
  rejection = "isn't a valid amount of lira"

  fn stand_in(self) -> Unambiguous {
    :bare(json.Number.of(@lira.text()) else panic("a decimal is a JSON number"))
  }

  fn from_stand_in(take written: Unambiguous) -> Amount? {
    Amount { lira: try json.try_decode<Lira>(json.encode(written)) }
  }
}

type Written = bare(json.Number) | quoted(Text)

pub Written is Json { tag = :untagged }

type Unambiguous = Written where it.places() <= 2, "must have at most 2 digits after the point"

fn Written.places(self) -> Int {
  text: Str = match self {
    :bare(number) => number.source
    :quoted(number) => number
  }

  fraction = text.cut('.').1 else return 0
  fraction.bytes.find_where(byte => not byte.is_digit()) else fraction.size
}
