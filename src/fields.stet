// The sizes of what people may store and ask for.
import server/owned

pub type Name = Text where 1 <= it.char_count() <= 200
pub type Body = Text where it.size <= 50_000

pub type Money = Decimal(2)
pub type Price = Money where 0 <= it <= 1_000_000_000_000

// Reads a list's `after` and `limit` from the query string.
pub type Paging = owned.Wanted<100>
