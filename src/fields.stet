// The sizes of what people may store.

pub type Name = Text where 1 <= it.char_count() <= 200
pub type Body = Text where it.size <= 50_000
