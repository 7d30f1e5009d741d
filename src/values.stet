// The simple values that the API takes. Each is checked against its range as it comes in.

pub type Name = Text where 1 <= it.char_count() <= 100 and not it.is_blank()
