// The texts that callers choose.

const code_characters =
  ascii_set_where(c => c is 'a'..='z' | 'A'..='Z' | '0'..='9' | '-' | '_' | '.')

// A SKU, a site's code or a movement's reference. Each can go in a path as it is.
pub type Code = Text
  where is_code(it), "must be 1 to 64 letters, digits, - _ or ., and not start with ."

// A migration adds this site. Every other is a branch.
pub const warehouse_code: Str = "warehouse"

// Postgres can't hold a NUL.
pub type Name = Text
  where 1 <= it.char_count() <= 200 and not it.has('\0'), "must be 1 to 200 characters, with no NUL"

fn is_code(text: Str) -> Bool {
  1 <= text.size <= 64 and not text.starts_with(".") and text.bytes.all(c => code_characters.has(c))
}

expect is_code("PSU-750_v1.2")
expect not is_code(each("", "..", "a/b", "a b", "é"))
