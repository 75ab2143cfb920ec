// The texts that staff type in.

const code_bytes = ascii_set_where(byte => byte is 'a'..='z' | '0'..='9' | '-' | '_')

// What the office calls a report or a company, such as "vat" or "acme-ltd". It's used in paths.
pub type Code = Text
  where 1 <= it.size <= 40 and it.bytes.all(byte => code_bytes.has(byte)),
    "must be 1 to 40 lower-case letters, digits, hyphens or underscores"

pub type Name = Text where it.size <= 300 and not it.is_blank(), "must be 1 to 300 bytes of text"

// Free text, such as a reason or the authority's receipt number.
pub type Remark = Text
  where it.size <= 1_000 and not it.is_blank(), "must be 1 to 1,000 bytes of text"
