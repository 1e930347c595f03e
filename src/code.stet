// A contract's id, or a product line's name. It goes in paths and in the ledger's CSV, so it can't
// hold anything that a spreadsheet would run as a formula.
pub type Code = Text
  where is_code(it),
    "must be 1 to 100 letters, digits, dots, dashes or underscores, and begin with a letter or digit"

fn is_code(text: Str) -> Bool {
  1 <= text.size <= 100
    and (text[0].is_letter() or text[0].is_digit())
    and text.bytes.all(byte => byte.is_letter() or byte.is_digit() or byte is '.' | '-' | '_')
}
