// Which spellings count as the same brand.
import unicode

const dot_above: Char = '\u{307}'

fn is_unseen(c: Char) -> Bool {
  c.is_space() or unicode.is_default_ignorable(c) or unicode.category(c) is :control
}

fn plain_form(c: Char) -> Char {
  if c == 'ı' { return 'i' }
  if c is '‘' | '’' | 'ʼ' | '`' { return '\'' }
  if unicode.category(c) is :dash_punctuation { '-' } else { c }
}

// Case, spacing and typography don't make a different brand, so "LE COQ" is the same as "LeCoq",
// and "Levi’s" as "Levi's". I, İ, ı and i are all one letter, since Turkish pairs them differently.
pub fn brand_key(brand: Str) -> Text {
  var plain = "", is_on_i = false

  // NFKD would turn a ´ that's typed as an apostrophe into an accent.
  for c in unicode.nfkd(brand.replace("´", "'")).chars {
    // An İ is now an I and a dot, which may have other accents between them.
    if is_unseen(c) or (is_on_i and c == dot_above) { continue }
    is_on_i = c is 'I' | 'i' | 'ı' or (is_on_i and unicode.category(c) is :nonspacing_mark)
    plain.push_char(plain_form(c))
  }

  unicode.name_key(plain)
}
