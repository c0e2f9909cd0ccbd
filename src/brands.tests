test "no kind of space makes a different brand" {
  space = each("", " ", "\t", "\u{a0}", "\u{2009}", "\u{202f}", "\u{3000}")
  expect brand_key("Le{space}Coq") == brand_key("le coq")
  expect brand_key("Le{space}Coq") != brand_key("le coque")
}

fn chars_with(property: Str) -> List<Char> {
  ranges = unicode.property_ranges(property) else panic("Unicode has that property")
  var found = List<Char>()
  for range in ranges.chunks(2) {
    for code in range[0]..=range[1] { found.push(Char.of(u32(code)) else panic("it's a Char")) }
  }

  found
}

test "nothing that can't be seen makes a different brand, wherever it is" {
  (before, after) = each(("", "Hermès"), ("Herme", "\u{300}s"), ("Hermès", ""))
  for unseen in chars_with(each("Default_Ignorable_Code_Point", "White_Space", "Cc")) {
    expect brand_key("{before}{unseen}{after}") == brand_key("Hermès")
  }
}

test "the style of a letter, a dash or an apostrophe doesn't make a different brand" {
  for plain in '!'..='~' {
    full_width = Char.of(u32(plain) + 0xfee0) else panic("ASCII has a full-width form")
    expect brand_key("A{full_width}") == brand_key("A{Char(plain)}")
  }

  for dash in chars_with("Pd") { expect brand_key("Ray{dash}Ban") == brand_key("Ray-Ban") }
  for mark in "‘’ʼ`´".chars { expect brand_key("Levi{mark}s") == brand_key("Levi's") }
}

test "any other letter, digit or sign does make a different brand" {
  for extra in '!'..='~' { expect brand_key("Lux{Char(extra)}") != brand_key("Lux") }
  expect brand_key("Hermes") != brand_key("Hermès") and brand_key("無印") != brand_key("良品")
}

test "no letter makes a different brand in its other case" {
  for letter in chars_with("Cased") {
    brand = "a{letter}b"
    expect brand_key(unicode.upper(brand)) == brand_key(brand)
    expect brand_key(unicode.lower(brand)) == brand_key(brand)
  }
}

test "the four kinds of i are one letter, under any accent and however they're encoded" {
  letter = each("I", "İ", "ı", "I\u{307}", "i\u{307}", "I\u{200b}\u{307}", "Ｉ", "𝚤")
  expect brand_key("Mav{letter}") == brand_key("Mavi")
  for accent in chars_with("Mn").filter(mark => mark != '\u{307}' and not is_unseen(mark)) {
    brand = "Mav{letter}{accent}"
    expect brand_key(brand) == brand_key("Mavi{accent}") and brand_key(brand) != brand_key("Mavi")
    expect brand_key(unicode.nfc(brand)) == brand_key(brand)
  }
}

test "a dot on any other letter does make a different brand" {
  for letter in 'a'..='z' {
    is_same = brand_key("i{Char(letter)}\u{307}") == brand_key("i{Char(letter)}")
    expect is_same == (letter == 'i')
  }
}
