// The store's terms: what a shift earns, how large the discount is, and which brands it leaves out.
import json { Json }
import unicode

// One price or one shift's earnings, in cents. The limit is $100,000.
pub type Price = Int where 0 <= it <= 10_000_000
pub type Percent = Int where 0 <= it <= 100

pub type Label = Text
  where 1 <= it.size <= 200 and not unicode.trim(it).is_empty(),
    "must have 1 to 200 bytes, and not be blank"

pub data Terms { percent: Percent, per_shift: Price }

pub data Policy is Json { general: Terms, workwear: Terms, excluded_brands: List<Label> }

const dot_above: Char = '\u{307}'

fn is_unseen(c: Char) -> Bool {
  c.is_space() or unicode.is_default_ignorable(c) or unicode.category(c) is :control
}

fn plain_form(c: Char) -> Char {
  if c == 'ı' { return 'i' }
  if c is '‘' | '’' | 'ʼ' | '`' { return '\'' }
  if unicode.category(c) is :dash_punctuation { '-' } else { c }
}

// Case, spacing and typography don't make a different brand, so "LE COQ" is the same as "LeCoq",
// and "Levi’s" as "Levi's". I, İ, ı and i are all one letter, since Turkish pairs them differently.
fn brand_key(brand: Str) -> Text {
  var plain = "", is_on_i = false

  // NFKD would turn a ´ that's typed as an apostrophe into an accent.
  for c in unicode.nfkd(brand.replace("´", "'")).chars {
    // An İ is now an I and a dot, which may have other accents between them.
    if is_unseen(c) or (is_on_i and c == dot_above) { continue }
    is_on_i = c is 'I' | 'i' | 'ı' or (is_on_i and unicode.category(c) is :nonspacing_mark)
    plain.push_char(plain_form(c))
  }

  unicode.name_key(plain)
}

// Which of a worker's two allowances an item draws on.
pub type Pot = general | workwear

pub data StaffRate is Json { pot: Pot, percent: Percent }

// A policy that's ready for looking up many items.
pub type Rates { general: Percent, workwear: Percent, excluded: Set<Text> }

pub fn Policy.rates(self) -> Rates {
  Rates {
    general: @general.percent,
    workwear: @workwear.percent,
    excluded: Set.of(@excluded_brands.map(brand => brand_key(brand))),
  }
}

pub fn Rates.excludes(self, brand: Str) -> Bool { @excluded.has(brand_key(brand)) }

// Returns none if the brand is excluded.
pub fn Rates.for_item(self, brand: Str, is_workwear: Bool) -> StaffRate? {
  if @excludes(brand) { return none }
  if is_workwear { return StaffRate { pot: :workwear, percent: @workwear } }
  StaffRate { pot: :general, percent: @general }
}

// An item has no rate just when the policy lists its brand, in any spelling that has the same key.
// Otherwise it has the policy's percentage for its own allowance.
pub proof fn rates_follow_the_policy(policy: Policy, brand: Label, is_workwear: Bool) {
  spec rate = policy.rates().for_item(brand, is_workwear)
  claim (rate is none) == policy.rates().excludes(brand)
  claim if policy.excluded_brands.has(brand) { rate is none }
  claim (rate is none)
    == policy.excluded_brands.any(listed => brand_key(listed) == brand_key(brand))
  claim if rate is some(found) {
    found
      == if is_workwear {
        StaffRate { pot: :workwear, percent: policy.workwear.percent }
      } else {
        StaffRate { pot: :general, percent: policy.general.percent }
      }
  }
}

test "an item's rate depends on its brand and on whether it's workwear" {
  rates = Policy {
    general: Terms { percent: 30, per_shift: 0 },
    workwear: Terms { percent: 50, per_shift: 0 },
    excluded_brands: ["Hermès Paris"],
  }.rates()

  expect rates.for_item("Acme", false) == StaffRate { pot: :general, percent: 30 }
  expect rates.for_item("Acme", true) == StaffRate { pot: :workwear, percent: 50 }
  spelling = each("Hermès Paris", "HERMÈS PARIS", " hermès  paris ", "Herme\u{300}s Paris")
  expect rates.for_item(spelling, each(false, true)) is none
}

test "no kind of space makes a different brand" {
  space = each("", " ", "\t", "\u{a0}", "\u{2009}", "\u{202f}", "\u{3000}")
  expect brand_key("Le{space}Coq") == brand_key("le coq")
  expect brand_key("Le{space}Coq") != brand_key("le coque")
}

fn chars_with(property: Str) -> List<Char> {
  ranges = unicode.property_ranges(property) else panic("Unicode has that property")
  var found = List<Char>()
  for range in ranges.chunks(2) {
    for code in range[0]..=range[1] { found.push(Char.of(u32(code)) else panic("it's a Char")) }
  }

  found
}

test "nothing that can't be seen makes a different brand, wherever it is" {
  (before, after) = each(("", "Hermès"), ("Herme", "\u{300}s"), ("Hermès", ""))
  for unseen in chars_with(each("Default_Ignorable_Code_Point", "White_Space", "Cc")) {
    expect brand_key("{before}{unseen}{after}") == brand_key("Hermès")
  }
}

test "the style of a letter, a dash or an apostrophe doesn't make a different brand" {
  for plain in '!'..='~' {
    full_width = Char.of(u32(plain) + 0xfee0) else panic("ASCII has a full-width form")
    expect brand_key("A{full_width}") == brand_key("A{Char(plain)}")
  }

  for dash in chars_with("Pd") { expect brand_key("Ray{dash}Ban") == brand_key("Ray-Ban") }
  for mark in "‘’ʼ`´".chars { expect brand_key("Levi{mark}s") == brand_key("Levi's") }
}

test "any other letter, digit or sign does make a different brand" {
  for extra in '!'..='~' { expect brand_key("Lux{Char(extra)}") != brand_key("Lux") }
  expect brand_key("Hermes") != brand_key("Hermès") and brand_key("無印") != brand_key("良品")
}

test "no letter makes a different brand in its other case" {
  for letter in chars_with("Cased") {
    brand = "a{letter}b"
    expect brand_key(unicode.upper(brand)) == brand_key(brand)
    expect brand_key(unicode.lower(brand)) == brand_key(brand)
  }
}

test "the four kinds of i are one letter, under any accent and however they're encoded" {
  letter = each("I", "İ", "ı", "I\u{307}", "i\u{307}", "I\u{200b}\u{307}", "Ｉ", "𝚤")
  expect brand_key("Mav{letter}") == brand_key("Mavi")
  for accent in chars_with("Mn").filter(mark => mark != '\u{307}' and not is_unseen(mark)) {
    brand = "Mav{letter}{accent}"
    expect brand_key(brand) == brand_key("Mavi{accent}") and brand_key(brand) != brand_key("Mavi")
    expect brand_key(unicode.nfc(brand)) == brand_key(brand)
  }
}

test "a dot on any other letter does make a different brand" {
  for letter in 'a'..='z' {
    is_same = brand_key("i{Char(letter)}\u{307}") == brand_key("i{Char(letter)}")
    expect is_same == (letter == 'i')
  }
}
