// The bounds on the prices, percentages and names that requests send and rows keep.
import unicode

// One price or one shift's earnings, in cents. The limit is $100,000.
pub type Price = Int where 0 <= it <= 10_000_000
pub type Percent = Int where 0 <= it <= 100

pub type Label = Text
  where 1 <= it.size <= 200 and not unicode.trim(it).is_empty(),
    "must have 1 to 200 bytes, and not be blank"
