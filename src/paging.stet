// The query and the reply of a route that lists things a page at a time.
import json { Json }
import server/http
import server/store

type PageSize = Int where 1 <= it <= 100

pub data Wanted is http.Query { from: Text = "", limit: PageSize = 20 }

// `next` is the `from` of the following page, if there is one.
pub data Page<T> { items: List<T>, next: Text? }
pub Page<T: Json> is Json

pub fn reply<T: Owned>(take page: store.Page<T>) -> Page<T> {
  Page { items: take page.items, next: page.next }
}

// Pages through the numbers from `highest` down to 1. As in the store's lists, a `from` that isn't
// one of theirs gets the first page.
pub fn count_down<T: Owned>(highest: Int, wanted: Wanted, to_item: fn(Int) -> T) -> Page<T> {
  first = if wanted.from.to_int() is some(from) and 1 <= from <= highest { from } else { highest }
  count = min(wanted.limit, first)
  Page {
    items: List.filled_by(count, at => to_item(first - at)),
    next: if count < first { some("{first - count}") } else { none },
  }
}
