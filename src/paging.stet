// The query and the reply of a route that lists things a page at a time.
import json { Json }
import server/http
import server/store

type PageSize = Int where 1 <= it <= 100

pub data Wanted is http.Query { from: Text = "", limit: PageSize = 20 }

// `next` is the `from` of the following page, if there is one.
pub data Page<T> { items: List<T>, next: Text? }
pub Page<T: Json> is Json

pub fn reply<T: Owned>(take page: store.Page<T>) -> Page<T> {
  Page { items: take page.items, next: page.next }
}
