// What every list takes and returns.
import json { Json }
import server/http
import server/store

pub type PageSize = Int where 1 <= it <= 1_000

pub data Wanted is http.Query { from: Text = "", limit: PageSize = 100 }

// `next` is the `from` of the following page, or null on the last one.
data Listing<T> { items: List<T>, next: Text? }
Listing<T: Json> is Json { writes_null = true }

pub fn respond<T: Json + Owned>(take page: store.Page<T>) -> http.Response {
  http.json_of(200, Listing { items: page.items, next: page.next })
}
