// Every list is sent a page at a time. A page's `next` is the `from` of the one after it.
import json { Json }
import server/http
import server/store

pub type PageSize = Int where 1 <= it <= 200

pub data Wanted { from: Text = "", limit: PageSize = 50 }
pub Wanted is http.Query

pub data Listing<T> { items: List<T>, next: Text? }
pub Listing<T: Json> is Json { writes_null = true }

pub fn listing<T: Owned>(take page: store.Page<T>) -> Listing<T> {
  store.Page { items, next } = take page
  Listing { items, next }
}
