// Every list is sent in pages of the same shape.

import json { Json }
import server/http
import server/store

pub type PageSize = Int where 1 <= it <= 1000
pub data Paging is http.Query { from: Text = "", limit: PageSize = 100 }

// `next` is the `from` of the following page, and is left out of the last one.
pub data Listed<T> { items: List<T>, next: Text? }
pub Listed<T: Json> is Json

pub fn Listed.of<T: Owned>(take page: store.Page<T>) -> Listed<T> {
  Listed { items: page.items, next: page.next }
}
