// How much goes on a page, in any of the lists.
import server/http
import server/store
import ./state { Item, State }

pub type PageSize = Int where 1 <= it <= 200
pub data PageWanted is http.Query { from: Text = "", limit: PageSize = 50 }

// A page's paths add up to no more than this, or it wouldn't fit in memory when the store is full.
// That's enough for the longest page of 1,000-byte paths, and for several of the longest paths.
const max_path_bytes = 200_000

// What one page has left for its paths.
pub type PathBudget { bytes_left: Int }

pub fn PathBudget.new() -> PathBudget { PathBudget { bytes_left: max_path_bytes } }

// Returns false if the page has to end before the entry that has this path.
pub fn PathBudget.spend(edit self, path: Str) -> Bool {
  if path.size > @bytes_left { return false }

  @bytes_left -= path.size
  true
}

// The wanted page of those rows, cut short if its entries' paths are long.
pub fn page<Key: store.SavedKey, Entry: Owned>(
  state: State,
  rows: store.Iter<Text, Item, store.InMemory, store.ByIndex<Key>>,
  wanted: PageWanted,
  to_entry: fn(Text, Item) -> Entry,
  path_of: fn(Entry) -> Str,
) -> store.Page<Entry> {
  // It takes just the ids, since that many rows might not fit in memory.
  ids = rows.page<Text>(wanted.from, wanted.limit, (id, _) => id)
  var entries = List<Entry>(), budget = PathBudget()
  for id in ids.items {
    entry = to_entry(id, state.items.get(id) else panic("the row was just found"))
    if not budget.spend(path_of(entry)) {
      // Only the store can make a cursor, and only at a page's end. So it's asked for this one's.
      shorter = rows.page<Text>(wanted.from, entries.size, (kept, _) => kept)
      return store.Page { items: entries, next: shorter.next }
    }

    entries.push(entry)
  }

  store.Page { items: entries, next: ids.next }
}
