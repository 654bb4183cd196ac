// Searching the trash by name, a page at a time. It walks the deletions from the newest, and each
// one from its own item down, taking a folder's items in the order of their ids. Nothing joins a
// deletion or moves inside one, so whatever is still there keeps its place in that order.
//
// A *way* is a place in the walk: a deletion's id, and then the ids that lead down from its item.
// It still says where to go on once any of those have been restored or erased.
import codec
import sha256
import ./names
import ./paging { PathBudget }
import ./state { Item, State }
import ./trash { Trashed }

// A page ends once it has looked at this many items, so that no size of trash makes it too slow.
const usual_visits = 20_000

// It isn't a whole Part, since a page of those wouldn't fit in memory when the store is full.
pub data Hit { deletion_id: Text, item_id: Text }

pub data Page { hits: List<Hit>, next: Text? }

// `from` is "", or the `next` of the page before.
pub fn page(state: State, text: Str, from: Str, limit: Int, visits: Int = usual_visits) -> Page {
  require limit > 0, visits > 0  // or the next page would start where this one did

  // It finds nothing that's live or erased, and nothing but matches.
  claim result.hits.size <= limit
  claim every hit in result.hits { is_match(state, hit, names.search_key(text)) }

  var search = Search { key: names.search_key(text), limit, visits_left: visits }
  start = read_cursor(search.key, from)
  var deletions = trash.rows(state)
  if start.first() is some(newest) { deletions = deletions.through(newest) }

  for row in deletions.reversed() {
    whole = trash.of_row(state, row.key(), row.value())
    id = whole.deletion.id
    if search.visit(state, whole, whole.item_id, whole.item, below(start, id)) is some(stop) {
      return Page { hits: search.found, next: cursor(search.key, [id] + stop) }
    }
  }

  Page { hits: search.found, next: none }
}

type Search {
  key: Text,
  limit: Int,
  visits_left: Int,
  found: List<Hit> = [],
  budget: PathBudget = PathBudget(),
}

spec fn is_match(state: State, hit: Hit, key: Str) -> Bool {
  trash.holds(state, hit.deletion_id, hit.item_id)
    and state.items.row(hit.item_id) is some(item)
    and names.key(item.name).contains(key)
}

spec fn Search.has_only_matches(self, state: State) -> Bool {
  @found.size <= @limit and every hit in @found { is_match(state, hit, @key) }
}

// Looks at the item and all inside it, but not at what comes before `start`. If the page ends in
// there, it returns where the next one starts. Both of those lead down from this item.
fn Search.visit(
  edit self,
  state: State,
  whole: Trashed,
  id: Str,
  item: Item,
  start: [Text],
) -> List<Text>? {
  proved require trash.marks(state, whole.deletion.id, whole.item_id)
  proved require identical(state.items.row(id), some(item)), @has_only_matches(state)
  claim @key == old @key and @limit == old @limit and @has_only_matches(state)

  // An earlier deletion has a turn of its own, but there can be any number to pass.
  is_held = id == whole.item_id or item.is_attached()
  if start.is_empty() {
    if @visits_left == 0 { return [] }
    @visits_left -= 1

    if is_held and names.key(item.name).contains(@key) {
      part = trash.part_of(state, whole, id) else panic("the walk stays in the deletion")
      if @found.size == @limit or not @budget.spend(part.path) { return [] }
      @found.push(Hit { deletion_id: whole.deletion.id, item_id: id })
    }
  }

  if not (is_held and item.is_folder()) { return none }

  for row in state.items.all_with_key(it => it.parent, id).from(start.first() else "") {
    invariant @key == old @key and @limit == old @limit and @has_only_matches(state)

    child = row.key()

    // allow(may-not-terminate): a deletion's folders were live together, so at most 100 deep
    if @visit(state, whole, child, row.value(), below(start, child)) is some(stop) {
      return [child] + stop
    }
  }

  none
}

// The rest of the way, if it leads through `id`.
fn below(way: [Text], id: Str) -> [Text] {
  if way.first() == id { way[1..] } else { [] }
}

// ## Cursors

// It begins with a checksum, since one that's damaged or is for another text might skip matches.
fn cursor(key: Str, way: [Text]) -> Text {
  ids = way.join(".")
  "{codec.hex(sha256.sha256("{ids} {key}")[..4])}.{ids}"
}

// As in other lists, anything but a cursor of this search's gets the first page.
fn read_cursor(key: Str, text: Str) -> List<Text> {
  way = text.split('.').map(id => "{id}")[1..]
  if text == cursor(key, way) { way } else { [] }
}
