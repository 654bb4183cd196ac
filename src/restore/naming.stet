// Making up a name for what comes back to find its own taken.
part of restore

// Alternatives are tried in order up to this number.
const last_short_number = 1_000

// The item's own name if that's free in `folder`, and otherwise an alternative that is.
fn free_name(state: State, folder: Str, item: Item) -> Name {
  claim state.is_free(folder, result)
  claim if state.is_free(folder, item.name) { result == item.name }

  if tree.child_named(state, folder, item.name) is none { return item.name }

  for number in 1..=last_short_number {
    name = numbered(item, number)
    if tree.child_named(state, folder, name) is none { return name }
  }

  name = numbered(item, free_long_number(state, folder, item))
  if tree.child_named(state, folder, name) is not none { panic("no name sorts in its range") }
  name
}

fn numbered(item: Item, number: Int) -> Name {
  names.alternative(item.name, number, keeps_extension: not item.is_folder())
}

// These numbers all have ten digits, so their names sort as they do, and no folder has that many
// items. Halving a range that has fewer names than numbers leaves one that has too. So this ends
// at a number with no name, in 30 steps, whichever names have been taken.
fn free_long_number(state: State, folder: Str, item: Item) -> Int {
  var low = 1_000_000_000, high = 2_000_000_000
  while high - low > 1 {
    middle = (low + high) / 2
    taken = tree.count_between(state, folder, numbered(item, low), numbered(item, middle))
    if taken < middle - low { high = middle } else { low = middle }
  }

  low
}
