import server/attachments { fake_file }
import ./state { Content, Stamp }

fn add_as(edit state: State, member: Str, name: Name, content: Content) {
  created = Stamp { by: member, at: Moment.epoch() }
  add(edit state, name, Item { parent: root, name, content, created })
}

test "each member may make 100,000 folders" {
  set_time_limit(120s)
  var state = State {}
  for number in 0..100_000 { add_as(edit state, "ann", "{number}", :folder) }

  expect add_as(edit state, "ann", "more", :folder) fails error.Error { status: 403, .. }
  add_as(edit state, "ann", "file", :file(fake_file()))
  add_as(edit state, "bo", "more", :folder)
}

test "a member's folders are those that were made under their name since its last removal" (
  steps: List<(Bool, Bool)>,
) {
  var state = State {}, counts = Map<Text, Int>()
  for at, (is_ann, is_removal) in steps {
    (member, id) = (if is_ann { "ann" } else { "bo" }, at.zero_pad(9))
    if is_removal {
      state.removals.put(member, id)
      counts[member] = 0
    } else {
      add_as(edit state, member, Name.of(id) else panic("digits are a name"), :folder)
      counts.increment(member)
    }

    for name, count in counts { expect state.folders_made_by(name) == count }
  }
}
