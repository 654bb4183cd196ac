import server/attachments { fake_file }
import ./state { Content, Stamp }

fn add_as(edit state: State, member: Str, name: Name, content: Content) {
  created = Stamp { by: member, at: Moment.epoch() }
  add(edit state, name, Item { parent: root, name, content, created })
}

test "each member may make 100,000 folders" {
  set_time_limit(120s)
  var state = State {}
  for number in 0..100_000 { add_as(edit state, "ann", "{number}", :folder) }

  expect add_as(edit state, "ann", "more", :folder) fails error.Error { status: 403, .. }
  add_as(edit state, "ann", "file", :file(fake_file()))
  add_as(edit state, "bo", "more", :folder)
}
