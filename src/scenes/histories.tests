// Random requests, to both the server and the model. restore.tests runs far more histories, but
// without the routes or the store.
import json
import random
import server/scenarios { TestClient, kill, start, wait }
import ../main { with_server }
import ../model { Model, Node }
import ./calls {
  column, expect_refusal, listed_ids, log_in, member, preview, refusal_of, tag_query, trash,
  try_folder, try_restore, try_upload,
}

// Returns the restore's placement, or else its refusal's code.
fn restore_in_both(
  client: TestClient,
  edit model: Model,
  position: Int,
  part: Text?,
  parent: Text? = none,
  name: Text? = none,
) -> Text {
  deletion = model.trash[position].0
  var query = ""
  if parent is some(id) { query.add("&parent={id}") }
  if name is some(typed) { query.add("&name={typed.percent_encode()}") }

  if model.refusal(position, part, parent, name) is some(refusal) {
    expect_refusal(refusal_of(client, deletion, part, query), refusal.status, refusal.name)
    return refusal.name
  }

  if part is some(item) { model.split_off(position, item) }

  previewed = preview(client, deletion, part, query)
  expect previewed.json_at("contents") == json.encode(model.counts(position))

  reply = try_restore(client, deletion, part, "{tag_query(previewed)}{query}")
  ids = listed_ids(client, "root")
  landing = model.restore(position, parent, name, path => ids.get(path) else path)
  expect reply.body == json.encode(landing) and reply.body == previewed.json_at("outcome")
  landing.placement
}

// The parent may be any item that there has ever been.
fn choose_in_both(client: TestClient, edit model: Model, edit rng: random.Rng) -> Text {
  (position, item) = model.pick_part(rng.below(10_000))
  part: Text? = if rng.below(2) == 0 { item } else { none }
  parents: List<Text?> = [none, "root", rng.choice(model.nodes)?.id]
  names: List<Text?> = [none, "É.TXT", "b", "new"]
  restore_in_both(client, edit model, position, part, parents[rng.below(3)], names[rng.below(4)])
}

// Picks one of the kinds, each as often as its share of their weights.
fn draw<Kind: Copy>(kinds: [Kind], edit rng: random.Rng, weight: fn(Kind) -> Int) -> Kind {
  var left = rng.below(kinds.sum(kind => weight(kind)))
  for kind in kinds {
    if left < weight(kind) { return kind }
    left -= weight(kind)
  }

  panic("the number is less than the sum")
}

table Edit   | weight: Int {
  new_folder | 4
  new_file   | 2
  move       | 1
  trash      | 3
}

// Makes one request that adds, moves or trashes an item.
fn edit_in_both(client: TestClient, edit model: Model, edit rng: random.Rng) {
  live = model.live()
  folders: List<Text> = live.filter(node => node.is_folder).map(node => node.id) + ["root"]
  parent = folders[rng.below(folders.size)]
  name = ["é.txt", "E\u{301}.txt", "b"][rng.below(3)]
  kind = draw(Edit.all, edit rng, it => it.weight)
  if kind is :new_folder | :new_file or live.is_empty() {
    (is_folder, size) = if kind is :new_folder { (true, 0) } else { (false, rng.below(9)) }
    reply = if is_folder {
      try_folder(client, parent, name)
    } else {
      try_upload(client, parent, name, "x".repeat(size))
    }

    id = if reply.status() == 201 { reply.text_at("id") } else { "" }
    expect reply.status()
      == if model.add(Node { id, parent, name, is_folder, size }) { 201 } else { 409 }
    return
  }

  item = live[rng.below(live.size)].id
  if kind is :move {
    place = json.object().put("parent", parent).put("name", name).finish()
    expect client.patch("/items/{item}", place).status()
      == if model.move(item, parent, name) { 200 } else { 409 }
  } else {
    expect model.delete(item, trash(client, item))
  }
}

table Action     | weight: Int | needs_deletion: Bool {
  edit_item      | 77          | false
  wait           | 2           | false
  crash          | 1           | false
  restore        | 17          | true
  erase          | 2           | true
  empty_through  | 1           | true
  restore_part   | 6           | true
  restore_chosen | 14          | true
}

test "the routes agree with the model, through sweeps and crashes" with scenarios {
  set_time_limit(120s)
  with_server(() => {
    (boss, ann) = (log_in("boss"), member("ann"))
    var model = Model {}, placements = Set<Text>(), rng = random.new(each(1, 2, 3))
    left_out = each<List<Action>>([:restore_part, :restore_chosen], [:restore_chosen], [])
    actions = Action.all.filter(action => not left_out.has(action))
    for _ in 0..150 {
      position = rng.below(max(model.trash.size, 1))
      possible = actions.filter(action => not (action.needs_deletion and model.trash.is_empty()))
      match draw(possible, edit rng, it => it.weight) {
        :edit_item => edit_in_both(ann, edit model, edit rng)
        :wait => wait(1m)
        :crash => {
          kill()
          start([])
        }
        :restore => placements.add(restore_in_both(ann, edit model, position, none))
        :erase => expect boss.delete("/trash/{model.trash.remove(position).0}").status() == 204
        :empty_through => {
          expect boss.delete("/trash?through={model.trash[position].0}").status() == 204
          model.trash.remove_range(0, position + 1)
        }
        :restore_part => {
          (holder, item) = model.pick_part(rng.below(10_000))
          placements.add(restore_in_both(ann, edit model, holder, item))
        }
        :restore_chosen => placements.add(choose_in_both(ann, edit model, edit rng))
      }

      expect listed_ids(ann, "root") == Map.of(model.live(), node => (model.path(node.id), node.id))
      expect column(ann.get("/trash?limit=200"), "deletions", "id")
        == model.trash.map(((id, _)) => id).reversed()
    }

    expect placements.has("original_parent") and placements.has("rebuilt_parent")
    expect placements.has("chosen_folder") == actions.has(:restore_chosen)
  })
}
