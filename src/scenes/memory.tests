// What still works while memory is short. A simulated shortage is at 79% of the limit, which is
// past every line in room.stet.
import runtime
import tasks
import server/scenarios { stored_rows }
import ../main { with_server }
import ./calls { column, expect_refusal, folder, log_in, member, trash, try_add_member }
import ./writes { for_each_write }

fn short_of_memory(scene: fn()) {
  runtime.simulate_memory_shortage(true)
  scene()
  runtime.simulate_memory_shortage(false)
}

test "while memory is short, each write is refused unless it erases" with scenarios {
  for_each_write((boss, write) => {
    is_erasing = write.method == "DELETE" and write.path.starts_with("/trash")
    client = if is_erasing { boss } else { member("m{stored_rows("items").size}") }
    (method, target, body) = (write.method, write.target(), write.body else "")
    short_of_memory(() => {
      before = stored_rows()
      reply = client.call(method, target, body)
      if is_erasing {
        expect reply.status() == 204
      } else {
        expect reply.status() == 507 and reply.text_at("error") == "memory"
        expect stored_rows() == before
      }
    })

    if not is_erasing {
      expect client.call(method, target, body).status() is 200 | 201
    }
  })
}

test "while memory is short, a repeated write still gets its first reply" with scenarios {
  for_each_write((boss, write) => {
    keyed = boss.with_header("idempotency-key", "{write.method}{write.path}")
    first = keyed.call(write.method, write.target(), write.body else "")
    short_of_memory(() => {
      second = keyed.call(write.method, write.target(), write.body else "")
      expect second.status() == first.status() and second.body == first.body
    })
  })
}

test "while memory is short, administrators can trash ten things, and more as those leave the trash"
    with scenarios {
  with_server(() => {
    expect try_add_member(log_in("boss"), "deputy", is_admin: true).status() == 201
    admins = [log_in("boss"), log_in("deputy")]
    older = trash(admins[0], folder(admins[0], "root", "older"))
    ids = List.filled_by(12, number => folder(admins[0], "root", "{number}"))
    short_of_memory(() => {
      replies = tasks.map_index(12, i => admins[i % 2].delete("/items/{ids[i]}"))
      deletions = replies.filter(reply => reply.status() == 200).map(reply => reply.text_at("id"))
      expect deletions.size == 10 and replies.count(reply => reply.status() == 507) == 2

      live = column(admins[0].get("/folders/root/items"), "items", "id")
      expect admins[0].delete("/trash/{older}").status() == 204
      expect_refusal(admins[0].delete("/items/{live[0]}"), 507, "memory")

      oldest = deletions.sorted()[0]
      expect admins[0].delete(each("/trash/{oldest}", "/trash?through={oldest}")).status() == 204
      _ = trash(admins[0], live[0])
      expect_refusal(admins[0].delete("/items/{live[1]}"), 507, "memory")
    })
  })
}

test "while memory is short, an administrator can sign in and remove a member" with scenarios {
  with_server(() => {
    ann = member("ann")
    short_of_memory(() => {
      boss = log_in("boss")
      expect boss.delete("/members/{boss.get("/members").text_at("members.1.id")}").status() == 204
      expect ann.get("/trash").status() == 401
    })
  })
}
