// Who can sign in, and who can add and remove members.
import tasks
import server/scenarios { anonymous, stored_rows, wait }
import ../main { with_server }
import ./calls {
  column, folder, log_in, member, names_in, parent_of, restore, trash, try_add_member, try_folder,
  try_log_in, try_upload, upload,
}

test "only an administrator adds, lists and removes members" with scenarios {
  with_server(() => {
    (boss, ann) = (log_in("boss"), member("ann"))
    ann_id = boss.get("/members").text_at("members.1.id")
    expect try_add_member(anonymous(), "eve").status() == 401
    expect try_add_member(ann, "eve").status() == 403
    expect ann.get("/members").status() == 403
    expect ann.delete("/members/{ann_id}").status() == 403

    expect boss.delete("/members/{ann_id}").status() == 204
    expect try_folder(ann, "root", "A").status() == 401
  })
}

// slow/folder_quota.py checks the allowance that this gives a new "ann".
test "a removal is recorded only if it happens, and leaves what the member made" with scenarios {
  with_server(() => {
    (boss, reports) = (log_in("boss"), folder(member("ann"), "root", "Reports"))
    ids = column(boss.get("/members"), "members", "id")
    expect boss.delete("/members/{ids[0]}").status() == 403 and stored_rows("removals").size == 0
    expect boss.delete("/members/{ids[1]}").status() == 204 and stored_rows("removals").size == 1
    expect member("ann").get("/items/{reports}").text_at("created_by") == "ann"
  })
}

test "a removed member's file is still theirs once restored, but its rebuilt folder isn't"
    with scenarios {
  with_server(() => {
    (boss, ann, bob) = (log_in("boss"), member("ann"), member("bob"))
    reports = folder(ann, "root", "Reports")
    file = upload(ann, reports, "q1.txt")
    deletion = trash(ann, file)
    _ = trash(ann, reports)
    expect boss.delete("/members/{boss.get("/members").text_at("members.1.id")}").status() == 204
    expect column(bob.get("/trash"), "deletions", "deleted_by") == ["ann", "ann"]

    outcome = restore(bob, deletion)
    expect outcome.text_at("path") == "/Reports/q1.txt"
    expect bob.get("/items/{file}").text_at("created_by") == "ann"
    rebuilt = parent_of(bob, outcome)
    expect rebuilt != reports and bob.get("/items/{rebuilt}").text_at("created_by") == "bob"
  })
}

test "the first administrator can remove another, but can't be removed" with scenarios {
  with_server(() => {
    boss = log_in("boss")
    boss_id = boss.get("/members").text_at("members.0.id")
    deputy_id = try_add_member(boss, "deputy", is_admin: true).text_at("id")
    deputy = log_in("deputy")
    expect try_add_member(deputy, "ann").status() == 201
    expect deputy.delete("/members/{boss_id}").status() == 403
    expect boss.delete("/members/{boss_id}").status() == 403
    expect boss.delete("/members/{deputy_id}").status() == 204
  })
}

test "a member replaces the password that they were given" with scenarios {
  with_server(() => {
    change = `{"old_password":"ann password","new_password":"only ann knows"}`
    expect member("ann").put("/me/password", change).status() == 200
    expect try_log_in("ann", "ann password").status() == 401
    expect try_log_in("ann", "only ann knows").status() == 200
  })
}

test "an upload is refused if its member is removed while it arrives" with scenarios {
  with_server(() => {
    (boss, ann) = (log_in("boss"), member("ann"))
    ann_id = boss.get("/members").text_at("members.1.id")
    statuses = tasks.map_index(2, i => {
      if i == 0 {
        return try_upload(ann.with_slow_body(10s), "root", "a", "slow text").status()
      }

      wait(5s)
      boss.delete("/members/{ann_id}").status()
    })

    expect statuses == [401, 204] and names_in(boss, "root") == []
  })
}
