// Members and their sessions. Every member sees every file, so only an administrator can add one.
import json { Json }
import server/account { Password }
import server/http { Anyone, Created, NoLimit, Reply, Request, Response, SignedIn, Staff }
import server/members { Member }
import server/verbs { Verbs }
import ./state { admin_role, database }

pub fn add_routes(edit router: http.Router<Text>) {
  router.write("POST /logout", log_out)
  router.read("GET /members", list)
  router.write("DELETE /members/:id", remove)

  // These hash a password, so they get a longer time limit.
  router.with(members.slow, group => {
    group.write("POST /login", log_in)
    group.write("PUT /me/password", change_password)
    group.write("POST /members", add)
  })
}

// server/members slows a guesser down itself.
fn log_in(_: Anyone<NoLimit>, request: Request) -> Response {
  members.log_in_by_name(request, database)
}

fn log_out(caller: SignedIn<Text>, request: Request) -> Response {
  members.log_out(request, caller, database)
}

data PasswordChange is Json { old_password: Password, new_password: Password }

fn change_password(caller: SignedIn<Text>, request: Request, change: PasswordChange) -> Response {
  PasswordChange { old_password, new_password } = change
  members.new_password(request, caller, old_password, new_password, database, (_, member) => {
    http.json_of(200, member)
  })
}

data MemberList is Json { members: List<Member> }

fn list(_: Staff<Text>) -> MemberList { MemberList { members: database.members().list().items } }

data NewMember is Json { name: Text, password: Text, is_admin: Bool = false }

fn add(admin: Staff<Text>, request: Request, new: NewMember) -> Response {
  hash = members.hash_password(new.password, database)
  database.write(request, admin, (_, tx) => {
    id = members.add_account(edit tx, new.name, hash, database).id
    if new.is_admin {
      members.set_role(edit tx, id, admin_role, members.as_staff(admin), database)
    }

    Created(tx.members.get(id) else panic("the member was just added")).respond()
  })
}

// What they made stays, since it's the office's, but doesn't count against the next of their name.
fn remove(admin: Staff<Text>, request: Request, id: Str) -> Response {
  database.write(request, admin, (state, tx) => {
    if tx.members.get(id) is some(leaver) { state.removals.put(leaver.name, tx.new_id()) }

    members.remove_account(edit tx, id, members.as_staff(admin), database)
    http.empty(204)
  })
}
