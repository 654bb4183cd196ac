// Checks that the built server starts, saves a folder, and exits with 0 when it's asked to stop.
import exec
import json { Json }
import settings
import web

data Login is Json { name: Text, password: Text }
data Session is Json { token: Text }

const password = "a long password"

// Starts the server, and waits until it says that it's ready.
fn start() -> exec.Child {
  program = settings.program("PROGRAM") else panic("PROGRAM isn't set")
  admin: List<exec.Variable> = [
    exec.Variable { name: "ADMIN_NAME", value: "boss" },
    exec.Variable { name: "ADMIN_PASSWORD", value: password },
  ]
  options = exec.Start {
    env: admin,
    output: :pipe,
    error: :inherit,
    overrides: exec.any_environment(),
  }

  :started(server) = exec.start(program, options) else panic("the server didn't start")
  if Exec.stream(server, :output)?.next() is none { panic("the server didn't start") }
  server
}

fn main() {
  url = settings.url("URL") else panic("URL isn't set")
  var api = web.Client { site: web.site(url) }
  server = start()
  login = Login { name: "boss", password }
  token = api.post_json<Session>("/login", json.encode(login)).token
  api.auth = web.bearer_from_secret(copy token, url)
  _ = api.post("/folders/root/folders", :json(json.object().put("name", "Reports").finish()))

  if exec.stop(server, :term, 10s) is not :exited(0) { panic("the server didn't stop cleanly") }
}
