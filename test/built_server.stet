// How the scripts start the built server, log in to it and stop it.
import exec
import json
import settings
import web

// Every account that the scripts log in to has this one.
pub const password = "a long password"

// Waits until the server says that it's ready. With no `folder`, it uses its default one.
pub fn start(folder: Path? = none, owner: Str = "boss") -> exec.Child {
  program = settings.program("PROGRAM") else panic("PROGRAM isn't set")
  var env: List<exec.Variable> = [
    exec.Variable { name: "OWNER_NAME", value: owner },
    exec.Variable { name: "OWNER_PASSWORD", value: password },
  ]

  if folder is some(data) { env.push(exec.Variable { name: "DATA", value: "{data}" }) }
  options = exec.Start { output: :pipe, error: :inherit, overrides: exec.any_environment(), env }
  :started(server) = exec.start(program, options) else panic("the server didn't start")
  if Exec.stream(server, :output)?.next() is none { panic("the server didn't start") }
  server
}

pub fn log_in(name: Str) -> web.Client {
  url = settings.url("URL") else panic("URL isn't set")
  var api = web.Client { site: web.site(url) }
  login = json.object().put("name", name).put("password", password).finish()
  token = api.post_json<json.Tree>("/login", login).at("token").text()
  api.auth = web.bearer_from_secret(copy token, url)
  api
}

pub fn stop(server: exec.Child) {
  if exec.stop(server, :term, 10s) is not :exited(0) { panic("the server didn't stop cleanly") }
}
