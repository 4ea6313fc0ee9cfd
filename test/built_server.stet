// What the scripts share, to start the built server and sign in to it.
import exec
import json { Json }
import settings
import web

data Login is Json { name: Text, password: Text }
data Session is Json { token: Text }

// Starts the server, and waits until it says that it's ready.
pub fn start() -> exec.Child {
  program = settings.program("PROGRAM") else panic("PROGRAM isn't set")
  options = exec.Start { output: :pipe, error: :inherit, overrides: exec.any_environment() }
  :started(server) = exec.start(program, options) else panic("the server didn't start")
  if Exec.stream(server, :output)?.next() is none { panic("the server didn't start") }
  server
}

// Kills the server, so that it has only what's really on the disk, and starts it again.
pub fn crash_and_restart(take server: exec.Child) -> exec.Child {
  _ = exec.stop(server, :kill, 0s)
  start()
}

// Returns a client that's signed in by `route`, which is /join or /login.
pub fn sign_in(route: Url, name: Str, password: Str) -> web.Client {
  url = settings.url("URL") else panic("URL isn't set")

  // A script gets a build for development, which takes about eight times as long as a release to
  // make a curve.
  var api = web.Client { site: web.site(url), timeout: 60s }
  token = api.post_json<Session>(route, json.encode(Login { name, password })).token
  api.auth = web.bearer_from_secret(copy token, url)
  api
}
