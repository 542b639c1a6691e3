// What the scripts share: starting the built server, and calling it.
import exec
import json
import settings
import web

pub const media_token = "a-media-token-for-this-script"

// Starts the server, and waits until it says that it's ready.
pub fn start(variables: [exec.Variable] = []) -> exec.Child {
  program = settings.program("PROGRAM") else panic("PROGRAM isn't set")
  options = exec.Start {
    output: :pipe,
    env: [exec.Variable { name: "MEDIA_TOKENS", value: "sfu:{media_token}" }] + variables,
    overrides: exec.any_environment(),
  }

  :started(server) = exec.start(program, options) else panic("the server didn't start")
  if Exec.stream(server, :output)?.next() is none { panic("the server didn't start") }
  server
}

pub fn client(token: Str) -> web.Client {
  url = settings.url("URL") else panic("URL isn't set")
  web.Client { site: web.site(url), auth: web.bearer_from_secret(token, url) }
}

pub fn person(name: Str) -> web.Client {
  client(client(media_token).post("/people/{name}/tokens", :empty).json().at("token").text())
}

pub fn status_of(caller: web.Client, method: Str, path: Url, body: json.Whole = "\{}") -> u16 {
  reply = caller.send(path, web.Request { method, body: :json(body) })
  reply.status() else panic("the server didn't reply")
}

pub fn check_status(name: Str, found: u16, wanted: u16) {
  if found != wanted { panic("expected {wanted} from {name}, but got {found}") }
}

pub fn timed<E>(name: Str, work: fn() fails E) {
  began = Clock.monotonic()
  work()
  Console.print("{name}: {(Clock.monotonic() - began).ms()} ms")
}
