// What the scripts share: starting the built server, and calling it.
import exec
import json { Json }
import settings
import web

pub const media_token = "a-media-token-for-this-script"

// Starts the server, and waits until it says that it's ready.
pub fn start(variables: [exec.Variable] = []) -> exec.Child {
  program = settings.program("PROGRAM") else panic("PROGRAM isn't set")
  options = exec.Start {
    output: :pipe,
    env: [exec.Variable { name: "MEDIA_TOKENS", value: "sfu:{media_token}" }] + variables,
    overrides: exec.any_environment(),
  }

  :started(server) = exec.start(program, options) else panic("the server didn't start")
  if Exec.stream(server, :output)?.next() is none { panic("the server didn't start") }
  server
}

pub fn stop(edit server: exec.Child) {
  if exec.stop(server, :term, 30s) is not :exited(0) { panic("the server didn't stop cleanly") }
}

pub fn client(token: Str) -> web.Client {
  url = settings.url("URL") else panic("URL isn't set")
  web.Client { site: web.site(url), auth: web.bearer_from_secret(token, url) }
}

pub fn person(name: Str) -> web.Client {
  client(client(media_token).post("/people/{name}/tokens", :empty).json().at("token").text())
}

pub fn status_of(caller: web.Client, method: Str, path: Url, body: json.Whole = "\{}") -> u16 {
  reply = caller.send(path, web.Request { method, body: :json(body) })
  reply.status() else panic("the server didn't reply")
}

pub fn check_status(name: Str, found: u16, wanted: u16) {
  if found != wanted { panic("expected {wanted} from {name}, but got {found}") }
}

pub data Piece { start_ms: Int, end_ms: Int }
pub data Playlist is Json { pieces: List<Piece> }

// `wanted` has the playlist's positions, as in "0-10 20-30".
pub fn check_played(viewer: web.Client, path: Url, wanted: Str) {
  pieces = viewer.get_json<Playlist>(path).pieces
  found = pieces.map(piece => "{piece.start_ms}-{piece.end_ms}").join(" ")
  if found != wanted { panic("expected {wanted} to play, but got {found}") }
}

// Returns a name that's as long as one may be. It's padded at the end so that names differ at the
// start, since the store saves memory on keys that begin alike.
pub fn long_name(beginning: Str) -> Text { beginning.pad_end(100, 'x') }

pub fn long_names(count: Size) -> List<Text> { List.filled_by(count, i => long_name("{i}")) }

pub fn timed<E>(name: Str, work: fn() fails E) {
  began = Clock.monotonic()
  work()
  Console.print("{name}: {(Clock.monotonic() - began).ms()} ms")
}
