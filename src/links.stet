// The routes for making, opening and revoking share links.
import codec
import error
import json { Json }
import sha256
import server/auth
import server/http { Anyone, Created, Reply, Request, Response, SignedIn }
import server/jobs
import server/saved_state { Tx }
import server/verbs { Verbs }
import ./access
import ./history
import ./inputs { Name }
import ./passages { Passage, Time, covers }
import ./playback
import ./playlists { Frame, Playlist, plays, shows }
import ./reserve
import ./rights
import ./sharing { Link }
import ./state { State, database, max_links, max_pieces_per_maker }

const max_shared_pieces = 1000

pub fn add_routes(edit router: http.Router<Text>) {
  router.read("GET /calls/:call/links", list)
  router.write("POST /calls/:call/links", create)
  router.write("DELETE /calls/:call/links/:link", revoke)
  router.read("GET /shared/:token", open)
  router.background(
    () => jobs.when_due(database, state => state.links.times(it => it.expires), forget)
  )
}

data LinkReply is Json { id: Text, expires_at_ms: Int }
data Links is Json { links: List<LinkReply> }

fn list(caller: SignedIn<Text>, request: Request, call: Str) -> Links {
  now = Clock.now()
  database.read(request, state => {
    maker = access.participant(state, call, caller.id)
    rows = state.links.all().under((maker.call, maker.person)).to_list()
    live = rows.filter(((_, link)) => link.is_live(now))
    Links {
      links: live.map((((_, _, id), link)) => LinkReply { id, expires_at_ms: link.expires.ms() }),
    }
  })
}

type Lifetime = Int where 1 <= it <= 30 * 86_400
data Excerpt { room: Name, from_ms: Time, to_ms: Time }
data NewLink is Json { expires_in_seconds: Lifetime, only: Excerpt? = none }

fn create(caller: SignedIn<Text>, request: Request, call: Str, new: NewLink) -> Response {
  claim before passages_to_share(_, maker, only) {
    maker.call == call and maker.person == caller.id and only == new.only
  }

  // This is worked out before the change, so that other writers don't wait for it. It can't go
  // stale in a harmful way, because each use of the link checks the maker's playlist again.
  shared = database.read(request, state => {
    passages_to_share(state, access.participant(state, call, caller.id), new.only)
  })

  token = auth.new_token()
  budget = reserve.measure()
  response = database.write(request, caller, (state, tx) => {
    maker = access.participant(state, call, tx.user_id)
    if state.links.count_by(it => it.maker, maker.person) >= max_links {
      fail error.conflict("you have too many links", code: "too_many")
    }

    (id, expires) = (tx.new_id(), tx.now + Duration.from_seconds(new.expires_in_seconds))
    link = Link { token_hash: codec.hex(token.hash), expires, shared }
    state.links.insert((maker.call, maker.person, id), link)
    if state.links.sum_by(it => it.maker, maker.person) > max_pieces_per_maker {
      fail error.conflict("your links would hold too many pieces", code: "too_many")
    }

    budget.spend(edit state, rows: 1 + shared.size)
    Created(LinkReply { id, expires_at_ms: expires.ms() }).respond()
  })

  response.with_token("token", token)
}

fn passages_to_share(state: State, maker: access.Participant, only: Excerpt?) -> List<Passage> {
  claim if succeeds {
    every room: Text, time: Int {
      covers(result, room, time)
        == (rights.may_share(state, maker.call, maker.person, room, time)
          and if only is some(excerpt) {
            excerpt.room == room and excerpt.from_ms <= time < excerpt.to_ms
          })
    }
  }

  var playlist = history.shareable_by(state, maker)
  if only is some(excerpt) {
    playlist = playlist.inside([inputs.passage(excerpt.room, excerpt.from_ms, excerpt.to_ms)])
  }

  if playlist.pieces.is_empty() {
    fail error.conflict("you can't share any of that", code: "nothing_to_share")
  }

  if playlist.pieces.size > max_shared_pieces {
    fail error.conflict("that's too many pieces for one link", code: "too_many")
  }

  playlist.pieces.map(piece => piece.passage)
}

fn revoke(caller: SignedIn<Text>, request: Request, call: Str, link: Str) -> Response {
  database.write(request, caller, (state, tx) => {
    if not state.links.has((call, tx.user_id, link)) { fail error.not_found() }
    state.links.remove((call, tx.user_id, link))
    http.empty(204)
  })
}

// A link that's unknown, revoked or expired gets the same 404.
fn open(_: Anyone, request: Request, token: Str) -> Response {
  claim before offer_of(_, hash, now) {
    hash == codec.hex(sha256.sha256(token)) and Clock.now returned now
  }

  claim before playback.respond_with(playlist) { offer_of returned playlist }

  (hash, now) = (codec.hex(sha256.sha256(token)), Clock.now())
  playback.respond_with(database.read(request, state => offer_of(state, hash, now)))
}

fn offer_of(state: State, token_hash: Str, now: Moment) -> Playlist {
  // It's just the shared part of what the link's own maker may share now, in the link's own call.
  claim if succeeds {
    any key: (Text, Text, Text) {
      state.links.row(key) is some(link)
        and link.token_hash == token_hash
        and now < link.expires
        and (every room: Text, time: Int {
          shows(result.pieces, room, time)
            == (covers(link.shared, room, time)
              and rights.may_share(state, key.0, key.1, room, time))
        })
        and every frame: Frame {
          if plays(result.pieces, frame) { rights.is_on_tape(state, key.0, frame) }
        }
    }
  }

  // A link works until it expires or its call is removed.
  claim every key: (Text, Text, Text) {
    if state.links.row(key) is some(link)
        and link.token_hash == token_hash
        and now < link.expires
        and state.calls.row(key.0) is not none
        and state.participants.row((key.0, key.1)) is not none {
      succeeds
    }
  }

  ((call, maker, _), link) = error.found(state.links.find(it => it.token_hash, token_hash))
  makers = history.shareable_by(state, access.participant(state, call, maker))
  error.found(link.offer(makers, now))
}

fn forget(edit state: State, edit tx: Tx, key: (Text, Text, Text)) {
  if state.links.get(key) is some(link) and not link.is_live(tx.now) { state.links.remove(key) }
}
