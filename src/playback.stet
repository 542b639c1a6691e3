// The routes that serve playlists, and say why they skip.
import json { Json }
import server/http { Request, Response, SignedIn, Staff }
import server/verbs { Verbs }
import ./access
import ./entitlements
import ./gaps { Gap, Reason }
import ./history
import ./inputs { Name }
import ./playlists { Playlist }
import ./state { database }

pub fn add_routes(edit router: http.Router<Text>) {
  router.read("GET /calls/:call/playlist", show_own)
  router.read("GET /calls/:call/gaps", show_gaps)
  router.read("GET /calls/:call/participants/:person/playlist", show_to_media)
  router.read("GET /calls/:call/recorded", list_recorded)
}

data PieceReply {
  recording: Text,
  start_ms: Int,
  end_ms: Int,
  room: Text,
  from_ms: Int,
  to_ms: Int,
  closed: Bool?,  // It's left out unless it's true.
}

data PlaylistReply is Json { pieces: List<PieceReply> }

// A cached copy would outlive a withdrawal, so none may be kept.
pub fn respond_with(playlist: Playlist) -> Response {
  pieces = playlist.pieces.map(piece => PieceReply {
    recording: piece.recording,
    start_ms: piece.position,
    end_ms: piece.end_position(),
    room: piece.passage.room,
    from_ms: piece.passage.from,
    to_ms: piece.passage.to,
    closed: if piece.is_closed { true } else { none },
  })

  http.json_of(200, PlaylistReply { pieces }).header("cache-control", "no-store")
}

fn show_own(caller: SignedIn<Text>, request: Request, call: Str) -> Response {
  claim before history.playlist_of(_, viewer) { viewer.call == call and viewer.person == caller.id }

  show(request, call, caller.id)
}

// The media system holds the video, and asks this before it plays any to someone.
fn show_to_media(_: Staff<Text>, request: Request, call: Str, person: Name) -> Response {
  claim before history.playlist_of(_, viewer) { viewer.call == call and viewer.person == person }

  show(request, call, person)
}

fn show(request: Request, call: Str, person: Str) -> Response {
  claim before respond_with(playlist) { history.playlist_of returned playlist }

  playlist = database.read(
    request,
    state => history.playlist_of(state, access.participant(state, call, person)),
  )
  respond_with(playlist)
}

data GapReply { room: Text, from_ms: Int, to_ms: Int, reason: Reason }
data GapsReply is Json { gaps: List<GapReply> }

fn show_gaps(caller: SignedIn<Text>, request: Request, call: Str) -> Response {
  claim before history.gaps_of(_, viewer) { viewer.call == call and viewer.person == caller.id }

  found = database.read(
    request,
    state => history.gaps_of(state, access.participant(state, call, caller.id)),
  )
  described = found.map(gap => GapReply {
    room: gap.passage.room,
    from_ms: gap.passage.from,
    to_ms: gap.passage.to,
    reason: gap.reason,
  })

  http.json_of(200, GapsReply { gaps: described }).header("cache-control", "no-store")
}

data Stretch { room: Text, from_ms: Int, to_ms: Int }
data Recorded is Json { recorded: List<Stretch> }

// This tells a host what there is to grant or withdraw. It names no recording, since a host may not
// be entitled to play it.
fn list_recorded(caller: SignedIn<Text>, request: Request, call: Str) -> Recorded {
  database.read(request, state => {
    host = access.host(state, call, caller.id)
    pieces = entitlements.footage(history.recordings_of(state, host.call)).pieces
    recorded = pieces.map(it => Stretch {
      room: it.passage.room,
      from_ms: it.passage.from,
      to_ms: it.passage.to,
    })

    Recorded { recorded }
  })
}
