// The route that tells a host who overheard a closed session, and which members missed some of it.
import error
import json { Json }
import server/http { Request, SignedIn }
import server/verbs { Verbs }
import ./access { Participant }
import ./attendance
import ./entitlements
import ./history
import ./inputs { WantedPage }
import ./passages { Passage, all_time_in, are_parts_of, covers }
import ./rights
import ./sessions { Session }
import ./state { State, database }

// In the largest call each person takes milliseconds, so a page of 1,000 would be too slow.
const max_page = 100

pub fn add_routes(edit router: http.Router<Text>) {
  router.read("GET /calls/:call/closed-sessions/:session/audience", show)
}

data Listener { person: Text, member: Bool, present_ms: Int, playable_ms: Int }
data Audience is Json { recorded_ms: Int, audience: List<Listener>, next: Text? }

fn show(
  caller: SignedIn<Text>,
  request: Request,
  call: Str,
  session: Str,
  wanted: WantedPage,
) -> Audience {
  database.read(request, state => {
    host = access.host(state, call, caller.id)
    row = error.found(state.sessions.get((host.call, session)))
    scope = scope_of(state, host.call, row)
    people = state.participants.all().under(host.call)
    page = people.page(wanted.cursor, min(wanted.limit, max_page), ((_, person), _) => {
      parts = parts_for(state, access.participant(state, host.call, person), scope)
      Listener {
        person,
        member: row.members.has(person),
        present_ms: length_of(parts.present),
        playable_ms: length_of(parts.playable),
      }
    })

    recorded_ms = length_of(scope.whole.outside(scope.left_out))
    Audience { recorded_ms, audience: page.items, next: page.next }
  })
}

// The recorded moments of a session, as all of its room's time less what's left out. Cutting that
// one passage is much quicker than working out each person's playlist.
data Scope { whole: Passage, left_out: List<Passage> }

spec fn Scope.has(self, room: Str, time: Int) -> Bool {
  @whole.has(room, time) and not covers(@left_out, room, time)
}

fn scope_of(state: State, call: Str, session: Session) -> Scope {
  claim every room: Text, time: Int {
    result.has(room, time)
      == (session.has(room, time) and rights.is_recorded(state, call, room, time))
  }

  whole = all_time_in(session.room)
  closed = session.passage() else return Scope { whole, left_out: [whole] }
  recorded = entitlements.footage(history.recordings_of(state, call)).inside([closed])
  Scope { whole, left_out: whole.outside(recorded.pieces.map(piece => piece.passage)) }
}

// Returns the moments that `kept` covers and `cut` doesn't, each of them once.
fn Scope.select(self, kept: [Passage], cut: [Passage]) -> List<Passage> {
  claim are_parts_of(result, @whole)
  claim every room: Text, time: Int {
    covers(result, room, time)
      == (@has(room, time) and covers(kept, room, time) and not covers(cut, room, time))
  }

  @whole.outside(@whole.outside(kept) + cut + @left_out)
}

data Parts { present: List<Passage>, playable: List<Passage> }

fn parts_for(state: State, viewer: Participant, scope: Scope) -> Parts {
  claim are_parts_of(result.playable, scope.whole)
  claim every room: Text, time: Int {
    if rights.is_recorded(state, viewer.call, room, time) {
      covers(result.playable, room, time)
        == (scope.has(room, time)
          and rights.may_play(state, viewer.call, viewer.person, room, time))
    }
  }

  entitlement = history.entitlement_of(state, viewer)
  Parts {
    present: scope.select(attendance.stays(entitlement.movements), cut: []),
    playable: scope.select(entitlement.given(), cut: entitlement.withheld()),
  }
}

fn length_of(parts: [Passage]) -> Int { parts.sum(part => part.to - part.from) }
