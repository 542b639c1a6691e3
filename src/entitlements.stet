// What one person may play. This is the rule that the rest of the service feeds and serves.
import ./attendance { Movement, is_forgiven, was_present }
import ./passages { Passage, covers }
import ./playlists { Frame, Playlist, plays, shows }
import ./recordings { Recording }
import ./timelines { Timeline }

pub data Entitlement {
  movements: Timeline<Movement>,
  forgiven_drop_ms: Int,
  granted: List<Passage>,
  withdrawn: List<Passage>,
  shut_out: List<Passage>,  // the closed sessions that they aren't a member of
}

pub spec fn Entitlement.allows(self, room: Text, time: Int) -> Bool {
  not covers(@withdrawn, room, time)
    and not covers(@shut_out, room, time)
    and (was_present(@movements, room, time)
      or is_forgiven(@movements, @forgiven_drop_ms, room, time)
      or covers(@granted, room, time))
}

pub spec fn was_recorded(all: [Recording], room: Text, time: Int) -> Bool {
  any recording in all { recording.room == room and recording.is_rolling(time) }
}

// Every millisecond of the playlist is where the playlist says that it is.
pub spec fn is_exact(playlist: Playlist, all: [Recording]) -> Bool {
  every frame: Frame {
    if plays(playlist.pieces, frame) {
      any recording in all { recording.holds(frame) }
    }
  }
}

// Returns everything that was recorded.
pub fn footage(all: [Recording]) -> Playlist {
  claim every room: Text, time: Int {
    shows(result.pieces, room, time) == was_recorded(all, room, time)
  }

  claim is_exact(result, all)

  Playlist.of(all.flat_map(recording => recording.takes()))
}

pub fn Entitlement.playlist(self, all: [Recording]) -> Playlist {
  claim every room: Text, time: Int {
    shows(result.pieces, room, time) == (was_recorded(all, room, time) and @allows(room, time))
  }

  claim is_exact(result, all)

  footage(all).outside(@withheld()).inside(@given())
}

// Returns what they attended, were forgiven or were granted, before anything is withheld.
pub fn Entitlement.given(self) -> List<Passage> {
  attendance.stays(@movements) + attendance.forgiven_drops(@movements, @forgiven_drop_ms) + @granted
}

// Returns what they may not play, even if it was given to them.
pub fn Entitlement.withheld(self) -> List<Passage> { @withdrawn + @shut_out }
