// What a share link offers.
import ./passages { Passage, covers }
import ./playlists { Frame, Playlist, plays }

// `shared` is what the link offered when it was made.
pub data Link { token_hash: Text, expires: Moment, shared: List<Passage> }

pub fn Link.is_live(self, now: Moment) -> Bool { now < @expires }

// `makers` is all that the link's maker may share now. Returns none if the link has expired.
pub fn Link.offer(self, makers: Playlist, now: Moment) -> Playlist? {
  claim (result is none) == (now >= @expires)
  claim if result is some(offered) {
    every frame: Frame {
      plays(offered.pieces, frame)
        == (plays(makers.pieces, frame) and covers(@shared, frame.room, frame.time))
    }
  }

  if @is_live(now) { makers.inside(@shared) } else { none }
}
