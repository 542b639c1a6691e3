test "a link works up to its last millisecond" {
  link = Link { token_hash: "", expires: Moment.epoch() + 1h, shared: [] }
  expect link.offer(Playlist.of([]), link.expires - 1ms) is not none
  expect link.offer(Playlist.of([]), link.expires) is none
}
