// The refusals that withdrawing a passage and closing one share. A misspelled room or a wrong time
// would withhold nothing, and leave the host thinking that it had. Each route checks its own limits
// between the two.
import error
import ./history
import ./passages { Passage }
import ./state { State }

pub fn check_room(state: State, call: Str, room: Str) {
  if not history.has_recorded(state, call, room) {
    fail error.conflict("no recording has started in that room", code: "room_not_recorded")
  }
}

pub fn check_times(state: State, call: Str, passage: Passage) {
  if not history.may_be_recorded(state, call, passage) {
    fail error.conflict("nothing was recorded in that room then", code: "nothing_recorded")
  }
}
