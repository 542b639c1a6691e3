// What a closed session covers.
import ./inputs { Title }
import ./passages { Passage, Time, end_of_time }

// With no `to`, it covers everything from `from` on. Its members are sorted, without repeats.
pub data Session { title: Title, room: Text, from: Time, to: Time?, members: List<Text> }
  where if to is some(end) { from < end }

pub spec fn Session.has(self, room: Str, time: Int) -> Bool {
  @room == room and @from <= time and if @to is some(end) { time < end }
}

// Returns none if it begins at the end of time, when nothing can be recorded.
pub fn Session.passage(self) -> Passage? {
  claim every room: Text, time: Int {
    (result is some(passage) and passage.has(room, time))
      == (@has(room, time) and time < end_of_time)
  }

  if @from == end_of_time { return none }
  Passage { room: @room, from: @from, to: @to else end_of_time }
}
