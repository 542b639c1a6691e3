// The values that several routes read from their callers.
import error
import server/http
import ./passages { Passage, Time }

const name_bytes =
  ascii_set_where(c => c is 'a'..='z' | 'A'..='Z' | '0'..='9' | '-' | '_' | '.' | '@' | '+')

// The media system's id for a person, a room or a recording. Names are compared exactly. They need
// no escaping in a path, and have no colon, so a person can't be taken for another kind of caller.
pub type Name = Text
  where is_name(it), "must be 1 to 100 letters, digits or any of -_.@+, and not begin with a dot"

pub fn is_name(text: Str) -> Bool {
  1 <= text.size <= 100 and text[0] != '.' and text.bytes.all(byte => name_bytes.has(byte))
}

expect is_name("ann+guest@example.com") and is_name("a".repeat(100))
expect not is_name(each("", "..", "a/b", "media:sfu", "ann "))
expect not is_name("a".repeat(101))

pub type Title = Text where 1 <= it.size <= 500

pub type PageSize = Int where 1 <= it <= 1000
pub data WantedPage is http.Query { cursor: Text = "", limit: PageSize = 100 }

pub fn passage(room: Str, from: Time, to: Time) -> Passage {
  if from >= to {
    fail error.bad_request("to_ms must be after from_ms", code: "empty_passage")
  }

  Passage { room, from, to }
}
