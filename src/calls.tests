import server/scenarios { anonymous }
import ./scenes { media, with_server }

with scenarios

test "only the media system creates a call" {
  with_server(() => {
    body = `{"title":"Board"}`
    expect anonymous().post("/calls", body).status() == 401
    created = media().post("/calls", body)
    expect created.status() == 201 and created.int_at("forgiven_drop_ms") == 30_000
  })
}
