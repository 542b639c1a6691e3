// Helpers for the tests that run the real server on a simulated network, disk and clock.
import json
import server/scenarios { TestClient, as_user }
import ./main

const media_token = "a-media-token-for-the-tests"

pub fn with_server(scene: fn()) {
  scenarios.run(main.main, settings: ["MEDIA_TOKENS=sfu:{media_token}"], scene)
}

pub fn media() -> TestClient {
  as_user("media").with_header("authorization", "Bearer {media_token}")
}

pub fn person(name: Str) -> TestClient {
  as_user(name).with_login(media().post("/people/{name}/tokens", ""))
}

// Returns the path of a new call, which forgives drops of up to 30 ms.
pub fn new_call(host: Str) -> Text {
  hosts: List<Text> = [host]
  body = json.object().put("title", "{host}'s call").put("hosts", hosts).put("forgiven_drop_ms", 30)
  "/calls/{media().post("/calls", body.finish()).text_at("id")}"
}
