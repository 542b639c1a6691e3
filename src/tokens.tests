import server/scenarios { TestClient, as_user, kill, start, stored_rows, wait }
import ./scenes { media, person, with_server }

with scenarios

// This route refuses every person, but tells those who are signed in from those who aren't.
fn is_signed_in(client: TestClient) -> Bool {
  status = client.post("/people/ann/tokens", "").status()
  expect status == 401 or status == 403
  status == 403
}

test "a token lasts for 30 days" {
  with_server(() => {
    ann = person("ann")
    wait(719h)
    expect is_signed_in(ann)
    wait(1h)
    expect not is_signed_in(ann)
    wait(1m)
    expect stored_rows("tokens").is_empty()
  })
}

test "revoking ends all of one person's tokens, and nobody else's" {
  with_server(() => {
    (phone, laptop, bo) = (person("ann"), person("ann"), person("bo"))
    expect media().delete("/people/ann/tokens").status() == 204
    expect not is_signed_in(phone) and not is_signed_in(laptop) and is_signed_in(bo)
  })
}

test "a revoked token stays so through later tokens and revocations, and then leaves no rows" {
  with_server(() => {
    var revoked = List<TestClient>()
    for _ in 0..5 {
      devices = List.filled_by(3, _ => person("ann"))
      wait(200h)
      expect devices.all(ann => is_signed_in(ann)) and not revoked.any(ann => is_signed_in(ann))
      expect media().delete("/people/ann/tokens").status() == 204
      revoked.append(devices)
    }

    last = person("ann")
    wait(719h)
    expect is_signed_in(last)
    wait(2h)
    expect media().delete("/people/nobody/tokens").status() == 204
    expect stored_rows("tokens").is_empty() and stored_rows("generations").is_empty()
  })
}

test "tokens that expire while the server is down are all forgotten" {
  with_server(() => {
    for _ in 0..20 { _ = person("ann") }
    kill()
    wait(721h)
    start([])
    wait(1s)
    expect stored_rows("tokens").is_empty()
  })
}

test "a request for a token that's repeated under its idempotency key gets one that works" {
  with_server(() => {
    keyed = media().with_header("idempotency-key", "once")
    for _ in 0..2 {
      expect is_signed_in(as_user("ann").with_login(keyed.post("/people/ann/tokens", "")))
    }
  })
}
