import keys
import tasks
import server/scenarios { PeerResponse, anonymous, set_peer, wait }
import ./office { admin, with_server }

with scenarios
with Keys, keys.KeyChecks = office.fake_keys()

fn health() -> Int { anonymous().get("/healthz").status() }

test "the health check fails while the database is down, and passes once it's back" {
  with_server(() => {
    expect health() == 200
    set_peer("sql", :down)
    wait(5s)
    expect admin().get("/me").status() == 503 and health() == 503
    set_peer("sql", :ok)
    wait(5s)
    expect health() == 200 and admin().get("/me").status() == 200
  })
}

// Asks again and again, as a monitor would. The right answer has to arrive within 5 seconds, and
// then stay the same. No answer may take that long either.
fn expect_to_become(status: Int) {
  since = Clock.now()
  while health() != status {
    expect Clock.now() - since <= 5s
    wait(100ms)
  }

  expect Clock.now() - since <= 5s
  while Clock.now() - since < 20s {
    asked_at = Clock.now()
    expect health() == status and Clock.now() - asked_at <= 5s
    wait(1s)
  }
}

test "however the database is lost, the health check tells of that and of its return in 5 seconds" {
  (outage, callers) = (each(PeerResponse.down, :stall, :drop, :slow(1m)), each(1, 32))
  with_server(() => {
    // Each connection that these leave idle goes bad in the outage.
    tasks.each_index(callers, _ => expect admin().get("/meetings").status() == 200)
    expect_to_become(200)
    for _ in 0..2 {
      set_peer("sql", outage)
      expect_to_become(503)
      set_peer("sql", :ok)
      expect_to_become(200)
    }
  })
}
