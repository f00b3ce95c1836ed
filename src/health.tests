import keys
import server/scenarios { anonymous, set_peer, wait }
import ./office { admin, with_server }

with scenarios
with Keys, keys.KeyChecks = office.fake_keys()

fn health() -> Int { anonymous().get("/healthz").status() }

test "the health check fails while the database is down, and passes once it's back" {
  with_server(() => {
    expect health() == 200
    set_peer("sql", :down)
    wait(5s)
    expect admin().get("/me").status() == 503 and health() == 503
    set_peer("sql", :ok)
    wait(5s)
    expect health() == 200 and admin().get("/me").status() == 200
  })
}
