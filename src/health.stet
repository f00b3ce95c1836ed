// Tells a monitor whether this copy of the server can reach its database.
import tasks
import server/db
import ./access

pub fn add_routes(edit router: access.Router) {
  router.health("/healthz", () => Probe.reach_database() is :reached)
}

// The limit leaves time for another check, if one was already waiting when the database came back.
pub port Probe {
  reach_database() within 2s -> reached | unreachable
}

// An outage can leave a pool full of connections that stay silent, long after the database is back.
// So each check has a pool of its own, and makes a new connection.
pub data NewConnection { database: db.Database }

pub NewConnection is Probe {
  fn reach_database(self) -> Probe.reach_database {
    with db.Pool = db.new_pool(), db.Db = @database {
      _ = db.one<Int>("select 1") catch _ { return :unreachable }
      :reached
    }
  }
}
