// Meeting Room Finder: an HTTP service on Postgres that finds a time, rooms and portable equipment
// for a meeting. Any number of copies can share the database. NOTES.md lists the rules that must
// always hold, and README.md says what checks each.

import cores
import keys
import settings
import system
import server/config
import server/db { Db, Tx }
import server/http
import ./access
import ./database
import ./finder
import ./health
import ./planning
import ./resizing
import ./swapping
import ./setups
import ./meetings
import ./searches
import ./calendars
import ./items
import ./rooms
import ./buildings
import ./people

// Whatever the route, a booking adds no attendee and holds nothing until the same transaction has
// loaded the calendars and had the finder accept it.
claim before access.attendees_to_add() inside db.change {
  planning.load returned _ and finder.Finder.offer_in returned _
}

claim before access.room_holds_to_add() inside db.change {
  planning.load returned _ and finder.Finder.offer_in returned _
}

claim before access.item_holds_to_add() inside db.change {
  planning.load returned _ and finder.Finder.offer_in returned _
}

// Nor does a change touch an attendee or a hold until the same transaction has had it accepted.
claim before access.attendees_to_change(_) inside db.change {
  finder.Finder.offer_in returned _ or resizing.Availability.approve returned _
}

claim before access.room_holds_to_change(_) inside db.change {
  finder.Finder.offer_in returned _ or resizing.Availability.approve returned _
}

claim before access.item_holds_to_change(_) inside db.change {
  resizing.Availability.approve returned _
}

// And neither does a swap.
claim before access.room_hold_to_swap(_, _) inside db.change {
  swapping.load_swap returned _ and swapping.OldItem.approve_swap returned _
}

claim before access.item_hold_to_swap(_, _) inside db.change {
  swapping.load_swap returned _ and swapping.OldItem.approve_swap returned _
}

fn add_routes(edit router: access.Router) {
  people.add_routes(edit router)
  buildings.add_routes(edit router)
  rooms.add_routes(edit router)
  items.add_routes(edit router)
  calendars.add_routes(edit router)
  searches.add_routes(edit router)
  meetings.add_routes(edit router)
  setups.add_routes(edit router)
  swapping.add_routes(edit router)
  health.add_routes(edit router)
}

// HOSTS lists the names that the server answers to, and DATABASE_URL names the database.
pub fn main() {
  system.private_file_modes()  // so that this machine's other users can't read what it saves
  host = settings.host("HOST") else "127.0.0.1"
  port = settings.port("PORT") else 8080
  admin_token = Keys.get("ADMIN_TOKEN") else fail config.invalid("ADMIN_TOKEN", "it isn't set")
  if not keys.has_min_size(admin_token, 16) {
    fail config.invalid("ADMIN_TOKEN", "it's under 16 bytes, so it could be guessed")
  }

  http_config = http.Config { max_body: 65_536 }

  // Check the settings first, since a migration can't be undone.
  http_config.validate(host)

  // Transactions behave as if they ran one at a time, across all copies of the server. So what a
  // handler has checked is still true when it commits.
  var opened = db.open_from_settings(db.all_serializable())
  opened.migrate<database.Migrations>()
  probe = health.NewConnection { database: db.open_from_settings(db.all_serializable()) }

  // Up to four cores serve requests. They share what's created above, and the database's
  // connections. Each has its own copy of anything that's created inside this call
  // (`stet doc SERVICE.cores`).
  cores.each(config.core_count(port), _ => {
    with Db = opened, health.Probe = probe {
      http.serve(
        host,
        port,
        http_config,
        request => access.sign_in(request, admin_token),
        http.json_errors,
        add_routes,
      )
    }
  })
}
