// The search for a time and rooms. It holds nothing, so an offer may be gone by the time it's
// booked.
import error
import format { Flat }
import json { Json }
import server/db
import server/http
import server/verbs { Verbs }
import ./access { Member }
import ./calendars { Window }
import ./finder
import ./placement { Placement }
import ./planning { Facts }
import ./timeline { Span }

pub fn add_routes(edit router: http.Router<Text>) {
  // A month's search for thousands of people takes longer than a request's usual share of CPU.
  router.with(http.Options { slow: :finish }, group => group.read("POST /searches", search))
}

const max_days = 31

type Windows = List<Window> where 1 <= it.size <= 100
type Limit = Int where 1 <= it <= 50

data Search is Json { meeting: Flat<planning.Request>, windows: Windows, limit: Limit = 10 }

// `without_room` lists the attendees who have no building, or whose building gets no room.
data Results is Json { offers: List<OfferedTime>, without_room: List<Int> }

data OfferedTime {
  starts_at: Moment,
  ends_at: Moment,
  busy_optional: List<Int>,
  rooms: List<OfferedRoom>,
}

data OfferedRoom {
  id: Int,
  name: Text,
  building_id: Int,
  spare_seats: Int,
  held_from: Moment,
  wheel_in: List<OfferedItem>,
}

data OfferedItem { id: Int, name: Text, kind: Text, held_from: Moment }

fn search(_: Member, request: http.Request, wanted: Search) -> Results {
  windows = wanted.windows.map(window => window.span())
  period = covering(windows)
  error.check(
    period.ends_at - period.starts_at <= 24h * max_days,
    "the windows have to lie within {max_days} days",
  )

  // The connection is given back before the search itself, which may be long.
  facts = db.snapshot(tx => planning.load(edit tx, wanted.meeting.value, period))
  now = Clock.now()
  request.compute(() => find_results(wanted, windows, facts, now))
}

fn covering(windows: [Span]) -> Span {
  require not windows.is_empty()

  var period = windows[0]
  for window in windows {
    period = Span {
      starts_at: min(period.starts_at, window.starts_at),
      ends_at: max(period.ends_at, window.ends_at),
    }
  }

  period
}

fn find_results(wanted: Search, windows: [Span], facts: Facts, now: Moment) -> Results {
  planner = facts.finder(wanted.meeting.value)
  spans = finder.candidate_spans(windows, wanted.meeting.value.length())
  names = Names {
    rooms: Map.of(facts.rooms, room => (room.id, room.name)),
    items: Map.of(facts.items, item => (item.id, item.name)),
  }

  offers = planner.best_offers(spans, now, wanted.limit).map(offer => OfferedTime {
    starts_at: offer.span.starts_at,
    ends_at: offer.span.ends_at,
    busy_optional: planner.busy_optional(offer.span),
    rooms: offer.placements.map(placed => names.describe(placed)),
  })

  Results { offers, without_room: planner.without_room() }
}

data Names { rooms: Map<Int, Text>, items: Map<Int, Text> }

fn Names.describe(self, placed: Placement) -> OfferedRoom {
  OfferedRoom {
    id: placed.room_id,
    name: @rooms.get(placed.room_id) else panic("only a room that was loaded is offered"),
    building_id: placed.building_id,
    spare_seats: placed.spare_seats,
    held_from: placed.held_from,
    wheel_in: placed.loans.map(loan => OfferedItem {
      id: loan.item_id,
      name: @items.get(loan.item_id) else panic("only an item that was loaded is lent"),
      kind: loan.kind,
      held_from: loan.held_from,
    }),
  }
}
