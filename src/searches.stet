// The search for a time and rooms. It holds nothing, so an offer may be gone by the time it's
// booked.
import error
import format { Flat }
import json { Json }
import uuid { Uuid }
import server/db
import server/http
import server/verbs { Verbs }
import ./access { Member }
import ./calendars { Window }
import ./finder { Finder, Offer }
import ./placement { Placement }
import ./planning { Facts }
import ./timeline { Span }

pub fn add_routes(edit router: access.Router) {
  // A month's search for thousands of people takes longer than a request's usual share of CPU.
  // With a `time_limit`, any number of them may use more, and `cpu` only limits each stretch.
  router.with(
    http.Options { cpu: 1s, time_limit: 30s },
    group => group.read("POST /searches", search),
  )
}

const max_days = 31

type Windows = List<Window> where 1 <= it.size <= 100
type Limit = Int where 1 <= it <= 50

data Search is Json {
  request: Flat<planning.Request>,
  windows: Windows,
  limit: Limit = 10,
  replacing: Uuid? = none,
}

// `without_room` lists the attendees who have no building, or whose building gets no room.
data Results is Json { offers: List<OfferedTime>, without_room: List<Int> }

data OfferedTime {
  starts_at: Moment,
  ends_at: Moment,
  busy_optional: List<Int>,
  rooms: List<OfferedRoom>,
}

data OfferedRoom {
  id: Int,
  name: Text,
  building_id: Int,
  spare_seats: Int,
  held_from: Moment,
  wheel_in: List<OfferedItem>,
}

data OfferedItem { id: Int, name: Text, kind: Text, held_from: Moment }

fn search(caller: Member, http_request: http.Request, wanted: Search) -> Results {
  // Outside the period that's loaded, everyone and everything would seem free.
  claim before planning.load(_, _, loaded, _) {
    every window in wanted.windows {
      loaded.starts_at <= window.from and window.to <= loaded.ends_at
    }
  }

  // It searches the organizer's own windows, and not the gaps between them.
  claim before find_results(_, searched, _, _) {
    searched.size == wanted.windows.size and every i, window in wanted.windows {
      searched[i].starts_at == window.from and searched[i].ends_at == window.to
    }
  }

  windows = wanted.windows.map(window => window.span())
  period = covering(windows)
  error.check(
    period.ends_at - period.starts_at <= 24h * max_days,
    "the windows have to lie within {max_days} days",
  )

  // The connection is given back before the search itself, which may be long.
  facts = db.snapshot(tx => {
    replacing = wanted.replacing.map(id => {
      planning.check_replaceable(access.own_meeting(edit tx, caller, id), Clock.now())
    })

    planning.load(edit tx, wanted.request.value, period, replacing)
  })

  now = Clock.now()
  http_request.compute(() => find_results(wanted, windows, facts, now))
}

fn covering(windows: [Span]) -> Span {
  require not windows.is_empty()

  claim every window in windows { timeline.is_inside(window, result) }
  claim windows.any(window => window.starts_at == result.starts_at)
  claim windows.any(window => window.ends_at == result.ends_at)

  var period = windows[0]
  for window in windows {
    period = Span {
      starts_at: min(period.starts_at, window.starts_at),
      ends_at: max(period.ends_at, window.ends_at),
    }
  }

  period
}

fn find_results(wanted: Search, windows: [Span], facts: Facts, now: Moment) -> Results {
  spec request = wanted.request.value
  spec planned =
    Finder(facts.attendees, request.layout, request.equipment, facts.rooms, facts.items)
  spec best =
    planned.best_offers(finder.candidate_spans(windows, 1m * request.minutes), now, wanted.limit)

  // So all that's proved of the best offers is true of the reply.
  claim result.offers.size == best.size and every i, told in result.offers {
    told.tells_of(best[i]) and told.busy_optional == planned.busy_optional(best[i].span)
  }

  claim result.without_room == planned.without_room()

  planner = facts.finder(wanted.request.value)
  spans = finder.candidate_spans(windows, wanted.request.value.length())
  names = Names {
    rooms: Map.of(facts.rooms, room => (room.id, room.name)),
    items: Map.of(facts.items, item => (item.id, item.name)),
  }

  offers = planner.best_offers(spans, now, wanted.limit).map(offer => OfferedTime {
    starts_at: offer.span.starts_at,
    ends_at: offer.span.ends_at,
    busy_optional: planner.busy_optional(offer.span),
    rooms: offer.placements.map(placed => names.describe(placed)),
  })

  Results { offers, without_room: planner.without_room() }
}

data Names { rooms: Map<Int, Text>, items: Map<Int, Text> }

fn Names.describe(self, placed: Placement) -> OfferedRoom {
  claim result.tells_of(placed)

  OfferedRoom {
    id: placed.room_id,
    name: @rooms.get(placed.room_id) else panic("only a room that was loaded is offered"),
    building_id: placed.building_id,
    spare_seats: placed.spare_seats,
    held_from: placed.held_from,
    wheel_in: placed.loans.map(loan => OfferedItem {
      id: loan.item_id,
      name: @items.get(loan.item_id) else panic("only an item that was loaded is lent"),
      kind: loan.kind,
      held_from: loan.held_from,
    }),
  }
}

spec fn OfferedTime.tells_of(self, offer: Offer) -> Bool {
  @starts_at == offer.span.starts_at
    and @ends_at == offer.span.ends_at
    and @rooms.size == offer.placements.size
    and every i, room in @rooms { room.tells_of(offer.placements[i]) }
}

spec fn OfferedRoom.tells_of(self, placed: Placement) -> Bool {
  @id == placed.room_id
    and @building_id == placed.building_id
    and @spare_seats == placed.spare_seats
    and @held_from == placed.held_from
    and @wheel_in.size == placed.loans.size
    and every i, loan in placed.loans {
      @wheel_in[i].id == loan.item_id
        and @wheel_in[i].kind == loan.kind
        and @wheel_in[i].held_from == loan.held_from
    }
}
