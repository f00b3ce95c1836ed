// Small rooms, items and times for tests of the rules. Times are minutes since `at(0)`.
import ./fields { Seats, SetupMinutes, Tag }
import ./placement { Item, Layout, Needs, Room, Slot }
import ./timeline { Span, Timeline }

pub fn at(minute: Int) -> Moment { Moment.epoch() + 1m * minute }

pub fn span(from: Int, to: Int) -> Span { Span { starts_at: at(from), ends_at: at(to) } }

pub fn timeline_of(from: Int, to: Int) -> Timeline { Timeline.of([span(from, to)]) }

pub fn slot(from: Int, to: Int) -> Slot { Slot { span: span(from, to), now: at(0) } }

pub fn room(id: Int, seats: Seats, setup_minutes: SetupMinutes = 0) -> Room {
  var layouts = Map<Tag, Layout>()
  layouts["boardroom"] = Layout { seats, setup_minutes }
  Room {
    id,
    name: "Room {id}",
    building_id: 1,
    in_service: true,
    access: [],
    fixtures: Map(),
    layouts,
    holds: Timeline.of([]),
  }
}

pub fn item(id: Int, kind: Tag, setup_minutes: SetupMinutes = 0) -> Item {
  Item {
    id,
    name: "Item {id}",
    building_id: 1,
    in_service: true,
    kind,
    setup_minutes,
    holds: Timeline.of([]),
  }
}

pub fn needs(headcount: Size) -> Needs {
  Needs { building_id: 1, headcount, access: [], layout: "boardroom", equipment: Map() }
}
