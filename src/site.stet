// A meeting's part in one building, and which of the rooms there is best for it.
import ./placement { Item, Needs, Placement, Room, Slot }
import ./promises

// The rooms are those that suit the people, best first. How good a room is doesn't depend on the
// time, so a search sorts them once, and at each time takes the first that can be had.
pub type Site {
  pub readonly needs: Needs,
  pub readonly rooms: List<Room>,
  pub readonly items: List<Item>,
}
  claim every j in 0..@rooms.size {
    every i in 0..j {
      promises.seats(@rooms[i], @needs) <= promises.seats(@rooms[j], @needs)
    }
  }

pub fn Site.new(needs: Needs, rooms: [Room], items: [Item]) -> Site {
  claim identical(result.needs, needs) and promises.draws_on(result, rooms, items)

  suitable = rooms.filter(room => room.layout_for(needs) is not none)
  wanted =
    items.filter(item => item.building_id == needs.building_id and needs.equipment.has(item.kind))
  Site {
    needs,
    rooms: suitable.sorted_by(
      room => (room.layouts.get(needs.layout)?.seats else 0, count_missing(room, needs), room.id)
    ),
    // so that rooms are held briefly
    items: wanted.sorted_by(item => (item.setup_minutes, item.id)),
  }
}

fn count_missing(room: Room, needs: Needs) -> Int {
  var total = 0
  for kind, wanted in needs.equipment { total += room.shortfall(kind, wanted) }
  total
}

pub fn Site.best_placement(self, slot: Slot) -> Placement? {
  claim (result is not none) == promises.has_room(self, slot)
  claim if result is some(placed) { promises.is_best(placed, self, slot) }

  for room in @rooms {
    if placement.place(room, @needs, @items, slot) is some(placed) { return placed }
  }

  none
}
