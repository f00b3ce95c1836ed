import keys
import server/scenarios
import ./office {
  add_building, add_item, add_meeting, add_person, add_room, admin, meeting_of, path_of, tuesday,
  with_screen, with_server,
}

with scenarios
with Keys, keys.KeyChecks = office.fake_keys()

test "a meeting is shown to its organizer and attendees, and to nobody else" {
  with_server(() => {
    north = add_building("North")
    (ann, bo, cy) = (add_person("ann", north), add_person("bo", north), add_person("cy", none))
    booked = add_meeting(ann, "{meeting_of([bo.id])}, 'optional': [{cy.id}]", "10:00", [
      add_room(north, "Attic", 1),
    ])
    expect booked.text_at("title") == "Merger talks"
      and booked.text_at("ends_at") == tuesday("11:00")
    expect booked.json_at("required") == "[{bo.id}]" and booked.json_at("optional") == "[{cy.id}]"
    expect booked.text_at("rooms.0.room_name") == "Attic"

    path = path_of(booked)
    for person in [ann, bo, cy] {
      expect person.client.get(path).body == booked.body
      expect person.client.get("/meetings").int_at("items.size") == 1
    }

    for outsider in [add_person("di", north).client, admin()] {
      expect outsider.get(path).status() == 404
      expect outsider.delete(path).status() == 404
      expect outsider.get("/meetings").int_at("items.size") == 0
    }
  })
}

test "only the organizer cancels, which frees the people, the room and the items" {
  with_server(() => {
    north = add_building("North")
    (ann, bo, attic) =
      (add_person("ann", north), add_person("bo", north), add_room(north, "Attic", 2))
    _ = add_item(north, "Screen A", "screen")
    path = path_of(add_meeting(ann, with_screen([ann.id, bo.id]), "10:00", [attic]))
    expect ann.client.get("/meetings").int_at("items.size") == 1
    expect bo.client.delete(path).status() == 403
    expect ann.client.delete(path).status() == 204
    expect add_meeting(bo, with_screen([ann.id, bo.id]), "10:00", [attic]).status() == 201
  })
}

test "an attendee who declines is free again, and the meeting goes on for the others" {
  with_server(() => {
    (ann, bo) = (add_person("ann", none), add_person("bo", none))
    path = path_of(add_meeting(ann, meeting_of([ann.id, bo.id]), "10:00", []))
    expect bo.client.delete("{path}/attendance").status() == 204
    expect bo.client.get(path).status() == 404
    expect ann.client.get(path).json_at("required") == "[{ann.id}]"
    expect add_meeting(bo, meeting_of([bo.id]), "10:00", []).status() == 201
  })
}

test "a meeting keeps its room when everyone declines, and its organizer's token is revoked" {
  with_server(() => {
    north = add_building("North")
    (ann, bo, attic) =
      (add_person("ann", north), add_person("bo", north), add_room(north, "Attic", 2))
    path = path_of(add_meeting(ann, meeting_of([ann.id]), "10:00", [attic]))
    expect ann.client.delete("{path}/attendance").status() == 204
    expect admin().delete("/people/{ann.id}/token").status() == 204
    expect add_meeting(bo, meeting_of([bo.id]), "10:00", [attic]).text_at("code") == "unavailable"
  })
}
