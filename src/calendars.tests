import keys
import server/scenarios
import ./office {
  Person, add_appointment, add_meeting, add_person, admin, find_times, meeting_of, tuesday,
  with_server,
}

with scenarios
with Keys, keys.KeyChecks = office.fake_keys()

test "others see when I'm busy, but not why or with how many things" {
  with_server(() => {
    (ann, bo) = (add_person("ann", none), add_person("bo", none))
    for (from, to) in [("10:00", "11:00"), ("09:00", "10:00"), ("15:00", "16:00")] {
      expect add_appointment(ann, "Dentist", from, to).status() == 201
    }

    morning = "from={tuesday("08:00")}&to={tuesday("15:00")}"
    expect bo.client.get("/people/{ann.id}/busy?{morning}").body
      == `{"busy":[{"starts_at":"2027-03-02T09:00:00.000Z","ends_at":"2027-03-02T11:00:00.000Z"}]}`
    expect ann.client.get("/people/{bo.id}/busy?{morning}").body == `{"busy":[]}`
    expect ann.client.get("/people/{office.unknown_id}/busy?{morning}").status() == 404
  })
}

fn ask(asker: Person, about: Person, from: Str, to: Str) -> Text {
  asker.client.get("/people/{about.id}/busy?from={tuesday(from)}&to={tuesday(to)}").body
}

// The whole reply that lists these spans.
fn reply_with(spans: [(Str, Str)]) -> Text {
  listed = spans.map(((from, to)) => "\{'starts_at':'{tuesday(from)}','ends_at':'{tuesday(to)}'}")
  office.object("'busy':[{listed.join(",")}]")
}

test "busy times are cut off at the window's edges, so they don't tell my appointments apart" {
  with_server(() => {
    (ann, bo) = (add_person("ann", none), add_person("bo", none))
    (cy, di) = (add_person("cy", none), add_person("di", none))
    expect add_meeting(di, meeting_of([di.id]), "10:00", []).status() == 201
    for (person, from, to) in [
      (ann, "10:00", "10:30"),
      (ann, "10:30", "11:00"),
      (ann, "11:00", "12:00"),
      (ann, "14:00", "15:00"),
      (cy, "10:00", "12:00"),
      (cy, "14:00", "15:00"),
      (di, "10:45", "11:30"),
    ] {
      expect add_appointment(person, "Dentist", from, to).status() == 201
    }

    expect ask(bo, ann, "10:35", "10:50") == reply_with([("10:35", "10:50")])
    expect ask(ann, ann, "10:35", "10:50") == reply_with([("10:35", "10:50")])
    expect ask(bo, cy, "10:35", "10:50") == reply_with([("10:35", "10:50")])
    expect ask(bo, ann, "09:00", "10:15") == reply_with([("10:00", "10:15")])
    expect ask(bo, ann, "11:30", "14:30") == reply_with([("11:30", "12:00"), ("14:00", "14:30")])
    expect ask(bo, ann, "09:00", "17:00") == reply_with([("10:00", "12:00"), ("14:00", "15:00")])
    expect ask(bo, ann, "12:00", "14:00") == reply_with([])
    expect ask(bo, di, "11:00", "13:00") == reply_with([("11:00", "11:30")])
  })
}

// The next test counts in quarter hours from 10:00, and has so few that engagements often meet.
const quarters = 6
type Quarter = Int where 0 <= it < quarters

fn time_of(quarter: Int) -> Text { "{10 + quarter / 4}:{(quarter % 4 * 15).zero_pad(2)}" }

// It takes up the quarters from one of its ends to the other.
data Engagement { is_meeting: Bool, ends: (Quarter, Quarter) }
type Engagements = List<Engagement> where it.size <= 6

// Returns whether each quarter is taken, which is all that a colleague may learn.
fn fill_calendar(person: Person, engagements: [Engagement]) -> List<Bool> {
  var is_taken = List.filled(quarters, false)
  for engagement in engagements {
    (a, b) = engagement.ends
    (from, to) = (min(a, b), max(a, b) + 1)
    if engagement.is_meeting {
      wish = "'required': [{person.id}], 'minutes': {15 * (to - from)}, 'layout': 'boardroom'"
      clashes = is_taken[from..to].has(true)
      expect add_meeting(person, wish, time_of(from), []).status()
        == if clashes { 409 } else { 201 }
      if clashes { continue }
    } else {
      expect add_appointment(person, "Dentist", time_of(from), time_of(to)).status() == 201
    }

    for quarter in from..to { is_taken[quarter] = true }
  }

  is_taken
}

// The whole reply that lists each run of taken quarters in a window.
fn busy_runs(is_taken: [Bool], from: Int, to: Int) -> Text {
  var starts = List<Text>(), ends = List<Text>()
  for quarter in from..to {
    if not is_taken[quarter] { continue }
    if quarter == from or not is_taken[quarter - 1] { starts.push(time_of(quarter)) }
    if quarter + 1 == to or not is_taken[quarter + 1] { ends.push(time_of(quarter + 1)) }
  }

  reply_with(List.filled_by(starts.size, i => (starts[i][..], ends[i][..])))
}

test "in any window, I'm told just when a colleague is busy, however that's split up" (
  engagements: Engagements,
) {
  set_time_limit(5m)
  with_server(() => {
    (ann, bo) = (add_person("ann", none), add_person("bo", none))
    is_taken = fill_calendar(ann, engagements)
    wish = "'required': [{ann.id}], 'minutes': 15, 'layout': 'boardroom'"
    for from in 0..quarters {
      for to in from + 1..=quarters {
        expect ask(bo, ann, time_of(from), time_of(to)) == busy_runs(is_taken, from, to)

        found = find_times(bo, wish, time_of(from), time_of(to))
        expect found.int_at("offers.size") == is_taken[from..to].count(taken => not taken)
        for quarter in from..to {
          expect found.contains("\"starts_at\":\"{tuesday(time_of(quarter))}") != is_taken[quarter]
        }
      }
    }
  })
}

test "a single microsecond of busy time is shown, and stops a booking" {
  with_server(() => {
    (ann, bo) = (add_person("ann", none), add_person("bo", none))
    times = "'starts_at':'2027-03-02T10:59:59.999999Z','ends_at':'{tuesday("11:00")}'"
    expect ann.client.post("/appointments", office.object("'title': 'Blink', {times}")).status()
      == 201
    expect ask(bo, ann, "10:00", "12:00") == office.object("'busy':[\{{times}}]")
    expect add_meeting(bo, meeting_of([ann.id]), "10:00", []).text_at("code") == "person_busy"
    expect add_meeting(bo, meeting_of([ann.id]), "11:00", []).status() == 201
  })
}

test "only its owner lists or removes an appointment, and not even an admin does" {
  with_server(() => {
    ann = add_person("ann", none)
    id = add_appointment(ann, "Dentist", "09:00", "10:00").text_at("id")
    expect admin().get("/appointments").int_at("items.size") == 0
    expect admin().delete("/appointments/{id}").status() == 404
    expect ann.client.get("/appointments").text_at("items.0.title") == "Dentist"
    expect ann.client.get("/appointments?from={tuesday("10:00")}").int_at("items.size") == 0
    expect ann.client.delete("/appointments/{id}").status() == 204
    expect ann.client.get("/appointments").int_at("items.size") == 0
  })
}

test "an appointment has to end after it starts, at a time that can be stored" {
  with_server(() => {
    ann = add_person("ann", none)
    expect add_appointment(ann, "Dentist", "09:00", "09:00").status() == 400
    endless = `{"title":"Away","starts_at":"2027-03-02T09:00:00Z","ends_at":"9999-12-31T23:59:59Z"}`
    expect ann.client.post("/appointments", endless).status() == 400
  })
}
