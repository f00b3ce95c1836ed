// The sizes and spellings of what clients send. A request that breaks one gets 400.
import server/http
import server/owned

// A list's `after` and `limit`, from the query string.
pub type Paging = owned.Wanted<100>

pub type Name = Text
  where not it.is_blank() and it.char_count() <= 200, "must be 1 to 200 characters, and not blank"

const tag_characters = ascii_set("abcdefghijklmnopqrstuvwxyz0123456789_")

// Names a layout, a kind of equipment or an access feature, such as "hearing_loop". Tags are
// matched exactly, so there's only one way to spell each.
pub type Tag = Text
  where 1 <= it.size <= 40 and it.bytes.all(byte => tag_characters.has(byte)),
    "must be 1 to 40 lower-case letters, digits or underscores"

pub type Tags = List<Tag> where it.size <= 50

pub type Seats = Int where 1 <= it <= 100_000
pub type Quantity = Int where 0 <= it <= 1_000

pub const max_setup_minutes = 1_440
pub type SetupMinutes = Int where 0 <= it <= max_setup_minutes

// How many of each kind, as in {"screen": 1, "microphone": 2}.
pub type Equipment = Map<Tag, Quantity> where it.size <= 50

const year_9999 = Moment.from_seconds(253_370_764_800)

// This leaves room to add a meeting's length, and still write the result in RFC 3339.
pub type Time = Moment where Moment.epoch() <= it < year_9999, "must be in the years 1970 to 9998"

// Narrows a list to what hasn't ended by `from`, which is now unless it's given.
pub data Since is http.Query { from: Time? = none }

pub fn Since.time(self) -> Moment {
  if @from is some(time) { time } else { Clock.now() }
}
