stet 55 sha384:26ddffcae810c9e652173bd82c143449b901fbec22662ef3d37be99e9c436ea6b13803723d2f2c6d0cbd96cded67af8a

// All that this program may access. If its code needs more, stet check says what to add.
limits src/main.stet
  may listen on ($HOST or 127.0.0.1):($PORT or 8080)
  may connect to $DATABASE_URL

  // One file says which rows a statement can reach. Plain SQL can reach any (stet doc POSTGRES).
  only src/access may use server/tables
  only src/access may use src/problems.stet
  nobody may use db.unchecked

  // Every request uses main's database and pool. Only the health check has its own.
  only src/main, src/health may use db.Db.implement, db.Pool.implement

  // The library's callers keep the rights that they had when the request's headers arrived. So every
  // route takes one from src/access, which looks again.
  nobody may use http.SignedIn.admit, http.IfSignedIn.admit, http.Staff.admit, http.MaybeStaff.admit, verbs.HasRole.admit

  // Nothing is booked, changed or swapped without the checks in these modules.
  only src/booking may use src/access.attendees_to_add, src/access.room_holds_to_add, src/access.item_holds_to_add
  only src/booking, src/resizing may use src/access.meeting_to_change, src/access.attendees_to_change, src/access.room_holds_to_change
  only src/resizing may use src/access.item_holds_to_change
  only src/swapping may use src/access.room_hold_to_swap, src/access.item_hold_to_swap
