import calls { Edit }
import ../../share/landing { Count }
import ../boats
import ./harbor { Harbor, new_morning }
import ./skippers { Skipper, skipper_of }
import ./times { schedule }

// Mornings that several features' scenes start from.

// It's just after 09:00. The crane opens at 10:00 and takes a minute and a half for each box, and
// the auction is at 11:30. Auk has declared 20 boxes, Brent 10 and Coot 30, which just fills that
// time. Only Auk has a phone number.
pub fn three_in_line() -> (Harbor, Skipper, Skipper, Skipper) {
  (harbor, auk, brent) = new_morning(plan: schedule(opens: "10:00", auction: "11:30"), now: "09:00")
  coot = skipper_of("Coot", "cy")
  _ = auk.client.send(Server.boats.set_phone(auk.boat_id, Edit.of("", "555 0100")))
  auk.reserve(20)
  brent.reserve(10)
  coot.reserve(30)
  (harbor, auk, brent, coot)
}

// The same just after 10:00, with Auk in with 26 boxes.
pub fn crane_open() -> (Harbor, Skipper, Skipper, Skipper) {
  (harbor, auk, brent, coot) = three_in_line()
  auk.count(26)
  harbor.wait_until("10:00:01")
  (harbor, auk, brent, coot)
}

// Auk has declared 30 and is expected at 06:40, Brent 20 with no time, and Coot 10 at 05:30.
pub fn two_boats_late() -> (Harbor, Skipper, Skipper, Skipper) {
  ((harbor, auk, brent), coot) = (new_morning(), skipper_of("Coot", "cy"))
  auk.reserve(30, expected: "06:40")
  brent.reserve(20)
  coot.reserve(10, expected: "05:30")
  (harbor, auk, brent, coot)
}

// It's 05:21. Auk has unloaded 20 of its 30 boxes, and Brent is expected at 05:45 with 10.
pub fn gap_before_brent() -> (Harbor, Skipper, Skipper) {
  (harbor, auk, brent) = new_morning()
  auk.reserve(20)
  brent.reserve(10, expected: "05:45")
  harbor.count(auk, 30)
  harbor.unload(["05:00", "05:20"])
  harbor.wait_until("05:21")
  (harbor, auk, brent)
}

// It's 04:00. Auk has declared 20 and counted 40, and then Brent has declared 10.
pub fn both_in(brent_counts: Count = 13) -> (Harbor, Skipper, Skipper) {
  (harbor, auk, brent) = new_morning()
  auk.reserve(20)
  harbor.count(auk, 40)
  brent.reserve(10)
  harbor.count(brent, brent_counts)
  (harbor, auk, brent)
}

// It's 05:30, and Brent's first turn has just followed Auk's.
pub fn both_unloaded(brent_counts: Count = 13) -> (Harbor, Skipper, Skipper) {
  (harbor, auk, brent) = both_in(brent_counts: brent_counts)
  harbor.unload(["05:00", "05:20", "05:30"])
  (harbor, auk, brent)
}

// Auk has reserved for Tuesday, and never comes.
pub fn auk_never_comes() -> (Harbor, Skipper, Skipper) {
  (harbor, auk, brent) = new_morning()
  auk.reserve(20)
  (harbor, auk, brent)
}
