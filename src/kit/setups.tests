// Mornings that several features' scenes start from.
import ./harbor { Harbor, new_morning, reserve }
import ./skippers { Skipper, skipper_of }

// Auk has declared 30 and is expected at 06:40, Brent 20 with no time, and Coot 10 at 05:30.
pub fn two_boats_late() -> (Harbor, Skipper, Skipper, Skipper) {
  ((harbor, auk, brent), coot) = (new_morning(), skipper_of("Coot", "cy"))
  reserve(auk, 30, expected: "06:40")
  reserve(brent, 20)
  reserve(coot, 10, expected: "05:30")
  (harbor, auk, brent, coot)
}

// It's 05:21. Auk has unloaded 20 of its 30 boxes, and Brent is expected at 05:45 with 10.
pub fn gap_before_brent() -> (Harbor, Skipper, Skipper) {
  (harbor, auk, brent) = new_morning()
  reserve(auk, 20)
  reserve(brent, 10, expected: "05:45")
  harbor.count(auk, 30)
  harbor.unload(["05:00", "05:20"])
  harbor.wait_until("05:21")
  (harbor, auk, brent)
}
