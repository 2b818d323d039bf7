// One morning at the crane, and how boats join its line, change their numbers and leave it.
import calls
import ../share/landing { Boxes, Count, Landing, Round }
import ./timetable {
  brings_forward, clearing_costs_only_its_boxes, delays_no_first_turn, line_start_micros,
  wait_for_boat,
}

pub type Pace = Decimal(2) where 0.05 <= it <= 60, "Enter from 0.05 to 60 minutes."

pub type Notice = Text where it.char_count() <= 300, "Keep the notice to 300 characters."

// What the harbor master sets. `zone` is the name of the time zone that the morning is shown in.
pub data Plan {
  opens_at: Moment,
  auction_at: Moment,
  minutes_per_box: Pace,
  zone: Text = "UTC",
  notice: Notice = "",
} where opens_at < auction_at

// Boats that miss the auction still have to unload, so the morning goes on well past its start.
pub fn Plan.is_over(self, now: Moment) -> Bool { now >= @auction_at + 12h }

// This stops a count from being entered under a later morning by mistake.
pub fn Plan.takes_counts(self, now: Moment) -> Bool { now >= @opens_at - 24h }

pub data Morning { plan: Plan, landings: Map<Text, Landing> = Map() }  // by boat id

pub fn Morning.landing(self, boat: Str) -> Landing {
  @landings.get(boat) else fail calls.not_found("That boat isn't in the line.")
}

// Returns a ticket that's behind every turn, and every place that's kept.
pub fn Morning.last_ticket(self) -> Int {
  claim every _, other in @landings { highest_ticket(other) < result }

  (@landings.values().map(highest_ticket).max() else 0) + 1
}

fn highest_ticket(landing: Landing) -> Int {
  max(landing.held_ticket() else 0, landing.second?.ticket else 0)
}

pub fn Morning.reserve(edit self, boat: Str, boxes: Boxes, expected_at: Moment? = none) {
  claim succeeds == not (old @landings).has(boat)
  claim if succeeds {
    @landings.get(boat)?.declared == boxes and is_last(self, boat)
  }

  claim every now: Moment { delays_no_first_turn(old self, self, boat, now) }

  if @landings.has(boat) { fail calls.invalid("That boat is already in the line.") }
  @landings[boat] = Landing.reserved(boxes, @last_ticket(), expected_at: expected_at)
}

pub fn Morning.declare(edit self, boat: Str, boxes: Boxes) {
  claim if succeeds { @landings.get(boat)?.declared == boxes }
  claim if succeeds { brings_forward(old self, self, boat, boxes) }
  claim if succeeds and (old @landings).get(boat) is some(was) and boxes > was.declared {
    is_last(self, boat)
  }

  claim every now: Moment { delays_no_first_turn(old self, self, boat, now) }

  @landings[boat] = @landing(boat).with_declaration(boxes, @last_ticket())
}

pub fn Morning.set_expected_time(edit self, boat: Str, expected_at: Moment?) {
  claim if succeeds { @landings.get(boat)?.expected_at == expected_at }
  claim every round: Round {
    every ticket: Int {
      every now: Moment {
        line_start_micros(self, round, ticket, now)
          == line_start_micros(old self, round, ticket, now)
      }
    }
  }

  @landings[boat] = @landing(boat).with_expected_time(expected_at)
}

pub fn Morning.enter_count(edit self, boat: Str, count: Count) {
  claim if (old @landings).get(boat) is some(was) and not was.has_begun() { succeeds }
  claim if succeeds { @landings.get(boat)?.count == count }
  claim @landings.get(boat)?.has_begun() == (old @landings).get(boat)?.has_begun()
  claim if succeeds { brings_forward(old self, self, boat, count) }
  claim every now: Moment { delays_no_first_turn(old self, self, boat, now) }

  was = @landing(boat)
  counted = was.with_count(count, @last_ticket())
  prove every ticket: Int {
    every now: Moment {
      wait_for_boat(@plan, counted, :first, ticket, now)
        <= wait_for_boat(@plan, was, :first, ticket, now)
    }
  }

  @landings[boat] = counted
}

pub fn Morning.clear_count(edit self, boat: Str) {
  claim if succeeds { clearing_costs_only_its_boxes(old self, self, boat) }

  @landings[boat] = @landing(boat).with_count_cleared(@last_ticket())
}

pub fn Morning.leave(edit self, boat: Str) {
  claim every now: Moment { delays_no_first_turn(old self, self, boat, now) }

  if @landing(boat).has_begun() {
    fail calls.invalid("That boat has begun unloading, so it can't leave the line.")
  }

  _ = @landings.swap_remove(boat)
}

// Whether this boat's first turn is behind every other first turn.
spec fn is_last(morning: Morning, boat: Str) -> Bool {
  morning.landings.get(boat)?.first is some(own) and every id, other in morning.landings {
    if id != boat and other.first is some(turn) { turn.ticket < own.ticket }
  }
}
