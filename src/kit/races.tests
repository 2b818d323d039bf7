// Several calls at once.
import random
import sim
import tasks
import server/scenarios { Reply }

// Makes `count` calls at once, and returns their replies. A scene is too long for one simulation to
// try many orders, so a race takes a seed, which gives each call a head start of its own. A call
// takes about 7 ms, so they still overlap.
pub fn race(seed: sim.Seed, count: Int, call: concurrent fn(Int) -> Reply) -> List<Reply> {
  var rng = random.new(seed)
  delays = List.filled_by(count, _ => 1ms * rng.below(7))
  simulate(only: [], () => tasks.map_index(count, i => {
    sim.sleep(delays[i])
    call(i)
  }))
}
