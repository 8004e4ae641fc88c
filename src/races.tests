// For the tests of calls that are sent at the same time.
import sim
import tasks
import server/scenarios { Call, Reply }

pub type Milliseconds = Int where 0 <= it <= 4
pub type Delays = [Milliseconds; 2]

// Sends two calls, each after its own delay. Starting the server makes a run so long that
// `simulate` only tries a few orders, but it tries more for each pair of delays that's generated.
pub fn race(delays: Delays, racing: [Call; 2]) -> List<Reply> {
  simulate(only: [], () => tasks.map_index(2, i => {
    if delays[i] > 0 { sim.sleep(1ms * delays[i]) }
    racing[i].send()
  }))
}
