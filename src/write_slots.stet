// Keeps some of the database's connections free for reads. A write holds one while it waits for a
// lock, as for the whole of a recount, so only some writes may run at once. The rest wait here.
import error
import server/http
import server/slots

// The library keeps this many connections for statements that aren't in a transaction.
const reserved_connections = 2

// Besides those, a pool needs one for a write and one for a read.
pub const least_connections = reserved_connections + 2

pub data Limited { at_once: Int, max_body: Size }

// Writes get half of the connections that a transaction can use.
pub fn for_pool(connections: Int, max_body: Size) -> Limited {
  proved require connections >= least_connections

  // One write can always run, and however many are waiting, a read can get a connection.
  claim 1 <= result.at_once < connections - reserved_connections

  Limited { at_once: (connections - reserved_connections) / 2, max_body }
}

pub Limited is http.Order<Text> {
  fn answer(self, edit arrived: http.Arrived<Text>, steps: http.OrderSteps<Text>) -> http.Response {
    arrived.require_path()
    route = arrived.require_route()
    if not route.writes { return arrived.run(steps, route) }

    // Neither a stranger nor a client that's slow to send its body may take a slot.
    arrived.require_caller()
    arrived.read_body(steps, @max_body)
    slots.run_when_free("writes", () => @at_once, 30s, () => arrived.run(steps, route))
      else fail error.unavailable("too many writes are waiting")
  }
}
