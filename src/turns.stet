// How setters share the climbers' time when they ask for foreruns.
import error
import server/http { Response }
import server/slots

// Only a few foreruns are made at a time. Otherwise each of a burst of requests would find one
// left, and climb for up to a second before it was refused. One setter can't take every turn, so a
// rival needn't wait behind her requests, however many there are.
const turns = 4
const turns_per_setter = turns - 1

// Waits until the caller may have a turn, and holds it while `respond` runs.
pub fn run_in_turn(respond: fn() -> Response fails error.Error) -> Response {
  // Each account is a tenant.
  slots.run_when_free("foreruns", () => turns, forever, max_per_tenant: turns_per_setter, respond)
    else fail error.unavailable("the climbers are busy")
}
