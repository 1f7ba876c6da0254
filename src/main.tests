// These two tests find each of the real server's handlers by themselves, so they cover a new one
// too. The scenes about one subject are in the file that's named for it.
import server/access_test { Customer }
import server/request_search
import server/scenarios { wait }
import ./scene_routes { one_hold_at, sample_named, with_other_kinds }
import ./scenes { ask_for, enter, log_in, sign_up, wait_for_report, with_short_nights }

// The tests start from this setter, and copy her requests.
fn set_up_setter(name: Str) -> Customer {
  (owner, spare) = (sign_up(name), log_in(name))
  path = enter(owner, with_other_kinds(one_hold_at(80, 170, name)))
  expect ask_for(owner, path, "pia").status() == 201
  wait(60s)
  _ = wait_for_report(owner, path)
  expect owner.get("{path}/climbs/pia").status() == 200
  expect owner.delete(enter(owner, sample_named(name))).status() == 204
  waiting = enter(owner, one_hold_at(80, 170, name))
  expect ask_for(owner, waiting, "pia").status() == 201

  // The access test copies this request. Left to make one up, it sends an id as the whole body,
  // which deletes the sender's own account and ends its tries. Don't add a password: a rival's copy
  // would then be refused, and the test would pass without deleting anything.
  expect sign_up("{name}2").delete("/me").status() == 204

  Customer { people: [owner], leavers: [(spare, spare.new_request("POST", "/logout", ""))] }
}

test "no setter can see or change another's data" with scenarios {
  set_time_limit(5m)
  access_test.run(with_short_nights, set_up_setter, [:shared("/weeks/*"), :shared("/climbers")])
}

// This fails if a generated request breaks one of `State.rules`, causes a panic or gets a 500.
test "no sequence of requests breaks a rule" (seed: request_search.Seed) with scenarios {
  set_time_limit(5m)
  request_search.run(with_short_nights, seed, set_up_setter)
}
