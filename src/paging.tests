// These tests run the real server, and ask for a page of a list.
import server/scenarios
import ./scenes { enter, refusal_of, with_sample }

with scenarios

test "a list takes a limit of 1 to 200, and starts again if it can't read `from`" {
  with_sample((ann, sample) => {
    path = enter(ann, sample)
    restarted = ann.get("/routes?from=nonsense")
    expect restarted.status() == 200 and "/routes/{restarted.text_at("routes.0.id")}" == path
    for list in ["/routes", "/weeks/current/standings"] {
      expect ann.get("{list}?limit=200").status() == 200
      for limit in [0, 201] {
        expect refusal_of(ann.get("{list}?limit={limit}")) == "400 bad_request"
      }
    }
  })
}
