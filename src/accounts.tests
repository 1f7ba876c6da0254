// These tests run the real server, and ask it to delete an account.
import server/scenarios { Reply, TestClient, wait }
import ./scenes { enter, refusal_of, sign_up, with_sample }

with scenarios

fn leave_with(setter: TestClient, body: Str) -> Reply { setter.call("DELETE", "/me", body) }

test "a wrong password doesn't delete an account that has just been made" {
  with_sample((ann, sample) => {
    path = enter(ann, sample)
    for body in [`{"password": "not my password"}`, `{"password": ""}`, `{"password": 5}`] {
      expect refusal_of(leave_with(ann, body)) == "403 bad_password"
      expect ann.get(path).text_at("status") == "waiting"
    }

    expect leave_with(ann, `{"password": "ann password"}`).status() == 204
    expect ann.get(path).status() == 401
  })
}

test "an account can be deleted with no password for ten minutes" {
  with_sample((ann, _) => {
    bo = sign_up("bo")
    expect ann.delete("/me").status() == 204

    wait(11m)
    expect refusal_of(bo.delete("/me")) == "403 bad_password"
    expect leave_with(bo, `{"password": "bo password"}`).status() == 204
  })
}
