// These tests run the real server, and log out of it or delete an account.
import json
import server/scenarios { BodyType, Reply, TestClient, as_user, move_clock, wait }
import ./scene_routes { one_hold_at, sample_named }
import ./scenes {
  enter, next_morning, nightfall_of, refusal_of, sign_up, standing, standings_for, wait_for_report,
  with_sample, with_short_nights,
}

with scenarios

fn leave_with(setter: TestClient, body: Str) -> Reply { setter.call("DELETE", "/me", body) }

fn expect_kept(setter: TestClient, reply: Reply) {
  expect setter.get("/routes").status() == 200
  expect refusal_of(reply) == "403 bad_password"
}

test "a wrong password doesn't delete an account that has just been made" {
  with_sample((ann, sample) => {
    path = enter(ann, sample)
    for body in [`{"password": "not my password"}`, `{"password": ""}`, `{"password": 5}`] {
      expect refusal_of(leave_with(ann, body)) == "403 bad_password"
      expect ann.get(path).text_at("status") == "waiting"
    }

    expect leave_with(ann, `{"password": "ann password"}`).status() == 204
    expect ann.get(path).status() == 401
  })
}

test "an account can be deleted with no password for ten minutes" {
  with_sample((ann, _) => {
    bo = sign_up("bo")
    expect ann.delete("/me").status() == 204

    wait(each(11m, 24h))
    expect refusal_of(bo.delete("/me")) == "403 bad_password"
    expect leave_with(bo, `{"password": "bo password"}`).status() == 204
  })
}

test "logging out ends just that session, and a body that can't be read deletes nothing" {
  with_sample((ann, sample) => {
    (path, second) = (enter(ann, sample), scenes.log_in("ann"))
    expect ann.post("/logout", "").status() == 204 and ann.get("/routes").status() == 401

    expect refusal_of(leave_with(second, "\{")) == "400 bad_request"
    routes = second.get("/routes")
    expect "/routes/{routes.text_at("routes.0.id")}" == path
    expect routes.text_at("routes.0.status") == "waiting"
  })
}

test "a rival's password deletes neither account, and no body can name another's" {
  with_sample((ann, sample) => {
    joined = scenes.join("bo")
    bo = as_user("bo").with_login(joined)
    path = enter(bo, sample)
    expect_kept(ann, leave_with(ann, `{"name": "bo", "password": "bo password"}`))

    // A rival can learn his account's id from the standings' `next`.
    id = each(joined.text_at("id"), bo.get(path).text_at("id"))
    naming_bo = json.object().put("name", "bo").put("id", id).finish()
    (body, body_type) = each((naming_bo, BodyType.json), (id, BodyType.form))
    expect ann.call("DELETE", "/me", body, body_type).status() == 204
    expect ann.get("/routes").status() == 401
    expect next_morning(bo, path).status() == 200
  })
}

// A password, as it's written in a body.
type Password = right | in_json(json.Sample) | in_form(Text)

fn Password.body(self) -> (Text, BodyType) {
  match self {
    :right => (`{"password": "ann password"}`, :json)
    :in_json(value) => (json.object().put("password", value.tree()).finish(), :json)
    :in_form(text) => ("password={text.percent_encode()}", :form)
  }
}

// The session's age is negative if the clock has been set back.
fn with_session_aged(age: Duration, scenario: fn(TestClient)) {
  with_sample((ann, _) => {
    move_clock(age)
    scenario(ann)
  })
}

test "only the right password, or none in a new session, deletes an account" (sent: Password) {
  age = each(-5m, 0m, 9m, 11m)
  with_session_aged(age, ann => {
    (body, body_type) = sent.body()
    reply = ann.call("DELETE", "/me", body, body_type)
    may_leave = match sent {
      :right | :in_json(:text("ann password")) | :in_form("ann password") => true
      // A float that isn't finite is written as null too.
      else => body == `{"password":null}` and age < 10m
    }

    if may_leave {
      expect reply.status() == 204 and ann.get("/routes").status() == 401
    } else {
      expect_kept(ann, reply)
    }
  })
}

test "a wrong password is seen however oddly it's sent" {
  (body, body_type) = each(
    (`{"password": false}`, BodyType.json),
    (`{"password": [null]}`, BodyType.json),
    (`{"password": ["ann password"]}`, BodyType.json),
    (`{"pass\u0077ord": 5}`, BodyType.json),
    (`{"password": "\ud800"}`, BodyType.json),
    (`{"password": 5, "note": "\ud800"}`, BodyType.json),
    (`{"password": 5}`, BodyType.form),
    (`{"password": "wrong"}`, BodyType.text),
    ("\u{feff}\{\"password\": \"wrong\"}", BodyType.text),
    ("password", BodyType.form),
    ("password=%ff", BodyType.form),
    ("password=wrong&password=ann+password", BodyType.form),
  )

  with_sample((ann, _) => expect_kept(ann, ann.call("DELETE", "/me", body, body_type)))
}

test "a setter who leaves as night falls is gone from the standings" {
  with_short_nights(() => {
    (ann, bo) = (sign_up("ann"), sign_up("bo"))
    _ = wait_for_report(ann, enter(ann, sample_named("Arete")))
    waiting = enter(ann, one_hold_at(80, 170))
    path = enter(bo, one_hold_at(80, 170))
    wait(nightfall_of(ann, waiting) - Clock.now())
    expect simulate(only: [], () => ann.delete("/me").status()) == 204
    _ = wait_for_report(bo, path)
    wait(60s)
    expect standings_for(bo) == [standing(1, "bo", "Arete")]
  })
}

test "whoever takes a leaver's name gets nothing from the route that was waiting" {
  with_short_nights(() => {
    leaver = sign_up("ann")
    path = enter(leaver, sample_named("Arete"))
    expect leaver.delete("/me").status() == 204
    ann = sign_up("ann")
    wait(2m)
    expect ann.get(path).status() == 404 and ann.get("/routes").int_at("routes.size") == 0
    expect standings_for(ann).is_empty()
  })
}
