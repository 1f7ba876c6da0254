// These tests run the real server, and look at its weeks.
import server/scenarios { anonymous, day, wait }
import ./scenes { with_server }

with scenarios

test "a week is shown once it has begun, and stays as it was" {
  with_server(() => {
    first = anonymous().get("/weeks/current")
    expect first.text_at("week") == "2027-03-01"
    expect first.text_at("ends_at") == "2027-03-08T00:00:00.000Z"
    for name in ["2027-03-08", "2027-02-23", "soon"] {
      expect anonymous().get("/weeks/{name}").status() == 404
    }

    wait(7 * day)
    expect anonymous().get("/weeks/current").text_at("week") == "2027-03-08"
    expect anonymous().get("/weeks/2027-03-01").body == first.body
  })
}
