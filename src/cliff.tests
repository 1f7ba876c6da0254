import ./fixtures { moment }

test "a week runs from Monday to Sunday" {
  week = week_at(moment("2027-03-07T23:59:59Z"))
  expect "{week}" == "2027-03-01"
  expect week_end(week) == moment("2027-03-08T00:00:00Z")
  expect "{week_at(week_end(week))}" == "2027-03-08"
}

test "night falls at midnight, unless the gap is shorter" {
  expect next_nightfall(moment("2027-03-01T23:59:59.999Z"), 86_400)
    == moment("2027-03-02T00:00:00Z")
  expect next_nightfall(moment("2027-03-02T00:00:00Z"), 86_400) == moment("2027-03-03T00:00:00Z")
  expect next_nightfall(moment("2027-03-02T09:00:01Z"), 60) == moment("2027-03-02T09:01:00Z")
  expect NightGap.of(each(0, 7, 172_800)) is none
}

test "none of a face's own holds is in weak rock, or crowds another" (week: Date) {
  face = invent_brief(week).face
  for hold in face.holds() {
    expect face.weak_patches.all(p => hold.squared_distance(p.x, p.y) > p.radius * p.radius)
    expect face.holds().count(other => hold.squared_distance(other.x, other.y) < 900) == 1
  }
}

test "the next week has another face" {
  now = moment("2027-03-01T09:00:00Z")
  expect invent_brief(week_at(now)).face != invent_brief(week_at(now + 168h)).face
}
