# Setting the Crag

A route setting game, as an HTTP service. Each week brings a new rock face and a requested grade. You place rungs and holds on it, and say which line you intend. Overnight, five simulated climbers of different sizes work out their own ways up, and you get each ascent, its hardest move and any shortcut that skipped your line.

## Running it

    stet build
    NIGHT_SECONDS=5 tmp/main

It listens on http://127.0.0.1:8080 (set `HOST` and `PORT` to change that), and keeps its data in data/ (or `DATA`). Night falls at midnight UTC. To try it without waiting, set `NIGHT_SECONDS` as above, to any number that divides a day.

Run the following in a second terminal, with `curl` and `jq`. It signs up, enters the week's sample route with its jugs changed to edges, has Noor forerun it, waits for the night, and reads the result. A forerun is one climber's early try at your line.

    U=http://127.0.0.1:8080
    AUTH="Authorization: Bearer $(curl -s $U/join --json '{"name": "ann", "password": "a long password"}' | jq -r .token)"
    curl -s $U/weeks/current/picture > face.svg
    curl -s $U/weeks/current/sample | sed 's/"jug"/"edge"/g' > route.json
    ID=$(curl -s -X PUT $U/routes/tonight -H "$AUTH" --json @route.json | jq -r .id)
    curl -s $U/routes/$ID/foreruns -H "$AUTH" --json '{"climber": "noor"}' | jq '{grade, next_hold, stopped_by}'
    while curl -s $U/routes/$ID -H "$AUTH" | jq -e '.status | IN("waiting", "climbing")' > /dev/null; do sleep 1; done
    curl -s $U/routes/$ID/report -H "$AUTH" | jq '{requested_grade, grade, line_grade, points}'
    curl -s $U/routes/$ID/climbs/pia -H "$AUTH" | jq -c '.moves[] | [.limb, .to, .strain, .rests]'
    curl -s $U/routes/$ID/picture -H "$AUTH" > route.svg
    curl -s $U/weeks/current/standings -H "$AUTH"

## Requests

| Request | What it does |
|-|-|
| `POST /join`, `POST /login` | Take a `name` and a `password`, and return a `token` |
| `GET /climbers` | Each climber's size, strength and stamina |
| `GET /weeks/:week` | The face, the kit and the requested grade. A week is `current`, or its Monday's date |
| `GET /weeks/:week/picture`, `/sample` | The face as SVG, and a plain route up it to start from |
| **With a token** | |
| `PUT /routes/tonight` | Enters or replaces your route for the coming night: `{week, name, holds: [{x, y, kind}], line: [{x, y}]}` |
| `DELETE /routes/:id` | Withdraws your waiting route, and answers 204 |
| `GET /routes`, `GET /routes/:id` | Your routes, each `waiting`, `climbing` or `climbed` |
| `POST /routes/:id/foreruns` | Has the `{climber}` try your waiting route now, keeping to your line. You have three for each night |
| `GET /routes/:id/foreruns` | That route's `foreruns`, oldest first, and how many are `left` |
| `GET /routes/:id/report` | The grade and the line's own, your points, each ascent with its hardest move and shortcuts, and where the others turned back |
| `GET /routes/:id/climbs/:climber` | Her climb hold by hold, with all four limbs after each move |
| `GET /routes/:id/picture` | Each climber at her hardest move, as SVG |
| `GET /weeks/:week/standings` | The setters, ranked by their best route of the week. Every setter sees your name, and that route's name, grade and points |
| `POST /logout` | Ends the session |
| `DELETE /me` | Deletes your account, with its routes, foreruns, reports and standings of every week, and answers 204. It takes your `{password}` |

Send your token as `Authorization: Bearer …`. A refusal is `{error, message}`, where `error` is a code. A report, a replay or a route's picture gets 409 `not_climbed_yet` until the climbers are done.

**Lists.** A list takes `?limit=`, from 1 to 200, and `?from=`, which is the last page's `next`. With a `from` that it can't read, it starts again at the first page. The standings' `next` holds the last row's night and its setter's account id, and that id shows when they joined.

**Repeats.** To retry an entry, a forerun or a withdrawal safely, send it with an `Idempotency-Key` header of your choosing. For a day, the same request under that key gets the first reply and does nothing more, and a different one gets 409 `key_reused`. A refused request doesn't use its key up.

**Leaving.** If the body of `DELETE /me` has a `password` other than null, it has to be the right one. Anything else, even an empty one or a number, gets 403 `bad_password` and deletes nothing. A request with no password is accepted for ten minutes after joining or logging in, and then gets that 403. After five wrong passwords you get one try every 30 s, and one that comes sooner waits or gets 429.

## The game

**Setting.** The face is 400 cm wide and 800 high, with `y` up from the ground. It has a start, a finish and some natural holds, which any climber may use. The week's kit limits your rungs, and your holds of all other kinds together. Each has to be outside the weak patches, at least 30 cm from any other, and at least 30 cm above the ground and below the finish. Your `line` lists the holds, placed or natural, that you mean the hands to take between the start and the finish.

| Kind | rung | jug | edge | pocket | sloper | crimp | chip |
|-|-|-|-|-|-|-|-|
| Strain to hang from | 0 | 4 | 10 | 14 | 18 | 22 | feet only |
| Strain to stand on | 0 | 1 | 2 | 5 | 4 | 3 | 4 |
| Wide enough for both hands or both feet | yes | yes | yes | no | yes | no | no |

A route that breaks these rules gets 422 with one of the codes below. Where one hold is at fault, the message says which.

| Code | Why |
|-|-|
| `too_many_rungs`, `too_many_holds` | It uses more than the week's kit |
| `not_in_kit` | A hold's kind is `ground`, which nobody can place |
| `out_of_bounds` | A hold is too near the ground, or isn't far enough below the finish |
| `weak_rock` | A hold's center is inside a weak patch, or on its rim |
| `too_close` | A hold is under 30 cm from another, placed or natural |
| `bad_line` | The line is empty, names a hold twice, or names the start, the finish, a chip or a spot with no hold |

A hold that's off the face or of an unknown kind gets 400 `bad_request`, and a `week` that isn't the current one gets 409 `week_not_open`.

**Names.** Every rival may be sent your route's name. It has 1 to 80 characters, or else it gets 400 `bad_request`. Before the week, the holds or the line are looked at, it gets 400 `bad_name` in either of these cases, and the message says which:
- It has a control character (U+0000 to U+001F, U+007F to U+009F), a line or paragraph separator (U+2028, U+2029), or a direction control (U+202A to U+202E, U+2066 to U+2069).
- It's blank: each of its characters is Unicode white space, U+200B to U+200F, U+2060 or U+FEFF.

Any other name is kept exactly as it was sent, in any script, with its emoji and its outer spaces. Some of those will look blank or odd in some fonts. A route that an earlier release saved keeps its name, whatever that is.

**Climbing.** A climber's `reach` limits how far a hand can be from a foot, her `span` one hand from the other, and her `stride` her feet. A move's strain comes from the holds that carry her and the one she catches, the slope, and how stretched, bunched up or off balance she is. It can't be more than her `strength`. A fifth of it adds to her fatigue, which can't pass her `stamina`. She rests, and loses all of that, when both feet are on wide holds and a hand is on a rung, or on a jug that isn't on an overhang. She has finished when both hands are on the finish.

**Strain.** A move's strain is the sum of these. Each division and each distance is rounded down.
- To move a hand: the strain to hang from the other hand's hold, half of that for the hold she catches, and the strain to stand on each foothold. If the hand that she hangs by is out to the side of both feet, add 1 for each 10 cm.
- To move a foot: the average strain to hang from her two handholds, and the strain to stand on the other foothold.
- The slope at her lower hand after the move, which is 0 for a slab, 3 for vertical rock and 7 for an overhang.
- Her posture after the move, in percent of her reach. Add 1 for each 2 by which the longest distance from a hand to a foot is over 70, and for each 2 by which her lower hand's height above her higher foot is under 45.

**Grading.** Each climber takes the way whose hardest move is easiest, and of those the one with the least strain in all. Her grade is 1 for a hardest strain of 0 to 4, 2 for 5 to 9, and so on. The route gets the lowest of their grades.

**Keeping to the line.** Put the start, your line's holds and the finish in that order. A climber who keeps to the line moves a hand only to a later hold than the one it leaves, and at most one past her leading hand's. Her feet may use anything. She goes as far along the line as her leading hand can get, even where it leads down, and both hands on the finish is further than one. She chooses among the ways there as above. The night's climbers know nothing of your line, but each then goes up again and keeps to it. The report's `line_grade` is the lowest grade of those who finish that way, and an ascent's `line_strain` is the strain of her hardest move that way. Either is null if there's no such finish, and neither affects your points.

**Foreruns.** A forerun keeps to the line. It has a replay's fields, its `number`, and the `holds` and `line` that she tried. If she finished, it has a `grade` and a `hardest_move`. If not, `next_hold` is the first hold of the line that she didn't take, or else the finish. `stopped_by` is then `stamina` if she'd get further with unlimited stamina, else `strength` if she would with unlimited strength as well, and else `reach`. The first of these refusals applies: 400 `bad_request` for a body that can't be read or an unknown climber, 404 for a route that isn't yours, 409 `too_late` from its nightfall, and 409 `no_foreruns_left`.

**Withdrawing.** Until its nightfall you can withdraw your route. It's then gone, with its foreruns: its id gets 404, it isn't climbed, and it earns no report or standing. You may enter another for that night, which has a new id, and withdraw that too. The foreruns that you've had still count toward the night's three. The first of these refusals applies: 404 for a route that isn't yours, and 409 `too_late` from its nightfall.

**Scoring.** The requested grade earns 300 points, one grade off 200, and two off 100. Each ascent adds 10, and up to 10 more as the holds that her hands took match your line. A route that nobody gets up has no grade and no points.

## Speed

A route takes about 0.1 s to climb. The slowest that was found, with the whole kit in one cluster, takes under 4 s. A forerun takes about 10 ms, and the slowest about 1 s. With six setters forerunning such a cluster at once, the server takes about 50 MB. Four foreruns are made at a time, at most three of them for one setter, and other requests for one wait their turn, so several setters together can keep you waiting. A repeat isn't climbed again.

## What's proved, and what's only tested

`stet prove` checks the proofs, and `stet test --scripts` runs the tests. The numbers in brackets are those of the rules in NOTES.md. The proofs have three limits throughout:
- They cover the values that go into a reply. That a request passes on the right setter and route, and sends those values as JSON or a picture with the right status, is only tested. A client with none of the server's code replays the climbs, and works out the reports for itself.
- They cover each change that a request or a job can make to saved data, but take the store's library on trust, and don't look again at what an earlier release saved. That such data opens, and that an acknowledged write outlasts a crash or a failing disk, is only tested. [10]
- None rules out a panic.

**Climbs and reports** [1, 2, 3, 4]
- Every climb is checked as it's made. The check is proved to pass only moves of one limb at a time, on holds that are there, and within her reach, strength and stamina.
- It's proved that an ascent ends with both hands on the finish, that its grade comes from its hardest move, and that the route gets the lowest of those grades, whatever your line. Its shortcuts skip exactly the holds of your line that her hands never took. Your report and replays show what was saved, and leave out no climber or move.
- That she finds the easiest way, and gets up whenever there is one, is only tested, against a slow, plain search. The formula for strain, her fit on the start, the holds on either side of a shortcut and a new report's points are only tested too.

**Foreruns and the line** [11, 12, 13, 15]
- A climb along the line is checked against the line too, and a forerun's face against the week's. With those checks, it's proved that a saved forerun keeps to the rules of climbing and to the line and holds that are saved with it.
- It's proved that a forerun's grade and `next_hold`, and a new report's `line_strain` and `line_grade`, follow from the moves. An account saves at most three foreruns for a night, counting those of withdrawn routes, and only for its own route before nightfall. A forerun never changes, goes only with its route, and changes no route, report or standing.
- It's only tested that her way along the line is the furthest and easiest, that `stopped_by` is right, that you get all three foreruns with the route and climber that you asked for, and that a repeat makes no second one. That one rival's burst of requests doesn't hold up yours is timed on the built server.

**Setting** [5, 8, 9]
- It's proved that a route passes the check just when it keeps to the rules of setting, and that no other can be saved. A newly entered name has no control character or line break, and isn't all white space. A week's saved face never changes.
- The rest of the rule for names is only tested, as is that a refused entry leaves tonight's route as it was.

**Nightfall and withdrawing** [6, 9, 14]
- It's proved that a route is added only to the current week, and that from nightfall its name, holds and line never change, and it goes only with its account. (The job that clears up after a setter checks each time that the account is gone.) A report is saved only for a route that's there, never changes, and goes only with that route.
- The route and face that were climbed are checked against the saved ones each time. With that check, it's proved that a saved report is the climbers' own on that route.
- It's proved that a withdrawal is allowed just when the route is yours and is waiting, before its nightfall. It removes that route and its foreruns, and changes no other route, and no report or standing. One that's refused changes nothing.
- It's only tested that every route is climbed, and not before its nightfall, and that a withdrawn one stays gone despite restarts and requests that race with it.

**Standings**
- It's proved that your standing has the name, grade and points of one of your reports for that week, that no new report is better than it, and that it never gets worse.
- The ranks, the order and the setters' names are only tested, against a plain list.

**Privacy and accounts** [7, 16]
- It's proved that nothing that's done for one setter changes another's routes, foreruns, reports or standings. When you read one route, or its report, replays, picture or foreruns, what's found or refused doesn't depend on any rival's routes, reports or foreruns.
- It's only tested that sign-in keeps setters apart, that the list of routes and the writes tell a rival nothing, and that the standings tell only what this page says. That a wrong password deletes no account is only tested too. Nothing checks whether the time that a reply takes gives anything away.
