# Setting the Crag

A route setting game, as an HTTP service. Each week brings a new rock face and a requested grade. You place rungs and holds on it, and say which line you intend. Overnight, five simulated climbers of different sizes work out their own ways up, and you get each ascent, its hardest move and any shortcut that skipped your line.

## Running it

    stet build
    NIGHT_SECONDS=5 tmp/main

It listens on http://127.0.0.1:8080 (set `HOST` and `PORT` to change that), and keeps its data in data/ (or `DATA`). Night falls at midnight UTC. To try it without waiting, set `NIGHT_SECONDS` as above, to any number that divides a day.

Run the following in a second terminal, with `curl` and `jq`. It signs up, enters the week's sample route with its jugs changed to edges, has Noor forerun it, waits for the night, and reads the result. A forerun is one climber's early try at your line.

    U=http://127.0.0.1:8080
    AUTH="Authorization: Bearer $(curl -s $U/join --json '{"name": "ann", "password": "a long password"}' | jq -r .token)"
    curl -s $U/weeks/current/picture > face.svg
    curl -s $U/weeks/current/sample | sed 's/"jug"/"edge"/g' > route.json
    ID=$(curl -s -X PUT $U/routes/tonight -H "$AUTH" --json @route.json | jq -r .id)
    curl -s $U/routes/$ID/foreruns -H "$AUTH" --json '{"climber": "noor"}' | jq '{grade, next_hold, stopped_by}'
    while curl -s $U/routes/$ID -H "$AUTH" | jq -e '.status | IN("waiting", "climbing")' > /dev/null; do sleep 1; done
    curl -s $U/routes/$ID/report -H "$AUTH" | jq '{requested_grade, grade, line_grade, points}'
    curl -s $U/routes/$ID/climbs/pia -H "$AUTH" | jq -c '.moves[] | [.limb, .to, .strain, .rests]'
    curl -s $U/routes/$ID/picture -H "$AUTH" > route.svg
    curl -s $U/weeks/current/standings -H "$AUTH"

## Requests

| Request | What it does |
|-|-|
| `POST /join`, `POST /login` | Take a `name` and a `password`, and return a `token` |
| `GET /climbers` | Each climber's size, strength and stamina |
| `GET /weeks/:week` | The face, the kit and the requested grade. A week is `current`, or its Monday's date |
| `GET /weeks/:week/picture`, `/sample` | The face as SVG, and a plain route up it to start from |
| **With a token** | |
| `PUT /routes/tonight` | Enters or replaces your route for the coming night: `{week, name, holds: [{x, y, kind}], line: [{x, y}]}` |
| `DELETE /routes/:id` | Withdraws your waiting route, and answers 204 |
| `GET /routes`, `GET /routes/:id` | Your routes, each `waiting`, `climbing` or `climbed` |
| `POST /routes/:id/foreruns` | Has the `{climber}` try your waiting route now, keeping to your line. You have three for each night |
| `GET /routes/:id/foreruns` | That route's `foreruns`, oldest first, and how many are `left` |
| `GET /routes/:id/report` | The grade and the line's own, your points, each ascent with its hardest move and shortcuts, and where the others turned back |
| `GET /routes/:id/climbs/:climber` | Her climb hold by hold, with all four limbs after each move |
| `GET /routes/:id/picture` | Each climber at her hardest move, as SVG |
| `GET /weeks/:week/standings` | The setters, ranked by their best route of the week |
| `POST /logout` | Ends the session |
| `DELETE /me` | Deletes your account, with all of its routes and standings, and answers 204. It takes your `{password}` |

Send your token as `Authorization: Bearer …`. A refusal is `{error, message}`, where `error` is a code. A report, a replay or a route's picture gets 409 `not_climbed_yet` until the climbers are done.

**Lists.** A list takes `?limit=`, from 1 to 200, and `?from=`, which is the last page's `next`. With a `from` that it can't read, it starts again at the first page. The standings' `next` holds the last row's night and its setter's account id, and that id shows when they joined.

**Repeats.** To retry an entry, a forerun or a withdrawal safely, send it with an `Idempotency-Key` header of your choosing. For a day, the same request under that key gets the first reply and does nothing more, and a different one gets 409 `key_reused`. A refused request doesn't use its key up.

**Leaving.** If the body of `DELETE /me` has a `password` other than null, it has to be the right one. Anything else, even an empty one or a number, gets 403 `bad_password` and deletes nothing. A request with no password is accepted for ten minutes after joining or logging in, and then gets that 403. After five wrong passwords you get one try every 30 s, and one that comes sooner waits or gets 429.

## The game

**Setting.** The face is 400 cm wide and 800 high, with `y` up from the ground. It has a start, a finish and some natural holds, which any climber may use. The week's kit limits your rungs, and your holds of all other kinds together. Each has to be outside the weak patches, at least 30 cm from any other, and at least 30 cm above the ground and below the finish. Your `line` lists the holds, placed or natural, that you mean the hands to take between the start and the finish.

| Kind | rung | jug | edge | pocket | sloper | crimp | chip |
|-|-|-|-|-|-|-|-|
| Strain to hang from | 0 | 4 | 10 | 14 | 18 | 22 | feet only |
| Strain to stand on | 0 | 1 | 2 | 5 | 4 | 3 | 4 |
| Wide enough for both hands or both feet | yes | yes | yes | no | yes | no | no |

A route that breaks these rules gets 422 with one of the codes below. Where one hold is at fault, the message says which.

| Code | Why |
|-|-|
| `too_many_rungs`, `too_many_holds` | It uses more than the week's kit |
| `not_in_kit` | A hold's kind is `ground`, which nobody can place |
| `out_of_bounds` | A hold is too near the ground, or isn't far enough below the finish |
| `weak_rock` | A hold's center is inside a weak patch, or on its rim |
| `too_close` | A hold is under 30 cm from another, placed or natural |
| `bad_line` | The line is empty, names a hold twice, or names the start, the finish, a chip or a spot with no hold |

A hold that's off the face or of an unknown kind gets 400 `bad_request`, and a `week` that isn't the current one gets 409 `week_not_open`.

**Names.** Every rival may be sent your route's name. It has 1 to 80 characters, or else it gets 400 `bad_request`. Before the week, the holds or the line are looked at, it gets 400 `bad_name` in either of these cases, and the message says which:
- It has a control character (U+0000 to U+001F, U+007F to U+009F), a line or paragraph separator (U+2028, U+2029), or a direction control (U+202A to U+202E, U+2066 to U+2069).
- It's blank: each of its characters is Unicode white space, U+200B to U+200F, U+2060 or U+FEFF.

Any other name is kept exactly as it was sent, in any script, with its emoji and its outer spaces. Some of those will look blank or odd in some fonts. A route that an earlier release saved keeps its name, whatever that is.

**Climbing.** A climber's `reach` limits how far a hand can be from a foot, her `span` one hand from the other, and her `stride` her feet. A move's strain comes from the holds that carry her and the one she catches, the slope, and how stretched, bunched up or off balance she is. It can't be more than her `strength`. A fifth of it adds to her fatigue, which can't pass her `stamina`. She rests, and loses all of that, when both feet are on wide holds and a hand is on a rung, or on a jug that isn't on an overhang. She has finished when both hands are on the finish.

**Strain.** A move's strain is the sum of these. Each division and each distance is rounded down.
- To move a hand: the strain to hang from the other hand's hold, half of that for the hold she catches, and the strain to stand on each foothold. If the hand that she hangs by is out to the side of both feet, add 1 for each 10 cm.
- To move a foot: the average strain to hang from her two handholds, and the strain to stand on the other foothold.
- The slope at her lower hand after the move, which is 0 for a slab, 3 for vertical rock and 7 for an overhang.
- Her posture after the move, in percent of her reach. Add 1 for each 2 by which the longest distance from a hand to a foot is over 70, and for each 2 by which her lower hand's height above her higher foot is under 45.

**Grading.** Each climber takes the way whose hardest move is easiest, and of those the one with the least strain in all. Her grade is 1 for a hardest strain of 0 to 4, 2 for 5 to 9, and so on. The route gets the lowest of their grades.

**Keeping to the line.** Put the start, your line's holds and the finish in that order. A climber who keeps to the line moves a hand only to a later hold than the one it leaves, and at most one past her leading hand's. Her feet may use anything. She goes as far along the line as her leading hand can get, even where it leads down, and both hands on the finish is further than one. She chooses among the ways there as above. The night's climbers know nothing of your line, but each then goes up again and keeps to it. The report's `line_grade` is the lowest grade of those who finish that way, and an ascent's `line_strain` is the strain of her hardest move that way. Either is null if there's no such finish, and neither affects your points.

**Foreruns.** A forerun keeps to the line. It has a replay's fields, its `number`, and the `holds` and `line` that she tried. If she finished, it has a `grade` and a `hardest_move`. If not, `next_hold` is the first hold of the line that she didn't take, or else the finish. `stopped_by` is then `stamina` if she'd get further with unlimited stamina, else `strength` if she would with unlimited strength as well, and else `reach`. The first of these refusals applies: 400 `bad_request` for a body that can't be read or an unknown climber, 404 for a route that isn't yours, 409 `too_late` from its nightfall, and 409 `no_foreruns_left`.

**Withdrawing.** Until its nightfall you can withdraw your route. It's then gone, with its foreruns: its id gets 404, it isn't climbed, and it earns no report or standing. You may enter another for that night, which has a new id, and withdraw that too. The foreruns that you've had still count toward the night's three. The first of these refusals applies: 404 for a route that isn't yours, and 409 `too_late` from its nightfall.

**Scoring.** The requested grade earns 300 points, one grade off 200, and two off 100. Each ascent adds 10, and up to 10 more as the holds that her hands took match your line. A route that nobody gets up has no grade and no points.

## What's proved, and what isn't

The numbers in brackets are those of the rules in NOTES.md. Two gaps apply throughout:
- Each climb is checked against the rules of climbing as it's made. That it's the easiest, or that she gets up whenever there's a way, is only tested.
- The proofs about replies cover the values that go into them. That a request passes on the right setter and route, and sends those values as JSON, is only tested.

**Proved about a report**
- An ascent is a climb that ends with both hands on the finish. Its hardest move is one of greatest strain, and its grade comes from that. The route's grade is the lowest of its ascents'. [2, 3]
- Your line makes no difference to the moves in a report, or to its `grade`. The climbers are given all of your holds and the face's own, and no others. The check on a single move passes any that keeps to the rules of climbing, but that the search tries them all is only tested. [3]
- The holds that an ascent's shortcuts list as skipped are exactly those of your line that her hands never took. [4]
- The report and the replays that are made for you have the saved values in every field, and leave out no climber or move. A route shows its saved holds, line, status and grade, and a row of the standings its saved names, grade and points. [2, 4]
- A report shows the points that were saved with it. One from the first release, which saved none, shows those of that release's scoring. [6]

**Proved about foreruns and the line**
- A forerun's grade and hardest move come from its moves, as an ascent's do. It has a `next_hold` and a `stopped_by` just when she didn't finish, and `next_hold` is the first hold of the line that her hands didn't take, or else the finish. [11]
- A climb that keeps to the line, and gets a hand to the finish, has taken every hold of the line. [11]
- A new report's `line_strain` is the greatest strain of that climber's climb along the line, and is null just when that doesn't finish. Its `line_grade` is the lowest grade of those strains.
- The list of foreruns shows each one's saved name, holds, line and moves, in order, and how many are left. [11]

**Proved about setting**
- A route passes the check just when it keeps to the kit, stays off weak rock, keeps its spacing and has a valid line. No request or job can save one that hasn't passed. [5]
- No request or job can add a route, or change its name, holds or line, unless its name passes the check. A name that passes has no control character or line break, and isn't all white space. The rest of the rule for names is only tested. [8]
- Once a week's face is saved, that's the one that the store gives out, and no handler can invent its own.

**Proved about withdrawing**
- A withdrawal is allowed just when the route is yours, is waiting, and its nightfall hasn't come. It then removes that route and its foreruns, and changes no other route or forerun, and no report or standing. One that's refused changes nothing. That `DELETE /routes/:id` makes this withdrawal is only tested. [14, 15]

**Proved of every request and job**
- A route's name, holds and line never change after its nightfall, and a climbed route stays climbed. A saved report or week's face never changes. Nothing that's done for one setter changes another's routes, foreruns, reports or points. [6, 7]
- A route is removed only while it's waiting and before its nightfall, or once its setter's account is gone. A report goes only with its route, and a standing only with all of its setter's routes. The job that clears up after a deleted account checks on every call that it's gone. [6, 15]
- A route is added only to the current week, and for a night that's at most a day away.
- A report is saved only for a route that's there. A route becomes climbed just when its report is saved, and has that report's grade. [6, 14]
- A setter's standing has the route's name, the grade and the points of one of their reports for that week, and never gets worse. No new report is better than it, and of two that tie, it has the earlier.
- An account has at most three foreruns saved for a night, counting those of withdrawn routes. This trusts the store to keep it to one route for a night. It doesn't limit how much climbing a setter can make the server do. [12]
- A forerun is saved only for your own route, before its nightfall, and changes no route, report or standing. It never changes, and goes only with its route. [11, 13]
- A saved route, report or forerun is opened only as its setter, by the night's climbers, or by the store's own rules and indexes. The standings aren't private: they show every setter your name, and your best route's name, grade and points. Their `next` also holds the last row's account id and night, and the id shows when that setter joined. [7]
- When you read one route, or its report, replay, picture or list of foreruns, what's found or refused doesn't depend on any rival's routes, reports or foreruns. Asking for a new forerun isn't covered: it may wait behind rivals' requests, and is refused if night falls meanwhile. [7, 13]

The proofs about saved data take the store's library on trust. They cover each change, and don't look again at rows that an earlier release saved. No proof says that a call returns, so none rules out a panic.

**Checked as it runs, by proved checks**
- The search's moves are replayed before they're reported. Whatever passes goes on from the start one limb at a time, on holds that are there, and within her reach, strength and stamina. Her hands are never on a chip or the ground, she rests just where the rules let her, and her fatigue adds up from each move's strain. That strain is what the game's one formula gives for that move. [1, 2]
- Before a report is saved, the route and the week that were climbed are compared with the saved ones. With that check, it's proved that no request or job can save any report but the climbers' own on that route and its week's face. [6]
- A climb along the line is replayed in the same way, and each move of a hand is checked against the line. Before a forerun is saved, the face that she climbed is compared with the week's. With those checks, it's proved that every forerun that's saved keeps to the rules of climbing and to the line that's saved with it, on the holds that are saved with it. [11]

**Only tested**
- That no higher or easier way exists than the one she finds. The search is compared with a slow, plain one on small random faces, and on eleven real weeks' faces with a whole kit. [3]
- That no way along the line goes further or is easier than hers, and that `stopped_by` names what she lacked. Both are compared with plain searches on small random faces, and the first on ten real weeks' too.
- That a forerun is made on the route that you'd entered and by the climber that you named, that you do get all three, that each refusal has its code, and that they outlast crashes and go with your account. [11, 12]
- That a repeat under an idempotency key gets the first reply, and makes no second forerun. Drawn runs of requests, withdrawals, restarts and a nightfall are compared with a plain model. [17]
- That one rival's burst of requests, under any keys or none, doesn't hold up your forerun. That's timed on the built server. Several setters together can still fill the four turns, and you then wait for one. [16]
- That a withdrawal's refusals have their codes, that a withdrawn route's id is never used again, and that the route stays gone and out of the standings despite crashes, a failing disk and requests that race with it. [14, 15]
- That the formula for strain is the one above, that she fits the start, the holds on either side of a shortcut, a new report's points, and the ranks, order and setters' names in the standings.
- That the handlers send what the proved functions make, and that the pictures show it. A client with none of the server's code replays each climb, works out each strain, the report and the picture's marks from the moves, and compares them. Five nights of standings are compared with a plain list.
- That sign-in keeps setters apart, that the list of routes and the writes tell a rival nothing, and that the standings tell only what's listed above. That includes the last row's account id and night in `next`, and so when that setter joined. Nothing checks whether the time that a reply takes gives anything away. [7, 13]
- That a wrong password deletes no account. Drawn JSON values and form texts are sent from sessions of several ages. [18]
- That a name with a direction control, or one that's blank but for its direction marks, is refused, and that an allowed name is accepted and kept as it was sent. The check is compared with Unicode's tables for every character. [8]
- That a refused entry leaves tonight's route as it was, and that data from before names were checked opens unchanged, can be forerun and is climbed. That a route which the last release without withdrawals left waiting can be withdrawn. [9, 10]
- That an allowed route is accepted over HTTP, that the samples for 2027 can be climbed, that no route is climbed before its nightfall, and that every entered route gets its report despite crashes and a failing disk. [6]

A route takes about 0.1 s to climb. The slowest that was found, with the whole kit in one cluster, takes under 4 s. A forerun takes about 10 ms, and the slowest about 1 s. With six setters forerunning such a cluster at once, the server takes about 50 MB. Four foreruns are made at a time, at most three of them for one setter, and other requests for one wait their turn. A repeat under an idempotency key isn't climbed again.
