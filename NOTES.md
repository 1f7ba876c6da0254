# Notes

## Open questions about the spec
None.

## Rules that must always hold
1. A climber moves one limb at a time, and never exceeds her reach.
2. Every ascent that I'm sent can be replayed hold by hold, from the start to the finish.
3. My route is graded by the easiest way found up it, whatever line I intended.
4. I'm told of every hold of my line that an ascent skipped, and of none that it used.
5. Nobody places more rungs or holds than the week allows, or puts one in weak rock.
6. From nightfall I can't change or withdraw the route that I left. That's the one that's climbed, and its report is never lost or changed, even if a later release changes the scoring.
7. No rival can see, change or withdraw my routes, or see my foreruns, even after the week has ended.
8. No route can be entered under a name that's blank, or that would put a line break or a control character in the standings.
9. A refused entry or withdrawal changes nothing.
10. Whatever an earlier release saved can still be read, unchanged.
11. A forerun keeps to my line and to every rule of climbing, and can always be replayed on the holds that it was made on, whatever I enter later, unless I withdraw its route.
12. Nobody gets more than three foreruns for a night, however the requests arrive. A repeat under an idempotency key makes no second one, and uses none of the three.
13. A forerun changes no route, report or standing.
14. A route that I've withdrawn is never climbed, and never reaches the standings, even after a restart.
15. A rival's repeats under an idempotency key never cost me a forerun that I asked for in good time.
16. A wrong password never deletes an account.

## Other rules

### Weeks and nights
- Weeks begin on Monday at midnight UTC, and aren't shown before then. A route that's entered on Sunday is climbed as the week ends, and counts for it.
- A week's face follows from its date, so every server has the same one, and a coming week's needn't be secret from someone who has the source. It's saved with the week's first route, even one that's then withdrawn, and a later release can't change it.
- The sample may now and then have the requested grade.
- A route is climbed once, so a setter who leaves nothing for a night gets no report for it. One that's climbed early, because the server's clock was ahead, stays climbed, and can't be replaced.
- A night that the server misses is made up when it next starts.

### Names
- A bad name is refused even if a date can't be read or a hold is off the face. One that's blank and also has a control character, such as a lone tab, gets the message about control characters.
- A route that was saved under a name that's now refused is climbed like any other, and can stand in the standings under that name. To replace it takes a name that's allowed.

### Climbing and reports
- Both of a climber's feet stay at least 50 cm below both hands, and a left limb crosses at most 30 cm past the right one. She may move down or sideways. She can't jump, or stand on bare rock.
- For shortcuts and points, only her hands count, and they may take the line's holds in any order. A hold that she only stood on counts as skipped. A shortcut is reported even if it wasn't easier than the line, and only for an ascent.
- One of the night's climbers who can't finish goes as high as her two hands can get. That can be replayed too, but it has no grade.
- A report that was saved before there were foreruns has no `line_grade` or `line_strain`.

### Foreruns
- A forerun's body has just `climber`, which is one of the five names, in lower case. Any other field gets `bad_request`.
- A forerun that doesn't finish counts as one of the three, and so does asking for the same one again, unless it's under the same idempotency key. A refusal doesn't. Replacing the route gives none back, and unused ones don't carry over.
- A route that's entered after a withdrawal starts with an empty list of foreruns, and numbers its own from 1.
- A forerun is made on the route as it was when she set out, which may be after a short wait for her turn. It keeps that name, those holds and that line, even if the route is replaced while she climbs. If night falls while she climbs, it gets `too_late`. If the route is withdrawn while she climbs, it gets 404, and doesn't count.

### Repeats under an idempotency key
- A repeat gets its first reply even after the route is replaced, the three foreruns are used, night falls or the server restarts. Once the route is withdrawn, a repeated forerun gets 404, and a repeated entry still shows the route as waiting, but doesn't bring it back.

### Standings and accounts
- Setters with equal points share a rank, and the earlier night is listed first. Of one setter's equal routes, the earlier stands.
- Anyone may join, with no invitation, and nothing keeps a person to one account. Two setters' names may look alike, as "ann" does with a Cyrillic "а".
- A request to delete an account whose body can't be read gets 400 or 415, and deletes nothing.
