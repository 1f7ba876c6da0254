# Notes

## Open questions about the spec
None.

## Rules that must always hold
1. A climber moves one limb at a time, and never exceeds her reach.
2. Every ascent that I'm sent can be replayed hold by hold, from the start to the finish.
3. My route is graded by the easiest way found up it, whatever line I intended.
4. I'm told of every hold of my line that an ascent skipped, and of none that it used.
5. Nobody places more rungs or holds than the week allows, or puts one in weak rock.
6. The route that I left at nightfall is the one that's climbed, and its report is never lost or changed.
7. No rival can see or change my routes.
8. No route that I enter from now on can put a blank name, a line break or a control character in the standings.
9. A refused entry changes nothing, so the route that I'd left for tonight is still the one that's climbed.
10. Everything that was saved before can still be read, unchanged.
11. A forerun keeps to my line and to every rule of climbing, and can always be replayed on the holds that it was made on, whatever I enter later, unless I withdraw its route.
12. Nobody gets more than three foreruns for a night, however the requests arrive.
13. A forerun changes no route, report or standing, and no rival can see it.
14. A route that I've withdrawn is never climbed, and never reaches the standings, even after a restart.
15. Only I can withdraw my route, and only before its nightfall. A refused withdrawal changes nothing.
16. A rival's repeats under an idempotency key never cost me a forerun that I asked for in good time.
17. A repeat under an idempotency key makes no second forerun, and uses none of my three.
18. A wrong password never deletes an account.

## Other rules
- Weeks begin on Monday at midnight UTC. A week isn't shown before it begins, and only the current one takes routes. A route that's entered on Sunday is climbed as the week ends, and counts for it.
- A week has seven nights. A setter can send a route each day, and their best of the week counts.
- A week's face follows from its date, so every server has the same one, and a coming week's needn't be secret from someone who has the source. It's saved with the week's first route, even one that's then withdrawn, and a later release can't change it.
- The sample may now and then have the requested grade.
- A route's grade is the easiest for anyone, so a shortcut that only the tallest can reach lowers it.
- A way's hardest move alone decides its grade. Tiredness can rule a way out, but doesn't raise its grade.
- Meeting the requested grade earns the most points, and then how many climbers get up and how closely they keep to the line.
- A report keeps the points that it was given, even if a later release changes the scoring.
- A route is climbed once. A setter who leaves nothing for a night gets no report for it.
- A night that the server misses is made up when it next starts.
- A route that's climbed early, because the server's clock was ahead, stays climbed, and can't be replaced.
- A bad name is refused before anything else that's wrong in a JSON body, even a date that can't be read or a hold that's off the face. One that's blank and also has a control character, such as a lone tab, gets the message about control characters.
- A route that was saved under a name that's now refused keeps it. It's still climbed if it was waiting, and can stand in the standings under that name. To replace it takes a name that's allowed.
- A route's line has at least one hold, names none twice, and leaves out the start and the finish.
- A hold is in weak rock if its center is inside a patch or on its rim.
- Both of a climber's feet stay at least 50 cm below both hands, and a left limb crosses at most 30 cm past the right one. She may move down or sideways. She can't jump, or stand on bare rock.
- For shortcuts and points, only her hands count, and they may take the line's holds in any order. A hold that she only stood on counts as skipped. A shortcut is reported even if it wasn't easier than the line, and only for an ascent.
- One of the night's climbers who can't finish goes as high as her two hands can get. That can be replayed too, but it has no grade.
- A climber who keeps to the line, for a forerun or for a report's `line_grade`, takes its holds in turn with her hands, and never moves a hand back. She goes as far along it as her leading hand can get, even where it leads down.
- A forerun that doesn't finish counts as one of the three, and so does asking for the same one again, unless it's under the same idempotency key. A refusal doesn't. Replacing or withdrawing the route gives none back, and unused ones don't carry over.
- A route that's entered after a withdrawal starts with an empty list of foreruns, and numbers its own from 1. Its `left` is what remains of that night's three.
- A forerun's body has just `climber`, which is one of the five names, in lower case. Any other field gets `bad_request`.
- A forerun is made on the route as it was when she set out, which may be after a short wait for her turn. It keeps that name, those holds and that line, even if the route is replaced while she climbs. If night falls while she climbs, it gets `too_late`. If the route is withdrawn while she climbs, it gets 404, and doesn't count.
- An entry or a withdrawal that's repeated under its idempotency key gets its first reply and does nothing. So after a withdrawal, a repeated entry still shows the route as waiting, but doesn't bring it back.
- A forerun that's repeated under its key gets its first reply, even after the route is replaced, the three are used, night falls or the server restarts. It gets 404 once its route is withdrawn.
- A key lasts a day, and a refused request doesn't use it up. A different request under a used key gets 409 `key_reused`.
- A report that was saved before there were foreruns has no `line_grade` or `line_strain`. A route that was waiting then can be forerun, and its report has them.
- Setters with equal points share a rank, and the earlier night is listed first. Of one setter's equal routes, the earlier stands.
- Setters don't see each other's routes, even after the week has ended. They see only the standings.
- Anyone may join, with no invitation, and nothing keeps a person to one account. Two setters' names may look alike, as "ann" does with a Cyrillic "а".
- Deleting an account deletes its routes, foreruns, reports and standings, including those of past weeks. A request to delete one whose body can't be read gets 400 or 415, and deletes nothing.
