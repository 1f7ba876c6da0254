# Notes

## Open questions about the spec
The spec is a short brief, so these were decided without the owner.

- **Is a route's grade the easiest way for anyone, or for a typical climber?** For anyone. It's the lowest grade at which any climber gets up, so a shortcut that only the tallest can reach lowers it.
- **What makes one way easier than another?** Its hardest move alone. Tiredness can rule a way out, but doesn't raise its grade.
- **Is there one night in a week, or seven?** Seven. A setter can send a route each day, and their best of the week counts.
- **How is the competition won?** The spec doesn't say. Meeting the requested grade counts most, and then how many climbers get up and how closely they keep to the line.
- **May setters see each other's routes?** No, even after the week has ended. They see only the standings.
- **Should joining take an invitation?** It doesn't, and nothing keeps a person to one account. Each extra account is another try a night, and routes are climbed two at a time. One address may make 600 accounts an hour, so a day's worth, each with the slowest route, could hold up everyone's reports for about five hours. Invitations would end both.
- **Should names be checked before rivals see them?** A route's name may be blank, or have control characters. A setter's may look like another's, as "ann" does with a Cyrillic "а". Refusing those would also refuse some names that are honestly meant.
- **Must a coming week's face be secret?** It isn't shown, but anyone with this source can work it out from the date, and try routes on it. A secret seed would stop that, but servers would no longer share their faces.
- **May the sample meet the requested grade?** It does in about one week in a hundred, and then earns most of the points as it stands. The request could be raised in those weeks.

## Rules that must always hold
1. A climber moves one limb at a time, and never exceeds her reach.
2. Every ascent that I'm sent can be replayed hold by hold, from the start to the finish.
3. My route is graded by the easiest way found up it, whatever line I intended.
4. I'm told of every hold of my line that an ascent skipped, and of none that it used.
5. Nobody places more rungs or holds than the week allows, or puts one in weak rock.
6. The route that I left at nightfall is the one that's climbed, and its report is never lost or changed.
7. No rival can see or change my routes.

## Other rules
- Weeks begin on Monday at midnight UTC. A week isn't shown before it begins, and only the current one takes routes. A route that's entered on Sunday is climbed as the week ends, and counts for it.
- A week's face follows from its date, so every server has the same one. It's saved with the week's first route, and a later release can't change it.
- A report keeps the points that it was given, even if a later release changes the scoring.
- A route is climbed once. A setter who enters nothing for a night gets no report for it.
- A night that the server misses is made up when it next starts.
- A route's name has 1 to 80 characters. Its line has at least one hold, names none twice, and leaves out the start and the finish.
- A hold is in weak rock if its center is inside a patch or on its rim.
- Both of a climber's feet stay at least 50 cm below both hands, and a left limb crosses at most 30 cm past the right one. She may move down or sideways. She can't jump, or stand on bare rock.
- Only hands keep to a line, in any order. A hold that she only stood on counts as skipped. A shortcut is reported even if it wasn't easier than the line, and only for an ascent.
- A climber who can't finish goes as high as her two hands can get. That can be replayed too, but it has no grade.
- Setters with equal points share a rank, and the earlier night is listed first. Of one setter's equal routes, the earlier stands.
- Anyone may join. Deleting an account deletes its routes, reports and standings, including those of past weeks.
