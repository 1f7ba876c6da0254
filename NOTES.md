# Notes

## Open questions about the spec
The spec is a short brief, so these were decided without the owner.

- **Is a route's grade the easiest way for anyone, or for a typical climber?** For anyone. It's the lowest grade at which any climber gets up, so a shortcut that only the tallest can reach lowers it.
- **What makes one way easier than another?** Its hardest move alone. Tiredness can rule a way out, but doesn't raise its grade.
- **Is there one night in a week, or seven?** Seven. A setter can send a route each day, and their best of the week counts.
- **How is the competition won?** The spec doesn't say. Meeting the requested grade counts most, and then how many climbers get up and how closely they keep to the line.
- **May setters see each other's routes?** No, even after the week has ended. They see only the standings.

## Rules that must always hold
1. A climber moves one limb at a time, and never exceeds her reach.
2. Every ascent that I'm sent can be replayed hold by hold, from the start to the finish.
3. My route is graded by the easiest way found up it, whatever line I intended.
4. I'm told of every hold of my line that an ascent skipped, and of none that it used.
5. Nobody places more rungs or holds than the week allows, or puts one in weak rock.
6. The route that I left at nightfall is the one that's climbed, and its report is never lost or changed.
7. No rival can see or change my routes.
