# Notes

## Open questions
- **Is one wild reading enough to split a walk?** The spec says to split when no candidate is reachable, so a reading with no trail nearby splits it too. A real guide might skip such a reading and carry on.
- **What is an announcement judged against?** The spec compares the live guess with the final route, so that is taken as where the visitor was. A walk file doesn't hold true positions.
- **Is the wait in readings or in seconds?** It's in readings, since only a new reading can change a guess. The screen also gives it in seconds.

## Rules that always hold
1. A matched route follows connected trails. It never hops between switchbacks, and never goes further between two readings than the visitor could have walked.
2. The live guess uses no future readings, and nor does an announcement.
3. The walk is split at a reading exactly when none of its trail points can be reached, and the gap is shown. No route is drawn across it.
4. The final route is the best-scoring explanation of each piece of the walk.
5. If the final route disagrees with a live guess, some later reading is shown as overturning it.
6. A place is announced by how far away it is along the trails, so the waterfall isn't announced to someone who is matched to the ridge above it.
