# Notes

## Open questions
- **What is a "shared area"?** The spec doesn't say. Here it's a square of a grid over the city. In a
  joint outage second, each faded link has a hot spot, where the rain on it is hardest. The second is
  charged to the one square that lies midway between the two routes' nearest hot spots.
- **Can rain fade a fiber link?** The spec gives margins to "radio and fiber links". Here a fiber link
  may state a margin, but rain costs it 0 dB, so it never goes down.
- **Does "fails most often" mean seconds or storms?** Pairs are ranked by joint outage seconds. The
  number of cells that caused them is shown too, and breaks ties.

## Rules that must always hold
1. A pair's joint outage seconds never exceed either route's own outage seconds.
2. A joint outage is counted when both routes are down in the same second, and only then.
3. A route is down in a second exactly when at least one of its links is faded past its margin in
   that second.
4. Results for a given seed are the same whatever the number of workers.
5. Every trial second is counted exactly once.
6. Every joint outage second is charged to exactly one shared area.
