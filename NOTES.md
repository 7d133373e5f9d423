# Notes

## Open questions
- How far down does "beneath a pipe joint" reach? Here it reaches the floor: a joint bars wire from its own spot and from every spot below it in that column. A joint is wherever a pipe turns or branches.
- May the plumber make a joint above a wire that is already laid? Here they may not, so the rule holds whoever came first, and a finished outlet is never spoiled.
- May a pipe that climbs be laid at all? Here it may, for example to block, but no sink drains through it.
- Who is told that a job is lost? Here only its owner is, until the game ends, since jobs are secret.

## Rules that must always hold
1. No stud ever has more holes than its allowance.
2. My job is declared lost only when no legal route remains for it on the current wall.
3. A sink counts only if its whole path to the drain never rises.
4. No wire ever passes beneath a pipe joint.
5. I score every job that I finish, and nothing else, and nobody can take a finished job away.
6. My rival isn't shown a job of mine until I finish it or the game ends.
7. We take turns, and a move that is refused changes nothing.
