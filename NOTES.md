# Notes

## Open questions
- How far down does "beneath a pipe joint" reach? Here it reaches the floor: a joint bars wire from its own spot and from every spot below it in that column. A joint is wherever a pipe turns or branches.
- May the plumber make a joint above a wire that is already laid? Here they may not, so the rule holds whoever came first, and a finished outlet is never spoiled.
- May a pipe that climbs be laid at all? Here it may, for example to block, but no sink drains through it.
- Who is told that a job is lost? Here only its owner is, until the game ends, since jobs are secret.
- May the game's going on tell me something? Here it does: it ends once no job is open, so if none of mine is, I learn that my rival still has one, and can sometimes work out which. The alternative is to play on until no fixture is open, or both pass.
- May the time that a move takes tell me something? Here it does, since routes are only searched for jobs. Cutting off a far outlet speeds up later moves by about 0.1 ms more if it's a job, and on the server's own machine that gave 63% of guesses right, against 50%. The alternative is to search for every fixture, at about twice the cost.
- Should there be a clock on a turn or a wait? Here there isn't. So a player who is losing can stop moving until their rival gives up, and then wins, and clients that wait in rooms forever can fill the server.

## Rules that must always hold
1. No stud ever has more holes than its allowance.
2. My job is declared lost only when no legal route remains for it on the current wall.
3. A sink counts only if its whole path to the drain never rises.
4. No wire ever passes beneath a pipe joint.
5. I score every job that I finish, and nothing else, and nobody can take a finished job away.
6. My rival isn't shown a job of mine until I finish it or the game ends. While the game goes on, nothing that they're sent depends on which of my unfinished fixtures are jobs.
7. We take turns, and a move that is refused changes nothing.

## Other rules that a player would notice
- The outer studs bear two holes each, and the inner ones two or three.
- Each player has two jobs behind one stud, worth 2 points each, and one behind two studs, worth 3. A fixture that isn't a job scores nothing.
- Work connects wherever it meets its own kind at a spot, and may run through its own fixtures. Being side by side doesn't connect it.
- A pipe and a wire may share any spot outside a stud, unless the pipe has a joint there. A piece may end inside a stud, which claims that hole.
- Each job is judged by itself, so two may both be open when there's only a hole left for one.
- A player with no open job still takes turns, and may block. A game in which nobody scores is a draw.
- Resigning or losing the connection loses the game, whatever the score. There's no way to reconnect. Once the server is shutting down, a connection that ends decides nothing.
- There's no clock on a turn or on waiting for a rival. Anyone else is disconnected ten minutes after their last line or the end of their game, whichever is later, and so is anyone who stalls for that long in the middle of a line.
- A newcomer is told that the server is full once it has a connection for every 512 KB of its memory, or is short of file descriptors. They may take the place of a visitor who has typed nothing, or of anyone who has spent over ten minutes on one line.
- Commands and room names ignore ASCII case. A mistyped line costs nothing, but one over 1,024 bytes ends the connection.
