# Notes

## Open questions
- Should my turn only start once I've been told of it? It starts when the move before it is accepted, so any time that an overloaded server takes to send me that news comes out of my turn. That's how it stays here, since rule 17 is only about moves that arrive in time.

## Rules that must always hold
1. No stud ever has more holes than its allowance.
2. My job is declared lost only when no legal route remains for it on the current wall.
3. A sink counts only if its whole path to the drain never rises.
4. No wire ever passes beneath a pipe joint.
5. I score every job that I finish, and nothing else, and nobody can take a finished job away.
6. My rival isn't shown a job of mine until I finish it or the game ends. While the game goes on, nothing that they're sent depends on which of my unfinished fixtures are jobs.
7. We take turns, and a move that is refused changes nothing.
8. Nothing that my rival sends, or fails to send or read, keeps me waiting for longer than one turn.
9. I lose on time only when it's my turn, and I've had the whole of that turn.
10. A game ends once, and we're both told the same result.
11. The computer never peeks: none of its moves depends on which of my unfinished fixtures are jobs.
12. On each of its turns the computer makes just one move, and it's one that would be accepted from a person. It makes none at any other time, or in any other game.
13. Every rule that holds against a person holds against the computer.
14. A try changes nothing: the game goes on exactly as if I hadn't typed it.
15. My rival, whether a person or the computer, is told nothing of a try.
16. A try is truthful: if I lay that piece in the same turn, it's accepted, and the pipes, wires, holes, my jobs and the score are as I was shown.
17. Nothing that other people send makes me lose on time when my move arrived in time.
18. If I keep passing, my rival gets ten pieces at most before they finish a job or the game ends.
19. A move that I send together with my accepted one is never played after the computer's.

## Other rules that a player would notice
- The outer studs bear two holes each, and the inner ones two or three.
- Each player has two jobs behind one stud, worth 2 points each, and one behind two studs, worth 3. A fixture that isn't a job scores nothing.
- Work connects wherever it meets its own kind at a spot, and may run through its own fixtures. Being side by side doesn't connect it.
- A pipe and a wire may share any spot outside a stud, unless the pipe has a joint there. A piece may end inside a stud, which claims that hole.
- A joint is wherever a pipe turns or branches. It bars wire from its own spot and from its whole column below.
- No joint may be made above a wire, so a finished outlet is never spoiled.
- A pipe that climbs may be laid, for example to block, but no sink drains through it.
- Only its owner hears of a lost job, until the game ends.
- The game ends once no job is open, so its going on may show that my rival has an open job.
- The time that a move takes may depend on the jobs, since routes are only searched for those. README.md has to say so.
- The count of free turns starts again when their player finishes a job, or when the player who was passing lays a piece. Tries and refused moves don't affect it. If the tenth also leaves no job open, the reason given is `every job is done or lost`.
- Each job is judged by itself, so two may both be open when there's only a hole left for one.
- A player with no open job still takes turns, and may block. A game in which nobody scores is a draw.
- Resigning, running out of time or losing the connection loses the game, whatever the score. There's no way to reconnect. Once the server is shutting down, a connection that ends or time that runs out decides nothing.
- A turn lasts 300 seconds, or from 2 to 3600 as `--turn-seconds` says, and a game's first screen gives the length. It starts when the game does, or when the move before it is accepted. Nothing else restarts or pauses it, and unused time isn't carried over.
- If turns are longer than 60 seconds, the player to move, and nobody else, is warned once when 60 remain.
- A legal piece or pass that reaches the server in my turn counts, however late it's answered, unless it's queued behind unanswered lines of my own. Once my time is up, one more line of mine is read, if it has arrived and I'm not too far behind with my reading to be answered. The same goes for the end of a wait.
- When time runs out, both players are sent the last screen within a second, unless the server is overloaded, and stay connected. A move at the last moment either counts, and that turn doesn't run out, or is too late and changes nothing.
- Someone who is waiting to be joined is disconnected ten minutes after their last whole line, and their room is then empty.
- Nobody in a game is disconnected for being quiet, or for stalling in the middle of a line. Anyone who is neither playing nor waiting is, ten minutes after their last line or the end of their game, whichever is later, or after stalling for that long in the middle of a line.
- A connection ends once the server has been unable to send it anything for a minute. That loses the game, even with time left in the turn. It takes a flood of the player's own commands to get there, so a rival can't cause it.
- A newcomer is told that the server is full once it has a connection for every 512 KB of its memory, or is short of file descriptors. They may take the place of a visitor who has typed nothing, or of one who has spent over ten minutes on one line.
- Commands and room names ignore ASCII case. A mistyped line costs nothing, but one over 1,024 bytes ends the connection.
- `solo` is refused in a game, as `join` is. Someone who was waiting leaves their room, and their wait is no longer timed. A mistyped `solo` starts a waiter's ten minutes again, as any line does.
- The computer moves within a second, even with twenty games against the master going at once. Beside those, two people's moves are answered within a quarter of a second.
- The computer has the same clock as a person. A move that it hasn't made by its deadline doesn't count.
- A piece, pass or try that arrives before the computer's move is out of turn, as it would be against a person. A line counts from when it's finished. That's certain for one that comes with my accepted move, or with a `solo` in which the computer starts, and README.md gives the limits for others.
- The computer puts off its move until such lines have been answered, but for a quarter of a second at most. Any that are left are refused after its move, in the same words. Other commands, such as `look` and `resign`, are obeyed as usual.
- Once a game is over, nothing of its computer is left, and `join` never pairs anyone with it.
- The computer knows only what a person in its seat would have been shown. The same level, wall, jobs of its own and news give the same move, however busy the server is. Like a person's, its pieces may hint at its jobs. It never resigns.
- The apprentice takes the open job that needs the fewest pieces, and lays a piece that leaves it needing one fewer. It passes exactly when it has no open job.
- The master also blocks, and guards its own routes. On seeds 1 to 100, playing each trade once, it has to win at least 140 of the 200 games against the apprentice.
- When I've just passed, the master passes if that wins it the game, even on a tie. At any other time, it lays a piece if it has an open job. With none, it may block until I pass.
- When I've just passed and the master has no open job, it passes too, and takes the draw or the loss if that doesn't win, since it can no longer score.
- A try's news is worded as what would happen. It never says that I'm waiting, and its last two lines are `That was only a try, and nothing has been laid.` and `Your turn.`
- A try of a piece that would end the game, for any reason, looks like any other. It shows no ending, no winner and none of my rival's unfinished jobs.
- Whenever `lay` would be refused, `try` is refused in the same words. The exception is `try` followed by anything but two words, whose refusal gives `try J1 G1` as its example.
