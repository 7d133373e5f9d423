# Notes

## Rules that must always hold
1. No stud ever has more holes than its allowance.
2. My job is declared lost only when no legal route remains for it on the current wall.
3. A sink counts only if its whole path to the drain never rises.
4. No wire ever passes beneath a pipe joint.
5. I score every job that I finish, and nothing else, and nobody can take a finished job away.
6. My rival isn't shown a job of mine, even a lost one, until I finish it or the game ends. While the game goes on, nothing that they're sent depends on which of my unfinished fixtures are jobs.
7. We take turns, and a move that is refused changes nothing.
8. Nothing that my rival sends, or fails to send or read, keeps me waiting for longer than one turn.
9. I lose on time only when it's my turn and I've had the whole of it. Nothing that other people send makes me lose on time when my move arrived in time.
10. A game ends once, and we're both told the same result.
11. If I keep passing, my rival gets ten pieces at most before they finish a job or the game ends.
12. The computer never peeks: none of its moves depends on which of my unfinished fixtures are jobs.
13. On each of its turns the computer makes just one move, and it's one that would be accepted from a person. It makes none at any other time, or in any other game.
14. Every rule that holds against a person holds against the computer.
15. A move that I send together with my accepted one is never played after the computer's.
16. A try changes nothing: the game goes on exactly as if I hadn't typed it, and my rival, whether a person or the computer, is told nothing of it.
17. A try is truthful: if I lay that piece in the same turn, it's accepted, and the pipes, wires, holes, my jobs and the score are as I was shown.

## Other rules that a player would notice
The game:
- Each player has two jobs behind one stud, and one behind two.
- Work connects wherever it meets its own kind at a spot, and may run through its own fixtures. Being side by side doesn't connect it.
- A pipe and a wire may share any spot outside a stud, unless the pipe has a joint there. A piece may end inside a stud, which claims that hole.
- A pipe that climbs may be laid, for example to block.
- Each job is judged by itself, so two may both be open when there's only a hole left for one.
- A player with no open job still takes turns, and may block.
- Tries and refused moves don't affect the count of free turns. If the tenth also leaves no job open, the reason given is `every job is done or lost`.

The clock:
- A game's first screen gives the length of a turn. Unused time isn't carried over, and the player to move is warned just once.
- Once my turn or my wait is up, one more line of mine is read, if it has arrived and I'm not too far behind with my reading to be answered. A move at the last moment either counts, and that turn doesn't run out, or is too late and changes nothing. If the turn runs out, both players are sent the last screen within a second, unless the server is overloaded, and stay connected.

Connections:
- There's no way to reconnect to a game. Once the server is shutting down, a connection that ends or time that runs out decides nothing.
- Only a whole line starts a waiter's ten minutes again. When they run out, the room is empty.
- Nobody in a game is disconnected for being quiet, or for stopping in the middle of a line. Anyone who is neither playing nor waiting is, ten minutes after their last line or the end of their game, whichever is later, or after stopping for that long in the middle of a line.
- A connection ends once the server has been unable to send it anything for a minute. That loses the game, even with time left in the turn. It takes a flood of the player's own commands to get there, so a rival can't cause it.
- A newcomer is told that the server is full once it has a connection for every 512 KB of its memory, or is short of file descriptors. They may take the place of a visitor who has typed nothing, or of one who has spent over ten minutes on one line.
- Commands and room names ignore ASCII case. A mistyped line costs nothing, but one over 1,024 bytes ends the connection.
- `join` and `solo` are refused in a game. A waiter who types either leaves their room, and a wait isn't timed once a game starts.

The computer:
- It moves within a second, even with twenty games against the master going at once. Beside those, two people's moves are answered within a quarter of a second.
- It puts off its move until any lines that I typed ahead of it have been answered, but for a quarter of a second at most. Any moves that are left among them are refused after its move, in the same words.
- Each of the apprentice's pieces leaves its job needing one piece fewer.
- When I've just passed, the master passes if that wins it the game, even on a tie, or if it has no open job, even for a draw or a loss. Otherwise it lays a piece if it has an open job, and may block if it has none.
- On seeds 1 to 100, playing each trade once, the master has to win at least 140 of the 200 games against the apprentice.

Tries:
- A try's news is worded as what would happen. It never says that I'm waiting, and its last two lines are `That was only a try, and nothing has been laid.` and `Your turn.`
- Whenever `lay` would be refused, `try` is refused in the same words. The exception is `try` followed by anything but two words, whose refusal gives `try J1 G1` as its example.
