# Reviews

## 2027-01-08, at 74c78cd
One bug, in the clock. I found no fault in the spec's three rules, in `try` or in the computer.

### Bug: a player who moves at once can lose on time, if many others start games just then
Input:
1. Start the server with `--turn-seconds 2`, and no `--seed`.
2. Open 1,000 connections, and type `look` on each.
3. Two more type `join r`, and get their first screens.
4. Send one line, `solo`, on each of the 1,000. Straight afterward, the plumber sends `J1 J2`. That's 0.01 s into the turn.

The right answer is `You laid pipe from J1 to J2.`, however late it comes. The piece is legal, and reached the server with nearly all of the turn left. NOTES.md's rule 9 says that I lose on time only when I've had the whole of my turn.

The plumber heard nothing for 2.5 s, and then got `Game over: the plumber ran out of time.`, `The electrician wins.` and `Sorry, you aren't in a game.` The electrician got `You win.` That happened in four runs out of four, on loopback with 4 cores. One client held all of the connections, so a rival could do this on purpose.

Longer turns take a bigger crowd: 5,000 connections did it to a 10-second turn, and 14,000 to a 30-second one. I couldn't do it to the default of 300 seconds, where the longest that I held up a move was 54 s.

### Known gaps, for the owner to decide
- Clients that wait in rooms can fill the server, and README.md says that they keep their places by typing. At 16 MB, 32 waiters were enough for a newcomer to be told that it's full.
- A player who floods the server and reads nothing loses with time left. With 300-second turns, the rival read `the plumber walked off the job` after 61 s.
- A shutdown ends every game at once, with a goodbye and no result.
- A try doesn't show that its piece would end the game, which is NOTES.md's open question. I saw a try end with `Your turn.`, and the same piece then end the game. That seems harmless: it only happens when the try shows none of my jobs open, and its score is then the final one.
- A move's time depends on the rival's jobs. Over 2,000 games, timing `lay` against `try` told me the rival's far job 50% of the time, which is chance. An earlier session reached 63% another way, so the gap stands.

### What I tried, and found right
- 1,673 random games on random deals, against people and both levels, checked by a separate model that reads only the screens. It compared about 630,000 tries and their refusals, every wall, hole count, job and score, the winners (214 of them by a tie), and the apprentice's count of pieces.
- Odd lines: mixed case, tabs, CR LF, bad UTF-8, telnet and HTTP openings, 1,024 and 1,025 bytes, half lines, several lines at once, and a half-closed connection. Also the largest and smallest seeds, and the warning in a 61-second turn.
- The ten-minute limits in real time, for visitors, waiters and players whose game had ended. On a full server, players who were quiet or in the middle of a line kept their games for over 20 minutes.
- Steady floods of `try`, `solo`, `join`, `resign` and empty lines, from 1 to 2,000 connections. Other people's moves were answered within 0.07 s, and their clocks kept time.
- 14,936 games at once, and then a shutdown, in which everyone got the goodbye. Memory stayed level over 80,000 games on the same two connections, and over 30,000 connections that were cut while the master was to move.
