# Reviews

## 2027-01-08, at 74c78cd
One bug, in the clock. I found no fault in the spec's three rules, in `try` or in the computer.

### Bug: a player who moves at once can lose on time, if many others start games just then
Input:
1. Start the server with `--turn-seconds 2`, and no `--seed`.
2. Open 1,000 connections, and type `look` on each.
3. Two more type `join r`, and get their first screens.
4. Send one line, `solo`, on each of the 1,000. Straight afterward, the plumber sends `J1 J2`. That's 0.01 s into the turn.

The right answer is `You laid pipe from J1 to J2.`, however late it comes. The piece is legal, and reached the server with nearly all of the turn left. NOTES.md's rule 9 says that I lose on time only when I've had the whole of my turn.

The plumber heard nothing for 2.5 s, and then got `Game over: the plumber ran out of time.`, `The electrician wins.` and `Sorry, you aren't in a game.` The electrician got `You win.` That happened in four runs out of four, on loopback with 4 cores. One client held all of the connections, so a rival could do this on purpose.

Longer turns take a bigger crowd: 5,000 connections did it to a 10-second turn, and 14,000 to a 30-second one. I couldn't do it to the default of 300 seconds, where the longest that I held up a move was 54 s.

### Known gaps, for the owner to decide
- Clients that wait in rooms can fill the server, and README.md says that they keep their places by typing. At 16 MB, 32 waiters were enough for a newcomer to be told that it's full.
- A player who floods the server and reads nothing loses with time left. With 300-second turns, the rival read `the plumber walked off the job` after 61 s.
- A shutdown ends every game at once, with a goodbye and no result.
- A try doesn't show that its piece would end the game, which is NOTES.md's open question. I saw a try end with `Your turn.`, and the same piece then end the game. That seems harmless: it only happens when the try shows none of my jobs open, and its score is then the final one.
- A move's time depends on the rival's jobs. Over 2,000 games, timing `lay` against `try` told me the rival's far job 50% of the time, which is chance. An earlier session reached 63% another way, so the gap stands.

### What I tried, and found right
- 1,673 random games on random deals, against people and both levels, checked by a separate model that reads only the screens. It compared about 630,000 tries and their refusals, every wall, hole count, job and score, the winners (214 of them by a tie), and the apprentice's count of pieces.
- Odd lines: mixed case, tabs, CR LF, bad UTF-8, telnet and HTTP openings, 1,024 and 1,025 bytes, half lines, several lines at once, and a half-closed connection. Also the largest and smallest seeds, and the warning in a 61-second turn.
- The ten-minute limits in real time, for visitors, waiters and players whose game had ended. On a full server, players who were quiet or in the middle of a line kept their games for over 20 minutes.
- Steady floods of `try`, `solo`, `join`, `resign` and empty lines, from 1 to 2,000 connections. Other people's moves were answered within 0.07 s, and their clocks kept time.
- 14,936 games at once, and then a shutdown, in which everyone got the goodbye. Memory stayed level over 80,000 games on the same two connections, and over 30,000 connections that were cut while the master was to move.

## 2027-01-08, a second review, at a518bf4
One small bug, in taking turns with the computer. The code hasn't changed since the review above, so its bug and its gaps still stand.

### Bug: a move that's typed before the computer has moved is sometimes laid, and sometimes refused
Input:
1. Start the server with `--seed 1`, connect, type `solo`, and wait for `Your turn.`
2. Send the two lines `J1 J4` and `J1 G1` in one write, as a script or a paste might.

The right answer to the second line is `Sorry, it's the electrician's turn.`, with nothing laid. It was sent before the computer could have moved, and NOTES.md says, "A move that I type before the computer has made its own is out of turn".

The program answered `You laid pipe from J1 to J4.`, `The electrician laid wire from J7 to J4.` and then `You laid pipe from J1 to G1.` So the plumber spent a turn, and a hole in stud H, on a wall that they hadn't seen. The same input gives a different game from one run to the next:

| The server | The second piece was laid |
|-|-|
| In its first game | 40 times in 40 |
| Otherwise idle, over many games | once in 2,000 |
| While three scripts play the apprentice nonstop | 570 times in 600 |
| The same, but I play the master | 3 times in 100 |

The harm is small, since the turns still alternated, and the piece was a legal one.

### A gap, for the owner to decide
- A beaten player can still stall for hours, and wins if the leader gives up. With `--seed 1`, play README.md's seven moves, and then `G7 E7`, `P4 R4`, `E7 E4`, `R4 R6`, `E4 E1`, `R6 S6` and `E1 F1`. The plumber leads 7 to 0, and the electrician can score 2 at most. While the plumber passed, the electrician left F2 open and laid 93 useless pieces. At 300 seconds a turn that's nearly eight hours, in which the plumber has to answer each one in time. When the plumber quit, the electrician read `You win.` This breaks no written rule, but it's what the clock was meant to stop.

### What I tried, and found right
- 4,920 games against both levels, of up to 101 turns each, in which I sprawled over the wall or used up its holes. The computer never panicked or stalled, and its slowest move took 0.05 s.
- The slowest of those games, twenty at once. Each move came within 0.14 s, or 0.4 s on one core, and all twenty were sent the same bytes. They also ran to the end on full servers of 16 MB and 64 MB.
- 200 clients that start the master and resign, over and over. Another player's master still moved within 0.61 s. With 2,000 masters at once and 2-second turns, 1,159 lost on time, as the rules allow, and every game ended.
- A winning move followed at once by `quit`, a close or a reset. It counted, unless it was queued behind 40 `look`s that the client closed without reading, which is a lost connection.
- Pausing the server past a turn's deadline. All 20 moves that had been sent in time counted.
- SIGTERM and SIGINT just as 1,000 games against the master began, with a goodbye for everyone and no result. Restarting at once on the same port, also after a kill.
- Newcomers from 100 addresses, to a server that was flooded and had no room in its memory or file descriptors. All were told that it's full, and a player in the middle of a line kept their game.
- 12,000 unseeded deals over three runs. No wall came twice, and a fixture's place didn't hint at whether it's a job.
- First lines that resemble HTTP or TLS, such as `JOIN /attic`. Memory stayed level over 32,000 solo games and 200,000 room names on one connection.
