# Pipes and Wires

A TCP server on which a plumber and an electrician duel for the few holes that each stud of one wall can bear. The plumber joins sinks to the drain by pipes that never climb. The electrician joins outlets to the panel without passing beneath a pipe joint. Each has three secret jobs, and may spend a turn on cutting off the other's.

```
              0/2             1/2             2/3             2/2
   A   B   C   D   E   F   G   H   I   J   K   L   M   N   O   P   Q   R   S
7  ·   ·   ·  ░░░  ·   ·   ───(─)──────P──────(─)─────────────(─)  ·   ·   · 7
              ░░░             ░░░             ░░░             ░░░
6  ·   ·   S  ░░░  ·   ·   ·  ░░░  ·   ·   ·  ░░░  ·   ·   ·  ░░░  ·   ·   S 6
              ░░░             ░░░             ░░░             ░░░
5  ·   ·   ·  ░░░  ·   S   S  ░░░  ·   ·   ·  ░░░ *S*  ·   ·  ░░░  ·   ·   · 5
              ░░░             ░░░             ░░░  ║          ░░░
4  ·   ·   ·  ░░░  ·   ·   ·  ░░░  ·   ╔══════(═)══╩══════*S*═(═)  ·   ·  [O]4
              ░░░             ░░░      ║      ░░░  :          ░░░
3  O   ·   ·  ░░░  ·   ·   ·  ░░░  ·   ║   ·  ░░░ xOx  O   ·  ░░░  ·   ·   · 3
              ░░░             ░░░      ║      ░░░  :          ░░░
2  ·   ·   ·  ░░░  ·  [O]  O  ░░░  ·   ║   ·  ░░░  :   ·   ·  ░░░  ·   ·   · 2
              ░░░             ░░░      ║      ░░░  :          ░░░
1  ·   ·   ·  ░░░  ·   ·   ·  ░░░  ·   D   ·  ░░░  :   ·   ·  ░░░  ·   ·   · 1
   A   B   C   D   E   F   G   H   I   J   K   L   M   N   O   P   Q   R   S
S sink  D drain  ══ pipe   O outlet  P panel  ── wire   : under a joint

The plumber laid pipe from M4 to M5.
The plumber joined the sink at M5, for 2 points!
Your outlet at M3 is lost: no legal route remains.
Your jobs: F2 for 2 (open), M3 for 2 (lost), S4 for 3 (open).
Score: you 0, the plumber 4.
Your turn.
```

## Playing

    stet build
    tmp/main --listen 127.0.0.1:9000

Each player connects from a UTF-8 terminal with a line-by-line client, such as `nc 127.0.0.1 9000`, and types `join`. The first is the plumber, and moves first. Someone who is alone can type `solo`, and play the computer. Many games can run at once, and nothing is saved.

| Command | What it does |
|-|-|
| `join`, `join ROOM` | Plays the next person to join, or a friend who names the same room |
| `solo`, `solo electrician master` | Plays the computer. Your trade and its level are optional, in either order, and are otherwise `plumber` and `apprentice` |
| `lay J1 J4`, or just `J1 J4` | Lays a straight piece of one to three steps, from your own work |
| `try J1 J4` | Shows what laying that piece would do, and lays nothing |
| `pass`, `resign`, `quit` | Skips a turn, gives up the game, or leaves |
| `look`, `help`, `rules` | Shows the wall, the commands, or [the full rules](src/rules.txt) |

On your turn you may try as many pieces as you like. Each starts from the real wall, your rival isn't told, and your clock keeps running. A try never says whether its piece would end the game, since that can depend on your rival's secret jobs.

A game ends when every job is done or lost, after two passes in a row, or after ten free turns: when a player has answered ten passes in a row with pieces, and none of those finished a job. The score then decides, and it's a draw if nobody has scored. Resigning or losing your connection loses the game, whatever the score.

A turn lasts 300 seconds, and `--turn-seconds N` sets another length, from 2 to 3600. A player whose time runs out loses, whatever the score. If turns are longer than a minute, they're warned when one is left. A move that reaches the server in time counts, however busy the server is, unless it's queued behind lines of your own whose answers haven't reached you. A busy server can't tell just when a line came, so it may also accept one that was late, and may be slow to announce that time ran out. Your turn starts when the move before it is accepted, so an overloaded server's delay in telling you comes out of your turn.

Someone who is waiting to be joined is disconnected ten minutes after their last line. A client that keeps typing can still hold a place for as long as it likes.

For practice, `--seed NUMBER` deals every game the same wall and jobs. The screen above is the electrician's with `--seed 1`, after `J1 J4`, `J7 M7`, `J4 M4`, `M7 P7`, `M4 P4`, `J7 G7` and `M4 M5`.

## The computer
It plays by the same rules and the same clock as a person, and knows only what a person in its seat would be shown. It always answers the same play in the same way, so with `--seed` you can replay a game and try another idea.

- The apprentice minds its own work, and takes the job that needs the fewest pieces.
- The master also blocks you and guards its own routes. It guesses your jobs from where your work is heading, and ends the game if you pass while it leads.

You can't type ahead of it. A piece, pass or try that arrives together with your accepted move, or with a `solo` in which the computer starts, is refused as out of turn. A line counts from when it's finished. There are two cases in which the server can't tell which came first:
- A line that arrives separately, just before the computer moves, may be taken as coming after. So may the end of a long write that the network delivers in parts. That margin grows if the server is busy, or you've left its answers unread.
- If over 64 KB of your lines are waiting when it becomes the computer's turn, all that you send counts as early until the server has less than that left to read.

On seeds 1 to 100, playing each trade once, the master wins 156 of the 200 games against the apprentice: 74 as the plumber, and 82 as the electrician. test/run.stet plays those games.

## What's proved
The wall:
- No stud ever has more holes than its allowance, which is two for an outer stud, and two or three for an inner one.
- No wire is ever at or beneath a spot where a pipe turns or branches. Nobody's work touches their rival's fixtures, runs up a stud or shares a hole.
- A piece is accepted exactly when it starts from its player's own work, nothing lies along it, and the wall would still keep those rules. It's laid just where it was asked for, as that player's work. No other move lays anything.

Jobs:
- Every job is open at the start, and any other fixture can be reached too. That's checked on every deal, and a wall that fails is dealt again.
- A job is lost exactly when no legal route remains for it on the current wall. Whatever is laid afterward, a lost job can't be finished. An open one can be, by pieces that the wall accepts, if nothing else is laid meanwhile.
- A job is done exactly when its owner's work joins it to the drain or the panel, and for a sink, by a path that never rises. It then stays done, and a score counts just those jobs. Each is worth one point, and one more for each stud that it's behind.

The game:
- The plumber starts, and the players alternate. A move is refused exactly when the game is over, it's a piece or a pass out of turn, or the wall doesn't accept it. A refused move changes nothing.
- The game ends exactly when someone resigns or runs out of time, no job is open, two passes come in a row, or ten pieces in a row have each answered a pass and scored nothing.
- If you keep passing, your rival gets ten pieces at most before they score or the game ends.
- Whoever resigns or runs out of time loses. Otherwise the higher score wins, and drawing level doesn't take the lead, so a tie goes to whoever got there first.

The clock:
- The plumber is given a whole turn when a game starts, and so is the next player when a move is accepted and the game goes on. The other player's clock is stopped then, and both are when the game ends.
- Nothing that a player types in a game changes anyone's clock, unless it's a move that's accepted, or they leave.
- Only the player to move can run out of time, and nothing that's typed is taken as running out. Before its deadline, a clock ends no game or wait, and nobody else hears its warning.

Tries:
- A try in a game changes no game, seat or clock, and nothing is queued for anyone else, whether a person or the computer.
- A game refuses a try exactly when it would refuse to lay that piece, and for the same reason.
- Otherwise the try has the wall, your jobs and the scores that laying the piece would give. It has no ending, and none of the rival's unfinished jobs.

Secrets:
- Until the game ends, a player's view of it has none of the rival's unfinished jobs.
- Whatever you or your rival types, the screens, news and refusals that are queued for you don't depend on which of your rival's unfinished fixtures are jobs.
- Nobody but the two players is told of a move.

The computer:
- It's given its own seat's view, and its move depends on nothing but that and its level. So its move doesn't depend on which of your unfinished fixtures are jobs.
- It never resigns. On its turn, the move that it chooses is one that the game accepts. Its piece is checked against the wall on every move.
- The apprentice passes exactly when it has no open job. The master passes if that wins the game, and otherwise lays a piece if it has an open job. That a piece was found for an open job is checked on every move.
- Its move does nothing unless its own clock is running and has time left. An accepted move stops that clock, and changes no other game.
- A piece, pass or try that the server has counted as early changes no game, seat or clock. When a line leaves the computer to move, whatever follows is marked as early until it's counted. The counting itself is only tested.
- When a game ends, its computer is no longer among the players.

## Where the proofs stop
- They cover calls that return, and don't rule out a panic or a search that never ends.
- The rules of play are proved of the game. That a typed line reaches it as the right move or try, that a screen says what the game holds, and that a blocked piece is given the true reason, are only tested.
- The clock is proved a step at a time, for whatever time each step is given. That this is the real time, that clocks are checked promptly and not during a shutdown, that people outside a game leave its clock alone, and when the warning comes, are only tested.
- That a move which arrives in time is read before its clock is checked is only tested.
- Secrecy, from a person or from the computer, doesn't cover whether the game ends. If it goes on when none of your jobs is open, you know that your rival has an open one.
- Secrecy is proved a typed line at a time, for two players who are seated as rivals, as they're proved to be when their game starts, and for a line that's early in both games or in neither. That proof leaves out what you're sent when the computer moves, and the one-minute warning. That other people's commands leave your game alone, that what's queued goes out on the right connection, and that the deal picks jobs evenly, are only tested. The time that a move takes does depend on the rival's jobs, since routes are only searched for those.
- That the computer moves at all, that the move which it chose is the one that's played, that its clock only runs on its own turn, and that each game gets a new computer, are only tested.

## What's only tested
- Whole games are compared with a plain model, which has its own idea of legal pieces, lost jobs, scores, endings and winners.
- Whole games are played twice over simulated connections, with other secret jobs, and a player has to be sent the same bytes until one ends.
- Whole games are played with and without their tries, and a player has to be sent the same bytes, apart from the answers to their own tries.
- Where the fixtures are, and which are jobs.
- The apprentice's count of pieces, against a second way of counting, and against every series of up to two pieces. The master's blocking, guarding and strength.
- Reading commands, a piece's shape, and drawing and wording a view, including the last screen and a try's. That `try` is refused in the same words as `lay`.
- Pairing, leaving, players who act at once or at the last moment, the limits on waiting and on silence, the longest line, and shutting down.
- Turns on a server that's held up at random times: a move that arrives in time counts, and no other line saves its player.
- Counting the lines that arrive before the computer's move, with random writes, slow readers and a busy server, and that it still moves within a second.
- On real sockets, 200 games at a time, turns that run out during a flood, moves and stalls while 1,000 others start games (or 3,000, in slow/), moves that are typed ahead of the computer's, twenty games against the master beside one between people, and a server that's full of players, of computers or of floods.

Indexes, ranges and the lobby's lookups are checked at run time. If one fails, that command is undone and its connection ends. A check that fails on the computer's move ends its rival's connection.

## The code
In src/, from the bottom up:
- `grid`, `work` and `wall` have the geometry, what has been laid, and what may be laid.
- `path`, `route` and `job` decide whether a job is done or lost.
- `deal` and `game` run one duel, and `drawing` and `report` show it to a player.
- `computer` chooses a move, by asking `apprentice` or `master`. The master tries its ideas on a `sketch`, which is a fast copy of the wall that's made of `spots`.
- `command`, `lobby`, `talk` and `main` are the server. The lobby holds the timers. In `talk`, the task that reads a player's lines also checks their timer, unless their connection is full. A second wakes it for that, and a third runs any computer that they're playing, which thinks on a helper thread.
- proofs/ has their lemmas. The proof of secrecy runs through its `secrecy`, `outbox`, `lobby` and `talk`, in that order.
