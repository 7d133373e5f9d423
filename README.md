# Pipes and Wires

Pipes and Wires is a game for two that's played in a terminal, and this program is its server. A plumber and an electrician share one wall of a house, and compete for the few holes that its wooden posts, called studs, can bear. The plumber joins sinks to the drain with pipes, and the electrician joins outlets to the panel with wires. Each has three secret jobs, and may spend a turn on cutting off the other's.

You can play a friend, a stranger or the computer. Many games can run at once, and nothing is saved.

## Your first game
Build the server and start it. `--seed 1` deals every game the same wall and jobs, so that yours matches this page. Leave it out to get a new deal each time.

    stet build
    tmp/main --listen 127.0.0.1:9000 --seed 1

In a second terminal, which has to show UTF-8, connect with any line-by-line client:

    nc 127.0.0.1 9000

You're greeted. Type `solo` to play the computer, and this comes back:

```
              0/2             0/2             0/3             0/2
   A   B   C   D   E   F   G   H   I   J   K   L   M   N   O   P   Q   R   S
7  ·   ·   ·  ░░░  ·   ·   ·  ░░░  ·   P   ·  ░░░  ·   ·   ·  ░░░  ·   ·   · 7
              ░░░             ░░░             ░░░             ░░░
6  ·   ·   S  ░░░  ·   ·   ·  ░░░  ·   ·   ·  ░░░  ·   ·   ·  ░░░  ·   ·  [S]6
              ░░░             ░░░             ░░░             ░░░
5  ·   ·   ·  ░░░  ·   S   S  ░░░  ·   ·   ·  ░░░ [S]  ·   ·  ░░░  ·   ·   · 5
              ░░░             ░░░             ░░░             ░░░
4  ·   ·   ·  ░░░  ·   ·   ·  ░░░  ·   ·   ·  ░░░  ·   ·  [S] ░░░  ·   ·   O 4
              ░░░             ░░░             ░░░             ░░░
3  O   ·   ·  ░░░  ·   ·   ·  ░░░  ·   ·   ·  ░░░  O   O   ·  ░░░  ·   ·   · 3
              ░░░             ░░░             ░░░             ░░░
2  ·   ·   ·  ░░░  ·   O   O  ░░░  ·   ·   ·  ░░░  ·   ·   ·  ░░░  ·   ·   · 2
              ░░░             ░░░             ░░░             ░░░
1  ·   ·   ·  ░░░  ·   ·   ·  ░░░  ·   D   ·  ░░░  ·   ·   ·  ░░░  ·   ·   · 1
   A   B   C   D   E   F   G   H   I   J   K   L   M   N   O   P   Q   R   S
S sink  D drain  ══ pipe   O outlet  P panel  ── wire   : under a joint

You are the plumber. Join the sinks in [brackets] to the drain at J1.
To lay a piece, name its ends, as in "lay J1 G1".
Your rival is the computer, playing as an apprentice.
You have 300 seconds for each turn.
Your jobs: M5 for 2 (open), O4 for 2 (open), S6 for 3 (open).
Score: you 0, the electrician 0.
Your turn.
```

A spot is named by its column and its row, so the drain is at J1. The shaded columns are the studs, and `0/2` means that a stud has no holes yet and can bear two. Your jobs are the three sinks in brackets.

Now type these lines, waiting for the answer to each. Every move draws the wall again, and the table gives the news that's under it.

| You type | What comes back |
|-|-|
| `J1 M1` | `You laid pipe from J1 to M1.` `The electrician laid wire from J7 to J4.` |
| `M1 O1` | `You laid pipe from M1 to O1.` `The electrician laid wire from J4 to J3.` |
| `M1 M4` | `Sorry, M3 belongs to the electrician.` |
| `try O1 O4` | `You would lay pipe from O1 to O4.` `You would join the sink at O4, for 2 points.` |
| `O1 O4` | `You laid pipe from O1 to O4.` `You joined the sink at O4, for 2 points!` `The electrician laid wire from J3 to M3.` `The electrician joined the outlet at M3, for 2 points!` |
| `O4 R4` | `You laid pipe from O4 to R4.` `The electrician laid wire from J5 to I5.` |
| `R4 R6` | `You laid pipe from R4 to R6.` `The electrician laid wire from I5 to I2.` |
| `R6 S6` | `You laid pipe from R6 to S6.` `You joined the sink at S6, for 3 points!` `The electrician laid wire from I2 to F2.` `The electrician joined the outlet at F2, for 2 points!` |
| `pass` | `You passed.` `The electrician passed.` `Score: you 5, the electrician 4.` `Game over: both players passed.` `You win.` |

## Playing someone else
Each of you connects and types `join`. The first is the plumber, and moves first. With `--seed 1`, suppose that you take turns to type `J1 J4`, `J7 M7`, `J4 M4`, `M7 P7`, `M4 P4`, `J7 G7` and `M4 M5`. The last of those finishes a sink and cuts off an outlet, and the electrician reads this:

```
              0/2             1/2             2/3             2/2
   A   B   C   D   E   F   G   H   I   J   K   L   M   N   O   P   Q   R   S
7  ·   ·   ·  ░░░  ·   ·   ───(─)──────P──────(─)─────────────(─)  ·   ·   · 7
              ░░░             ░░░             ░░░             ░░░
6  ·   ·   S  ░░░  ·   ·   ·  ░░░  ·   ·   ·  ░░░  ·   ·   ·  ░░░  ·   ·   S 6
              ░░░             ░░░             ░░░             ░░░
5  ·   ·   ·  ░░░  ·   S   S  ░░░  ·   ·   ·  ░░░ *S*  ·   ·  ░░░  ·   ·   · 5
              ░░░             ░░░             ░░░  ║          ░░░
4  ·   ·   ·  ░░░  ·   ·   ·  ░░░  ·   ╔══════(═)══╩══════*S*═(═)  ·   ·  [O]4
              ░░░             ░░░      ║      ░░░  :          ░░░
3  O   ·   ·  ░░░  ·   ·   ·  ░░░  ·   ║   ·  ░░░ xOx  O   ·  ░░░  ·   ·   · 3
              ░░░             ░░░      ║      ░░░  :          ░░░
2  ·   ·   ·  ░░░  ·  [O]  O  ░░░  ·   ║   ·  ░░░  :   ·   ·  ░░░  ·   ·   · 2
              ░░░             ░░░      ║      ░░░  :          ░░░
1  ·   ·   ·  ░░░  ·   ·   ·  ░░░  ·   D   ·  ░░░  :   ·   ·  ░░░  ·   ·   · 1
   A   B   C   D   E   F   G   H   I   J   K   L   M   N   O   P   Q   R   S
S sink  D drain  ══ pipe   O outlet  P panel  ── wire   : under a joint

The plumber laid pipe from M4 to M5.
The plumber joined the sink at M5, for 2 points!
Your outlet at M3 is lost: no legal route remains.
Your jobs: F2 for 2 (open), M3 for 2 (lost), S4 for 3 (open).
Score: you 0, the plumber 4.
Your turn.
```

## The rules
On your turn you lay one piece, or pass. [The full rules](src/rules.txt) fit on one screen, and these are the main ones:
- A piece is straight, is one to three steps long, and has an end on your own work, drain or panel.
- Entering a stud drills a hole, and a stud only bears so many, whoever drills them.
- A sink only counts if its whole path to the drain never rises.
- A pipe has a joint wherever it turns or branches. No wire may be at or beneath a joint, so no joint may be made above a wire.
- Only your jobs score. A job is lost once no legal route remains for it.

A game ends when every job is done or lost, after two passes in a row, or after ten free turns: when a player has answered ten passes in a row with pieces, and none of those finished a job. The higher score then wins. A tie goes to whoever got there first, and it's a draw if nobody has scored. Resigning or losing your connection loses the game, whatever the score.

A turn lasts 300 seconds, and the server's `--turn-seconds N` sets another length, from 2 to 3600. A player whose time runs out loses, whatever the score. If turns are longer than a minute, they're warned when one is left.

## Commands
| Command | What it does |
|-|-|
| `join`, `join ROOM` | Plays the next person to join, or a friend who names the same room |
| `solo`, `solo electrician master` | Plays the computer. Your trade and its level are optional, in either order, and are otherwise `plumber` and `apprentice` |
| `lay J1 J4`, or just `J1 J4` | Lays a piece between those two spots |
| `try J1 J4` | Shows what laying that piece would do, and lays nothing |
| `pass`, `resign`, `quit` | Skips a turn, gives up the game, or leaves |
| `look`, `help`, `rules` | Shows the wall, the commands, or the full rules |

On your turn you may try as many pieces as you like. Each starts from the real wall, your rival isn't told, and your clock keeps running. A try never says whether its piece would end the game, since that can depend on your rival's secret jobs.

Someone who is waiting to be joined is disconnected ten minutes after their last line. A client that keeps typing can still hold a place for as long as it likes.

## The computer
The computer plays by the same rules and the same clock as a person, and knows only what a person in its seat would be shown. Like a person's, its pieces may hint at its jobs. It always answers the same play in the same way, however busy the server is, so with `--seed NUMBER` you can replay a game and try another idea. It has two levels:
- The apprentice minds its own work, and takes the open job that needs the fewest pieces.
- The master also blocks you and guards its own routes. It guesses your jobs from where your work is heading, and ends the game if you pass while it leads.

On seeds 1 to 100, playing each trade once, the master wins 156 of the 200 games against the apprentice: 74 as the plumber, and 82 as the electrician. test/run.stet plays those games.

## Fine points of timing
Your turn starts when the game does, or when the move before it is accepted. So an overloaded server's delay in telling you comes out of your turn.

A move that reaches the server in time counts, however busy the server is, unless it's queued behind lines of your own whose answers haven't reached you. A busy server can't tell just when a line came, so it may also accept one that was late, and may be slow to announce that time ran out.

You can't type ahead of the computer. A piece, pass or try that arrives before its move is refused as out of turn, though other commands are obeyed. A line counts from when it's finished. The refusal is certain for one that arrives together with your accepted move, or with a `solo` in which the computer starts. There are two cases in which the server can't tell which came first:
- A line that arrives separately, just before the computer moves, may be taken as coming after. So may the end of a long write that the network delivers in parts. That margin grows if the server is busy, or you've left its answers unread.
- If over 64 KB of your lines are waiting when it becomes the computer's turn, all that you send counts as early until the server has less than that left to read.

## What's proved
`stet prove` shows that the rules in this section hold for every input, within the limits that the next section gives.

The wall:
- No stud ever has more holes than its allowance, which is two for an outer stud, and two or three for an inner one.
- No wire is ever at or beneath a spot where a pipe turns or branches. Nobody's work touches their rival's fixtures, runs up a stud or shares a hole.
- A piece is accepted exactly when it starts from its player's own work, nothing lies along it, and the wall would still keep those rules. It's laid just where it was asked for, as that player's work. No other move lays anything.

Jobs:
- Every job is open at the start, and any other fixture can be reached too. That's checked on every deal, and a wall that fails is dealt again.
- A job is lost exactly when no legal route remains for it on the current wall. Whatever is laid afterward, a lost job can't be finished. An open one can be, by pieces that the wall accepts, if nothing else is laid meanwhile.
- A job is done exactly when its owner's work joins it to the drain or the panel, and for a sink, by a path that never rises. It then stays done, and a score counts just those jobs. Each is worth one point, and one more for each stud that it's behind.

The game:
- The plumber starts, and the players alternate. A move is refused exactly when the game is over, it's a piece or a pass out of turn, or the wall doesn't accept it. A refused move changes nothing.
- The game ends exactly when someone resigns or runs out of time, no job is open, two passes come in a row, or ten pieces in a row have each answered a pass and scored nothing.
- If you keep passing, your rival gets ten pieces at most before they score or the game ends.
- Whoever resigns or runs out of time loses. Otherwise the higher score wins, and drawing level doesn't take the lead, so a tie goes to whoever got there first.

The clock:
- The plumber is given a whole turn when a game starts, and so is the next player when a move is accepted and the game goes on. The other player's clock is stopped then, and both are when the game ends.
- Nothing that a player types in a game changes anyone's clock, unless it's a move that's accepted, or they leave.
- Only the player to move can run out of time, and nothing that's typed is taken as running out. Before its deadline, a clock ends no game or wait, and nobody else hears its warning.

Tries:
- A try in a game changes no game, seat or clock, and nothing is queued for anyone else, whether a person or the computer.
- A game refuses a try exactly when it would refuse to lay that piece, and for the same reason.
- Otherwise the try has the wall, your jobs and the scores that laying the piece would give. It has no ending, and none of the rival's unfinished jobs.

Secrets:
- Until the game ends, a player's view of it has none of the rival's unfinished jobs.
- Whatever you or your rival types, the screens, news and refusals that are queued for you don't depend on which of your rival's unfinished fixtures are jobs.
- Nobody but the two players is told of a move.

The computer:
- It's given its own seat's view, and its move depends on nothing but that and its level. So its move doesn't depend on which of your unfinished fixtures are jobs.
- It never resigns. On its turn, the move that it chooses is one that the game accepts. Its piece is checked against the wall on every move.
- The apprentice passes exactly when it has no open job. The master passes if that wins the game, and otherwise lays a piece if it has an open job. That a piece was found for an open job is checked on every move.
- Its move does nothing unless its own clock is running and has time left. An accepted move stops that clock, and changes no other game.
- A piece, pass or try that the server has counted as early changes no game, seat or clock. When a line leaves the computer to move, whatever follows is marked as early until it's counted. The counting itself is only tested.
- When a game ends, its computer is no longer among the players.

## Where the proofs stop
- They cover calls that return, and don't rule out a panic or a search that never ends.
- The rules of play are proved of the game. That a typed line reaches it as the right move or try, that a screen says what the game holds, and that a blocked piece is given the true reason, are only tested.
- The clock is proved a step at a time, for whatever time each step is given. That this is the real time, that clocks are checked promptly and not during a shutdown, that people outside a game leave its clock alone, and when the warning comes, are only tested.
- That a move which arrives in time is read before its clock is checked is only tested.
- Secrecy, from a person or from the computer, doesn't cover whether the game ends. If it goes on when none of your jobs is open, you know that your rival has an open one.
- Secrecy is proved a typed line at a time, for two players who are seated as rivals, as they're proved to be when their game starts, and for a line that's early in both games or in neither. That proof leaves out what you're sent when the computer moves, and the one-minute warning. That other people's commands leave your game alone, that what's queued goes out on the right connection, and that the deal picks jobs evenly, are only tested. The time that a move takes does depend on the rival's jobs, since routes are only searched for those.
- That the computer moves at all, that the move which it chose is the one that's played, that its clock only runs on its own turn, and that each game gets a new computer, are only tested.

## What's only tested
`stet test --scripts` tries the rest on chosen and random inputs, so a rare case could still be wrong.

These are tested by calling the code:
- Whole games are compared with a plain model, which has its own idea of legal pieces, lost jobs, scores, endings and winners.
- Deals are checked for where the fixtures are, and which of them are jobs.
- The apprentice's count of pieces is compared with a second way of counting, and with every series of up to two pieces. The master's blocking and guarding are tried on chosen walls.
- Tests check how commands are read, which shapes a piece may have, and how a view is drawn and worded, including the last screen and a try's.

These are tested by running the whole server on a simulated network and clock:
- Whole games are played twice, with other secret jobs, and a player has to be sent the same bytes until one ends.
- Whole games are played with and without their tries, and a player has to be sent the same bytes, apart from the answers to their own tries. A `try` has to be refused in the same words as `lay`.
- Players pair up, leave, and act at once or at the last moment. They also meet the limits on waiting, on silence and on a line's length, and a server that's shutting down.
- The server is held up at random times. A move that arrives in time has to count, and no other line may save its player.
- Lines are sent ahead of the computer's move, with random writes, slow readers and a busy server. They have to be counted as early, and the computer still has to move within a second.

These are tested on the built server, over real sockets:
- It plays 200 games at a time, and twenty games against the master beside one between people. The master's strength is measured there too.
- Turns have to run out on time during a flood. While 1,000 others start games (or 3,000, in slow/), a prompt move has to count, and an unused turn has to run out.
- Moves that are typed ahead of the computer's have to be refused, and a move has to be answered even if its player then stops sending.
- Games have to finish on a server that's full of players, of computers or of floods.

Indexes, ranges and the lobby's lookups are checked at run time. If one fails, that command is undone and its connection ends. A check that fails on the computer's move ends its rival's connection.

## The code
The game is in these modules of src/, from the bottom up:
- `grid`, `work` and `wall` have the geometry, what has been laid, and what may be laid.
- `path`, `route` and `job` decide whether a job is done or lost.
- `deal` and `game` run one duel, and `drawing` and `report` show it to a player.
- `computer` chooses a move, by asking `apprentice` or `master`. The master tries its ideas on a `sketch`, which is a fast copy of the wall that's made of `spots`.

The server is in these, from the top down:
- `main` reads the options, and hands each connection to `talk`. Start with `converse` there, which is the loop that puts a connection's jobs in order.
- `transport` reads lines and sends replies. `command` parses a line, and `dispatch` carries it out.
- `alarms` decides when a player's timer is checked.
- `solo` runs the computer, which thinks on a helper thread. `early` deals with lines that are typed ahead of its move.
- `lobby` holds all that the connections share: the rooms, games, timers and outboxes.

Claims stand beside the code that they're about, and src/proofs/ has their lemmas. The proof of secrecy runs through its `secrecy`, `outbox`, `lobby` and `dispatch`, in that order.

A module's own tests are beside it, and share src/helpers.tests. Tests of the whole server are in src/scenes/, with a file for each subject. They start it through src/main.tests, and share src/scenes/helpers/. The scripts in test/ and slow/ run the built server.

NOTES.md has the rules that must always hold, and the smaller ones that this page leaves out.
