# Pipes and Wires

A TCP server on which a plumber and an electrician duel for the few holes that each stud of one wall can bear. The plumber joins sinks to the drain by pipes that never climb. The electrician joins outlets to the panel without passing beneath a pipe joint. Each has three secret jobs, and may spend a turn on cutting off the other's.

```
              0/2             1/2             2/3             2/2
   A   B   C   D   E   F   G   H   I   J   K   L   M   N   O   P   Q   R   S
7  ·   ·   ·  ░░░  ·   ·   ───(─)──────P──────(─)─────────────(─)  ·   ·   · 7
              ░░░             ░░░             ░░░             ░░░
6  ·   ·   S  ░░░  ·   ·   ·  ░░░  ·   ·   ·  ░░░  ·   ·   ·  ░░░  ·   ·   S 6
              ░░░             ░░░             ░░░             ░░░
5  ·   ·   ·  ░░░  ·   S   S  ░░░  ·   ·   ·  ░░░ *S*  ·   ·  ░░░  ·   ·   · 5
              ░░░             ░░░             ░░░  ║          ░░░
4  ·   ·   ·  ░░░  ·   ·   ·  ░░░  ·   ╔══════(═)══╩══════*S*═(═)  ·   ·  [O]4
              ░░░             ░░░      ║      ░░░  :          ░░░
3  O   ·   ·  ░░░  ·   ·   ·  ░░░  ·   ║   ·  ░░░ xOx  O   ·  ░░░  ·   ·   · 3
              ░░░             ░░░      ║      ░░░  :          ░░░
2  ·   ·   ·  ░░░  ·  [O]  O  ░░░  ·   ║   ·  ░░░  :   ·   ·  ░░░  ·   ·   · 2
              ░░░             ░░░      ║      ░░░  :          ░░░
1  ·   ·   ·  ░░░  ·   ·   ·  ░░░  ·   D   ·  ░░░  :   ·   ·  ░░░  ·   ·   · 1
   A   B   C   D   E   F   G   H   I   J   K   L   M   N   O   P   Q   R   S
S sink  D drain  ══ pipe   O outlet  P panel  ── wire   : under a joint

The plumber laid pipe from M4 to M5.
The plumber joined the sink at M5, for 2 points!
Your outlet at M3 is lost: no legal route remains.
Your jobs: F2 for 2 (open), M3 for 2 (lost), S4 for 3 (open).
Score: you 0, the plumber 4.
Your turn.
```

## Playing

    stet build
    tmp/main --listen 127.0.0.1:9000

Each player connects from a UTF-8 terminal with a line-by-line client, such as `nc 127.0.0.1 9000`, and types `join`. The first is the plumber, and moves first. Many games can run at once, and nothing is saved.

| Command | What it does |
|-|-|
| `join`, `join ROOM` | Plays the next person to join, or a friend who names the same room |
| `lay J1 J4`, or just `J1 J4` | Lays a straight piece of one to three steps, from your own work |
| `pass`, `resign`, `quit` | Skips a turn, gives up the game, or leaves |
| `look`, `help`, `rules` | Shows the wall, the commands, or [the full rules](src/rules.txt) |

For practice, `--seed NUMBER` deals every game the same wall and jobs. The screen above is the electrician's with `--seed 1`, after `J1 J4`, `J7 M7`, `J4 M4`, `M7 P7`, `M4 P4`, `J7 G7` and `M4 M5`.

## What's proved
- No stud ever has more holes than its allowance.
- No wire is ever at a pipe joint or beneath one.
- A job is lost exactly when no legal route remains for it on the current wall. Whatever is laid afterward, a lost job can't be finished.
- A job is done exactly when its owner's work joins it to the drain or the panel, and for a sink, by a path that never rises. It then stays done, and a score counts just those jobs.
- Until the game ends, a player's view of it has none of the rival's unfinished jobs.
- Nobody lays a piece or passes out of turn, or after the end, and a refused move changes nothing.

## What's only tested
- Every legal piece is accepted and laid where it was asked for, and an open job's route can really be laid. Whole games are compared with a plain model of the rules.
- The deal, what a job is worth, when the game ends and who wins.
- Reading commands, drawing and wording a view, and sending it to the right player.
- Pairing, leaving, players who act at once, shutting down, and 200 games at a time on real sockets.

Indexes, ranges and the lobby's lookups are checked at run time. If one fails, that command is undone and its connection ends.

## The code
In src/, from the bottom up:
- `grid`, `work` and `wall` have the geometry, what has been laid, and what may be laid.
- `path`, `route` and `job` decide whether a job is done or lost, with their lemmas in src/proofs/.
- `deal` and `game` run one duel, and `drawing` and `report` show it to a player.
- `command`, `lobby`, `talk` and `main` are the server.
