join         Play the next person who joins. The first to join is the plumber.
join ROOM    Play a friend who names the same room, which is any one word.
solo         Play the computer, as the plumber against an apprentice. For the
             other trade or a harder game, add "electrician", "master" or both.
lay J1 G1    Lay a piece between those two spots. You can leave out "lay".
try J1 G1    See what that piece would do, without laying it. Your rival isn't
             told, and your clock keeps running.
pass         Skip your turn. Two passes in a row end the game.
resign       Give up the game.
look         Draw the wall again. An empty line does that too.
rules        Explain the game.
quit         Leave, which gives up any game that you're in.

While you wait to be joined, you're disconnected ten minutes after your last
line. Any line, even an empty one, starts the ten minutes again.
