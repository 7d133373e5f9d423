The plumber joins sinks (S) to the drain (D) with pipes (══). The electrician
joins outlets (O) to the panel (P) with wires (──). Three of your six are your
secret jobs: [S] is open, *S* is done and xSx is lost. Only jobs score.

Pieces  Take turns to lay one straight piece, one to three steps long, with an
        end on your own work, drain or panel. A pipe and a wire may cross, but
        can't run along each other or touch each other's fixtures.
Studs   Entering a stud (░░░) drills a hole, which only you can use. "1/2" above
        a stud means that it has one hole and can bear two, whoever drills them.
Slope   A sink only counts if its whole path to the drain never rises.
Joints  A pipe has a joint wherever it turns or branches. No wire may be at a
        joint or anywhere beneath it (:), so no joint may be made above a wire.
Losing  You're told when a job of yours has no legal route left. Your rival
        isn't, and only learns of a job when you finish it.
Ending  The game ends when every job is done or lost, after two passes in a
        row, or after ten free turns: when a player has answered ten passes in
        a row with pieces, and none of those finished a job. The higher score
        wins, and a tie goes to whoever got there first.
Clock   Each turn has a time limit, which your first screen gives. Only a move
        that's accepted stops your clock, and unused time isn't carried over.
        If your time runs out, you lose, whatever the score.
