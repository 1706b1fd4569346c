# Notes

## Rules that must always hold
1. A cut is never ordered, or sent again, at a point that has already passed the knife, going by the table's reports and its latest `resume`.
2. Pieces and waste add up to the roll's length, to the centimeter, with no gap and no overlap.
3. No piece has a grade whose length or flaw limits it breaks. Every ticket has the points of all the flaws that touch it, each counted once at its latest severity, however often or late a flaw is extended or rescored, and however late it's reported.
4. No piece is ticketed as waste, or at a cheaper grade, when it qualifies for a better one.
5. A cut is never ordered in cloth that the table hasn't seen, and an order is never taken back.
6. One table's lines never change another table's roll, unless a `resume` takes that roll over. A named roll belongs to at most one connection.
7. If a table keeps its step and reports its flaws on time, no piece runs past its length or its points because a cut was missed.
8. A cut never waits for the answers to later lines.
9. If a table keeps its step and reports its flaws on time, waste never follows waste where a piece could have started instead.
10. A table that stops the cloth as README.md says, and resumes, ends with the same cuts, tickets and total as one that never lost its connection, wherever and however often the breaks fall.
11. A ticket that was sent for a named roll is never lost or moved until the roll is forgotten, even if the server is killed.
12. A line that changes a named roll is saved whole or not at all, and is answered only once it's on disk.
13. Nothing is written outside the data folder, whatever a roll's name.
14. A flaw that's rescored before any report has covered its start gives the same cuts, tickets and total as one that was sent with that severity.
15. A `rescore` changes no other flaw, and no other line changes a flaw's severity.
16. A roll has only the grades that were given for it, never those of a refused roll once the table has begun to give new ones.
17. A table that follows README.md never goes on with another table's roll, wherever the breaks fall. This rests on the office forgetting a roll only once no table will resume it.
18. A roll within the limits is never lost for the number of its tickets. One with no name gets the same answers with or without `--data`.

## Other rules

### Grades and flaws
- A flaw's severity is its points, whatever its length. A grade's limit is for a piece, whatever its length.
- The first grade's default price is 100, later defaults are three quarters of the cheapest line before, rounded up, and a repeated name defaults to its first price.
- Of grades with the same price, the first wins.
- Flaws may come in any order, and may overlap. One that's sent twice counts twice, and one beyond the roll's end counts for nothing.
- A ticket gets a `regrade` whenever a flaw newly touches it or one of its flaws gets another severity, even if its grade or its points stay the same. It goes up or down, so waste can become a piece. For a `resume`, the ticket has had that `regrade` once its line is saved, even if the answer never arrived.
- For rules 7 and 9, a flaw whose severity changes after a report has covered its start is a late one. The cuts that were ordered or passed up by then stay so.
- An `extend` is refused with the first of `no_roll`, `no_flaw` and `moved_back` that fits. It doesn't count toward a roll's 20,000 flaws.

### Cuts
- A good cut is one that loses least by the grades' prices.
- A cut is ordered at the last report that's sure to leave the cutter its lead, so that as much cloth as possible has been seen.
- Plans are compared on the cloth up to the table alone. So the start of a piece is only scrapped for a better grade if the cloth that's already in sight pays for it.
- The table doesn't give a roll's length in advance, and the planner assumes that a piece which runs on past the table will reach its length. So it may pass up a finished piece to reach a longer grade, but only a dearer one. And a roll's tail may be too short for any grade: a clean 70 m roll with pieces of 15 to 60 m becomes 60 m and 10 m of waste.
- A stretch that follows waste takes the best of the choices that README.md's limit on bets leaves it. A bet on the stretch before is weighed as if there were no limit.
- Of plans that lose the same, one that makes sure of a piece wins, and then the one with the latest cuts. So a name with two separate ranges of length is mostly cut to the shorter, unless the longer has a higher price.

### Connections
- A distance may repeat but not go back. After an `extend` or a `rescore`, a repeat can order other cuts, which is why README.md has a table hold those back while one is unanswered. The server can't check that.
- A blank line, an unknown command or a number out of range is a bad line. It closes the connection, since it may have been a flaw.
- A connection is closed after an hour of silence, or a minute of it within a line. Repeating `at` keeps it open.

### Named rolls
- A roll's name is compared byte for byte, and like a grade's it can't be `waste`.
- A line that got `bye not_saved` may still have been saved, as an unanswered one may. The answer to `resume` shows which.
- A roll that can't be read gets `bye not_saved` for `resume` and `tickets`, and the log says why. It keeps its name until it's forgotten.
- A connection isn't told when a `resume` takes its roll. Its next line finds it with no roll and no grades.
- Only the latest `resume` says where the cloth stands, so its DISTANCE may be below an earlier one's.
- The server starts on a full disk, so that the office can still read and forget rolls.
