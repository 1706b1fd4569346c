# Notes

## Rules that must always hold
1. A cut is never ordered at a point that has already passed the knife.
2. Pieces and waste add up to the roll's length, to the centimeter, with no gap and no overlap.
3. No piece has a grade whose length or flaw limits it breaks, even if a flaw is reported late.
4. No piece is ticketed as waste, or at a cheaper grade, when it qualifies for a better one.
5. A cut is never ordered in cloth that the table hasn't seen, and an order is never taken back.
6. One table's lines never change another table's roll, unless a `resume` takes that roll over. A named roll belongs to at most one connection.
7. If a table keeps its step and reports its flaws on time, no piece runs past its length or its points because a cut was missed.
8. A cut never waits for the answers to later lines.
9. If a table keeps its step and reports its flaws on time, waste never follows waste where a piece could have started instead.
10. A flaw that's extended on time counts once in each piece that holds any of it, however many lines it took.
11. Every ticket has the points of all the flaws that touch it, each at its latest severity, and no grade whose limits it breaks, however late a flaw is extended or rescored.
12. A table that stops the cloth as README.md says, and resumes, ends with the same cuts, tickets and total as one that never lost its connection, wherever and however often the breaks fall.
13. A ticket that was sent for a named roll is never lost or moved until the roll is forgotten, even if the server is killed.
14. No cut is ordered, or sent again, at a point that has passed the knife, going by the table's reports and its latest `resume`.
15. A line that changes a named roll is saved whole or not at all, and is answered only once it's on disk.
16. Nothing is written outside the data folder, whatever a roll's name.
17. A flaw that's rescored before any report has covered its start gives the same cuts, tickets and total as one that was sent with that severity.
18. A `rescore` changes no other flaw, and no other line changes a flaw's severity.
19. A roll has only the grades that were given for it, never those of a refused roll once the table has begun to give new ones.
20. A table that follows README.md never goes on with another table's roll, wherever the breaks fall. This rests on the office forgetting a roll only once no table will resume it.
21. A roll within the limits is never lost for the number of its tickets. One with no name gets the same answers with or without `--data`.

## Other rules
- The table stops the cloth when an answer is late, as README.md says. The server only knows the distance in the line that it's answering, so the lead has to cover the network's delay too.
- A flaw's severity is its points, whatever its length. A grade's limit is for a piece, whatever its length.
- A good cut is one that loses least by the grades' prices. A grade that's given none has the default below.
- The table doesn't give a roll's length in advance. So a clean 70 m roll with pieces of 15 to 60 m becomes 60 m and 10 m of waste.
- A roll without a name doesn't outlive its connection, and nothing of it is saved.
- A roll's name is compared byte for byte, and like a grade's it can't be `waste`.
- A named roll counts toward the 10,000 until it's forgotten, whether or not it has ended.
- A line that got `bye not_saved` may still have been saved, as an unanswered one may. The answer to `resume` shows which.
- LAST can't show whether a repeated distance arrived, so a resuming table sends that report again, as README.md says.
- A table holds back an `extend` or a `rescore` while a repeated distance is unanswered, or that report could order other cuts when it's sent again. The server can't check that.
- A roll that can't be read gets `bye not_saved` for `resume` and `tickets`, and the log says why. It keeps its name until it's forgotten.
- A named roll can be resumed after `bye too_many_flaws`. The flaw that was turned away isn't among its FLAWS, and no ticket counts it.
- A ticket has had a `regrade` once its line is saved, even if the answer never arrived or the points didn't change.
- A connection isn't told when a `resume` takes its roll. Its next line finds it with no roll and no grades.
- Only the latest `resume` says where the cloth stands, so its DISTANCE may be below an earlier one's.
- The server starts on a full disk, so that the office can still read and forget rolls.
- A cut is ordered at the last report that's sure to leave the cutter its lead, so that as much cloth as possible has been seen.
- If the cloth moves more than its step between reports, a cut may be missed. It's never ordered late, so a piece that has grown too long for every grade is ticketed as waste.
- Plans are compared on the cloth up to the table alone. So the start of a piece is only scrapped for a better grade if the cloth that's already in sight pays for it.
- The planner assumes that a piece which runs on past the table will reach its length. So a roll's tail may be too short for any grade.
- For the same reason, it may pass up a finished piece to reach a longer grade, but only a dearer one.
- A stretch that follows waste takes the best of the choices that README.md's limit on bets leaves it. A bet on the stretch before is weighed as if there were no limit.
- A spoiled stretch stays one bet, however long it runs. Its cut may be put off again and again, to start a better grade after the latest flaw, since the limit on bets only binds after a ticket for waste.
- Of plans that lose the same, one that makes sure of a piece wins, and then the one with the latest cuts. So a name with two separate ranges of length is mostly cut to the shorter, unless the longer has a higher price.
- Of grades with the same price, the first wins.
- The first grade's default price is 100, later defaults are three quarters of the cheapest line before, rounded up, and a repeated name defaults to its first price.
- A strip of waste can be as short as 1 cm.
- Flaws may come in any order, and may overlap. One that's sent twice counts twice, and one beyond the roll's end counts for nothing.
- A late flaw gets a `regrade` for each ticket that it touches, even if only the points change, and a late `extend` for each that it newly touches. A flaw can't be reported, extended or rescored after `end`.
- A `rescore` corrects the tickets that are already out, up or down, so a stretch that was ticketed as waste can become a piece.
- A `rescore` gets a `regrade` for each ticket that its flaw touches, even if only the points change. One that repeats the flaw's severity changes nothing, and gets none.
- For rules 7 and 9, a flaw whose severity changes after a report has covered its start is a late one. The cuts that were ordered or passed up by then stay so.
- An `extend` is refused with the first of `no_roll`, `no_flaw` and `moved_back` that fits. It doesn't count toward a roll's 20,000 flaws.
- A distance may repeat but not go back.
- A blank line, an unknown command or a number out of range is a bad line. It closes the connection, since it may have been a flaw.
- A connection is closed after an hour of silence, or a minute of it within a line. Repeating `at` keeps it open.
- After a lost connection, a table whose roll has no name gives its grades again and starts a new roll, measured from the last cut whose ticket arrived. It sends that cloth's flaws again before its first `at`, each as far as it's known and at its latest severity, and one that lies across the cut from position 0. They're numbered from 1 again. If the cloth hasn't moved, it then gets the cuts that it would have had, unless that ticket was waste: the new roll's first stretch may bet, so its cuts may differ. Earlier tickets aren't sent again, and can no longer be corrected.
