# Reviews

## 2027-01-07, at 96a1d56
One bug was found, at the edge of the limits. None was found on rolls of an ordinary size.

### Bug: without `--data`, a roll with very many tickets is lost
Start the server without `--data`. This table follows a streak along a 5 km roll, extends it just after each report, and then finds that it was a false alarm:

    grade A 3000 6000 8
    roll 54 50 4
    flaw 0 1 99
    at D            these two lines for D = 4, 8, 12, … 500000
    extend 1 D
    rescore 1 0

- **The right answer** to the `rescore` is a `regrade` for each of the 125,000 tickets, and `ok`. Every line is within README.md's limits, which set none on tickets, and rule 11 in NOTES.md holds "however late a flaw is extended or rescored". With `--data`, the same roll, still with no name, gets that answer and then its total.
- **The program** resets the connection, with no answer and no `bye`. The roll is lost: its tickets keep the old points, and it gets no total. The log says `task stopped: Memory (its limit is 32768 KB, …)`. The server goes on. With `roll 55 50 5` and D in steps of 5, which makes 100,000 tickets, the roll ends properly.
- **It also happens with no `rescore`.** Use `roll 500 50 1`, and for D = 1, 2, 3, … send `at D` and `extend 1 E`, where E is D − 449, or 1 if that's more. After 331,776 tickets, `at 332227` gets the same reset. With `--data` that roll ends properly too.

### Gaps that are documented, for the owner to decide
Each was tried, and does what README.md or NOTES.md says, but could hurt a user.
1. **Lost bets can scrap most of a nearly clean roll.** README.md warns of "poor cloth", but it takes very little. With `grade A 6000 6000 0`, `grade B 1500 2000 20`, `roll 500 50 200` and a 1-point mark every 50 m, a 500 m roll gets `total 13500 36500`. Cutting every 20 m would sell all of it as B. With those grades, a clean 59 m roll is one strip of waste.
2. **Any connection can take over, end and forget a running roll.** A stranger's `resume S 0 200`, `end 200` and `forget S` all got `ok`. The real table then got `refused no_roll` for its hole and its next report, and `unknown_roll` for its own `resume`.
3. **`too_late` leaves a table no true way on.** Once the cloth is 1 cm past a cut whose answer was lost, `resume` is refused. The table can only go on by claiming tickets that it never got, and the roll's record then has cuts that weren't made.
4. **One late report can cost a whole piece.** With README.md's first grades and machine, on clean cloth, `at 6200` and then `at 6451` give `ticket 1 0 6001 waste 0`.
5. **A `rescore` behind an unanswered, repeated distance changes the cuts if the table resumes.** This is the first open question in NOTES.md. Sending the two lines again, as such a table would, changed one roll from `total 650 550` to `total 1190 10`.

Two more were seen, which the owner has already settled. A spoiled stretch can scrap a 300 m roll, and after `bye too_many_flaws` a piece with the hole that was turned away got `A 0`.

### What was tried
All of it ran against the built server, on real sockets.
- 25,000 random rolls with odd grades and machines, checked from their lines alone: the knife's place, coverage, points, best grades and the limit on bets. Half had late flaws, extensions and rescores. Sending every `at` twice changed no ticket. On 3,000 clean rolls, waste came only near the end.
- 1,700 named rolls with 18,000 breaks, by resets, takeovers and kills, and up to 8 lines unanswered. Each ended with the cuts and tickets of an unbroken roll.
- 20 connections racing for one name, and 6 for one roll, with a kill afterward. One got the name, and just the accepted flaws were kept.
- A roll's file cut short or changed at every byte, or replaced by a link. The folder moved or removed while in use, and a second server on it, also through a link.
- Odd words, numbers and names, lines at the size limit, half a line before a close, a bad line ahead of a backlog, an empty roll, and the ticket's first four cases.
- 8 connections listing a roll of 20,000 flaws and 10,000 tickets, which held another table's report up by 16 ms at most.

## 2027-01-07, a second review, at 6f6b4b1
No new bug was found. The code is the same as in the review above, and its `rescore` across 125,000 tickets still loses the roll.

### More gaps, for the owner to decide
Each was tried, and follows from README.md or NOTES.md, but could hurt a user. The first two give a piece too good a grade, and neither page warns of that.

6. **A refused `roll` leaves its grades for the next one.** With R1 already kept, `grade A 300 600 50` and `roll 500 50 200 R1` get `name_taken`. The table turns to another roll, with `grade A 300 600 2` and `roll 500 50 200 R6`. Then `flaw 100 400 40` and `end 600` give `ticket 1 0 600 A 40`, though the table meant A to allow 2 points. On a new connection that stretch is waste. A table has to reconnect to drop the old grades.
7. **If `name_taken` is lost in a break, the table can take another table's roll.** One table sends `grade A 300 600 50` and `roll 500 50 200 R5`. A second sends `grade A 300 600 2` and the same `roll`, and loses its connection. As README.md says, it sends `resume R5 0 0`, and `resumed 0 0` looks like its own roll. The flaw and `end` above then give it `A 40`, and the first table gets `no_roll`. It takes a roll whose last report isn't beyond the second table's distance.
8. **A roll's last meters can't be corrected after `end`, even if it's named.** After the ticket's opening with a name, `at 400`, `flaw 590 5 1` and `end 600` give `A 1`. An inspector who sees a moment later that it's a hole gets `no_roll` for `rescore 1 99`, also after a `resume`, and `tickets` goes on listing `A 1`.
9. **One distance that's too large spoils the rest of a roll.** With README.md's first grades and machine, `at 40000` in place of `at 400` gives `ticket 1 0 39550 waste 0`. The true `at`, `end 6000` and a `resume` at the true distance all get `moved_back`. The table can only start a new roll.
10. **A `resume` can order a cut with no notice.** With a 500 cm gap and an unanswered `cut 600`, a `resume` at 1100 sends that cut again, right at the knife. A table that stops the cloth as README.md says can get within 1 cm of that, so the cutter has to be able to cut standing cloth without its lead.

### What was tried
All of it ran against the built server, on real sockets.
- **Whether the cuts are the best ones.** A separate search of every cut position, with the documented ties and limit on bets, gave the same cuts at each of 6 million reports on 43,000 rolls. Those were up to 5 m long, with gaps from 2 cm, late reports, rescores, and prices that were equal or a million to one.
- **The same cloth, told in other ways.** 6,000 rolls kept their cuts and grades with the flaws sent ahead and shuffled, rescored or extended at the last moment, mixed with flaws of severity 0, or with all prices and points multiplied by 10,000. On 3,879 of them, starting an unnamed roll again after a piece gave the same later tickets.
- **A failing disk.** In 141 runs, one sync, write, rename or open was set to fail, at each such call in turn. Either the server exited with 1 as it started, or the table, resuming where it had to, ended with the tickets of an unbroken roll and no stray file.
- **A slow disk.** With 100 ms for each sync and 64 named rolls at once, a report took at most 315 ms, and 1 ms on an unnamed roll beside them.
- **Stopping while busy.** 40 stops by SIGTERM or SIGINT, with 6 tables working through backlogs. Each got `bye shutting_down`, and just its answered reports were kept.
- **A full or long-running server.** With 256 descriptors and 300 callers, the 48 that got in all saved their reports. Memory and descriptors stayed level over 20,000 rolls that were made and forgotten. A roll outlasted 10 minutes of silence, and half a line got `bye idle` after a minute.
- **The largest saved roll,** with 20,000 flaws and nearly 500,000 tickets of 20 billion points. It was rescored, listed while running, ended and resumed in README.md's time and memory. A refused `resume` of a roll with 10,000 tickets held that roll's table up by 0.16 s.
- Names that look like HTTP or paths on a connection's first line, lines sent a byte at a time, a table that closes its sending side with 2,000 lines waiting, and one server's folder inside another's.
