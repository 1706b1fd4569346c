# Where to Cut the Cloth

This is a TCP server that tells a wool mill's cutter where to cut.

At the mill, cloth passes an inspection table some meters before it reaches the knife. The table tells the server which grades of piece can be sold, how far the cloth has moved and where its flaws are. Looking only at the cloth between the table and the knife, the server keeps a flaw, ends a piece early or cuts out a strip, whichever loses least. It orders each cut before that spot passes the knife, and sends a ticket that gives the piece's grade or marks it as waste.

## Running a roll
Build the server and start it:

    stet build
    tmp/main --listen 127.0.0.1:9000 --data data

Each connection is one table. There's no sign-in, so listen only where the mill's machines can reach it.

A roll that's given a name is saved, so that its table can go on after a break and the mill's office can list its tickets. `--data FOLDER` is where such rolls are kept, and is made if needed. If it's unusable, or another server has it, the exit code is 1. Without the option, only rolls with no name can be run.

While the server runs, paste this into bash in another terminal. It gives two grades, starts a roll with the knife 5 m from the table, and reports four flaws in 95 m of cloth. Grade A is for pieces of 30 to 60 m with at most 8 penalty points.

    exec 3<>/dev/tcp/127.0.0.1/9000
    printf '%s\n' 'grade A 3000 6000 8' 'grade B 1500 6000 20' 'roll 500 50 200' \
      'flaw 1200 10 4' 'flaw 2500 5 4' 'flaw 4100 20 2' 'at 4400' \
      'flaw 7500 30 99' 'at 7800' 'end 9500' >&3
    sed '/^ok/d; /^total/q' <&3

It prints the server's answers, without the `ok` that ends each one:

    cut 4100
    ticket 1 0 4100 A 8
    cut 7500
    ticket 2 4100 7500 A 2
    cut 7530
    ticket 3 7500 7530 waste 99
    ticket 4 7530 9500 B 0
    total 9470 30

The first two flaws are kept. The third would cost the piece its grade, so the piece ends early. The fourth is a hole, and is cut out. (A real table would report its distance every 200 cm or less.)

## Bets on unseen cloth
The server may scrap a flawed start to reach a better grade, or pass up a finished piece to reach a longer, dearer one. That pays on good rolls. To limit what it loses on poor ones, **it doesn't bet straight after waste.** When the roll's last ticket is waste, as it stands after any regrade, the next stretch becomes a piece if any piece that starts there would meet a grade. It may wait for a longer or dearer grade, but it never lets its last piece go by.

A roll's first stretch, and one that follows a piece, may bet. So a bet can still be lost, and [Limits](#limits) says what that can cost.

## The protocol
Lines are UTF-8 words, and end in LF or CR LF. Numbers are whole. Lengths are in centimeters, and positions count from the start of the roll.

| The table sends | Meaning |
|-|-|
| `grade NAME SHORTEST LONGEST POINTS [PRICE]` | A piece of that length, with at most that many penalty points, may have this grade. Give the grades before each roll, best first. Repeat a name to allow it other lengths, with a higher price if a longer one is worth waiting for. Prices are by length, and only their ratios matter. |
| `roll GAP LEAD STEP [NAME]` | A roll's start is at the table. The knife is GAP further on, the cutter needs LEAD of notice, and the table will report at least every STEP. LEAD + STEP can't exceed GAP. A roll with a NAME is kept. |
| `flaw POSITION LENGTH SEVERITY` | A flaw, which adds SEVERITY points to every piece that holds any of it. Send it before the `at` that covers its start. Each `flaw` line counts separately, even where two touch. |
| `extend NUMBER TO` | That flaw now ends at position TO, and is still one flaw, with the same start and severity. A roll's flaws are numbered from 1, in the order of their `flaw` lines. Send it before the `at` or `end` that passes the flaw's old end. TO may repeat that end. |
| `rescore NUMBER SEVERITY` | That flaw now has this severity, or 0 for a false alarm, and keeps its number, start and end. From the next report on, cuts are chosen with it. Cuts that were already ordered stay, and their tickets are corrected. |
| `at DISTANCE` | That much cloth has passed the table, so the knife is at DISTANCE − GAP. |
| `end LENGTH` | The roll's end is at the table. All the remaining cuts are ordered. |
| `resume NAME TICKETS DISTANCE` | Go on with a named roll. The table has its first TICKETS tickets, with their cuts, and the cloth stands at DISTANCE. |
| `tickets NAME` | List a named roll's tickets as they now stand, with no cuts, and its `total` if it has ended. |
| `forget NAME` | Remove a named roll for good, and free its name. It's refused while a connection has the roll. |

Each line is answered by any number of the first five below, and then by one of the last three.

| The server sends | Meaning |
|-|-|
| `cut POSITION` | Cut there. It's at least LEAD from the knife. |
| `ticket NUMBER FROM TO GRADE POINTS` | The stretch that ends at that cut, or with the roll. GRADE is `waste` if it meets no grade. |
| `regrade NUMBER FROM TO GRADE POINTS` | A flaw was reported in this stretch, extended into it or given another severity after it was ticketed. This replaces that ticket. |
| `total PIECES WASTE` | The lengths of all the roll's pieces and of its waste, after `end`. |
| `resumed FLAWS LAST` | The roll has that many flaws, and LAST is its latest `at` or `end`, or 0. |
| `ok` | The line is done. |
| `refused REASON` | The line changed nothing, except that a `roll` ends its list of grades: `no_grades`, `too_many_grades`, `no_roll`, `no_flaw`, `roll_running`, `moved_back`, `not_saving`, `name_taken`, `too_many_rolls`, `unknown_roll`, `no_ticket` or `too_late`. |
| `bye REASON` | The connection is closing, and its roll is lost unless it has a name: `bad_line`, `too_many_flaws`, `not_saved`, `idle`, `full` or `shutting_down`. The last three come unasked. |

After a refused `roll`, whatever the reason, the first `grade` line starts a new list, even if other lines came between. The old grades then count for nothing: not for tickets, default prices or the 16 lines. Until then a `roll` still uses them, so a table can just try another name.

A `cut` and its `ticket` are sent together. The table should act on a cut only once it has both, so that a lost connection leaves no piece without a ticket. It should also stop the cloth before it has moved LEAD past a report that's still unanswered, since the answer may hold a cut there.

## Named rolls
A named roll outlives its connection and the server. A line that changes it is saved whole or not at all, and is answered only once it's on disk. If saving fails, the answer is `bye not_saved`. A roll's name is formed like a grade's.

The server can't tell tables apart, so **a table sends nothing after a named `roll` until it's answered, and resumes only a roll for which it got `ok`.** A report that it holds back meanwhile counts as unanswered, so it stops the cloth as above. If a break comes first, it sends the grades and the `roll` again on a new connection, and on `name_taken` picks another name.

The office should forget a roll, even an empty or ended one, only once no table will resume it. Otherwise another table could take the name, and that `resume` would get the other table's roll.

After any later break, the table sends `resume` on a new connection. With every ticket as it now stands, the answer gives:
1. `resumed FLAWS LAST`.
2. A `regrade` for each of the first TICKETS tickets that has ever had one.
3. Each later `ticket`, after its `cut` if it has one. Such a cut hasn't passed the knife, but may be closer to it than LEAD.
4. `total` if the roll has ended, and then `ok`.

The table then repeats its unanswered lines, leaving out the flaws and reports that the roll already has.
- An `extend` that the roll already has changes nothing. It gets `moved_back` if a later one was saved too.
- A `rescore` that the roll already has changes nothing either, unless a later one of that flaw was saved too. It then brings the older severity back, with its regrades, until the later one is repeated. So repeat them all, in order.
- LAST can't show whether an `at` arrived that repeated the distance before it, which is 0 at first. Send that one again, unless the roll has a later flaw or report, and send no `extend` or `rescore` while it's unanswered.

A `resume` is refused with the first that fits of `not_saving`, `roll_running` if this connection has a roll, `unknown_roll`, `no_ticket` if the roll has fewer than TICKETS, `moved_back` if DISTANCE is below LAST, and `too_late` if a cut to be sent again is below DISTANCE − GAP. Otherwise it drops any grades given for a next roll. Unless the roll has ended, it now belongs to this connection, and any other that had it is left with no roll. An `at` or `end` that's more than LEAD below DISTANCE then gets `moved_back`.

## Starting again from the last cut
A table can't go on with its roll in three cases. A roll with no name is lost with its connection. A `resume` gets `too_late` once a cut that the table never heard of has passed the knife. And after a distance that's too large, such as `at 40000` for `at 400`, every true one gets `moved_back`. The way on is the same for all three:
1. Open a new connection, give the grades again and start a new roll, under another name if it had one.
2. Measure it from the last cut that was really made, or from the cloth's start if there was none.
3. Before the first `at`, send that cloth's flaws again, each as far as it's known and at its latest severity, and one that lies across the cut from position 0. They're numbered from 1 again.

If only the connection was lost and the cloth hasn't moved, the table gets the cuts that it would have had. They may differ if the last ticket was waste, since the new roll's first stretch may bet.

## Limits
Cloth can be lost in these ways.
- **Lost bets can scrap most of a nearly clean roll, when the top grade has one fixed length.** With `grade A 6000 6000 0`, `grade B 1500 2000 20`, `roll 500 50 200` and a 1-point mark every 50 m, 365 m of a 500 m roll become waste. Cutting every 20 m would sell all of it as B.
- **A spoiled stretch stays one bet, however long it runs.** The server can keep putting off its cut, to start a better grade after the latest flaw. With `grade A 3000 6000 0 100`, `grade B 3000 6000 40 30`, `roll 500 50 200`, a hole at 10 m and a 1-point mark every 2 m, a 300 m roll is one strip of waste, though most of it would sell as B. It takes a cheap grade, and flaws so close that a new one is always in sight.
- **One report that's later than the table's step can cost a whole piece.** A cut that was missed is never ordered late, and a piece that has grown too long for every grade is waste. With the example's grades and machine, on clean cloth, `at 6200` and then `at 6451` give `ticket 1 0 6001 waste 0`.

A ticket can stay wrong in these ways.
- **Nothing can be corrected after `end`, even on a named roll.** A `flaw`, `extend` or `rescore` then gets `no_roll`, also after a `resume`.
- **No ticket counts a flaw that got `bye too_many_flaws`,** so a piece that holds it may have too good a grade. A named roll can still be resumed, but the table has to leave that flaw out, since it closes the connection each time.
- **After a table starts again, the old roll's tickets beyond the last real cut are void,** though `tickets` lists them until the roll is forgotten. If the old roll had no name, its earlier tickets aren't sent again, and can no longer be corrected.

Whoever sets up the server and the cutter should know these.
- **There's no sign-in.** Any connection can take over a named roll, end it and forget it.
- **A cut after a `resume` may be right at the knife.** So the cutter has to be able to cut standing cloth without its lead.
- **A break just after a named `roll` can leave an empty roll behind,** for the office to forget.
- **Many of the largest rolls at once could use up a small machine's memory.** The server lets tables in as if each needed 8 MB. But a roll with a ticket for every centimeter takes about 150 MB, and a connection may use 256 MB.

A roll can be 5 km long, with 16 grade lines, 20,000 flaws and a gap of 50 m. A flaw's NUMBER runs from 1 to 20,000, and an `extend` or `rescore` isn't another flaw. A grade's shortest piece is at least 50 cm, but a strip of waste can be 1 cm, and there's no limit on tickets. Points and prices go up to 1,000,000, a name up to 32 bytes and a line up to 256. The folder can keep 10,000 rolls, whether or not they have ended.

LEAD has to cover the network's delay and the time that an answer takes. On a roll with no name, a report takes about 20 µs with a 5 m gap and three grades, and 1 to 3 ms at the sizes above. A named roll is one file, which every line replaces, with two syncs of the disk. These times are from a disk that syncs in under 0.1 ms.

| Named roll | A report | Loading it for `resume` or `tickets` |
|-|-|-|
| 5 km, a 5 m gap and three grades | 0.3 to 0.4 ms, whether 1 roll is kept or 10,000 | under 1 ms |
| 5 km, a 50 m gap, 16 grades, 20,000 flaws and 10,000 tickets (230 KB) | 2 ms | 0.2 to 0.4 s |
| 20,000 flaws and a ticket for every centimeter (2.6 MB) | 10 to 20 ms | 9 to 17 s |

Other tables go on while a roll is loaded. Loading keeps a core busy, so it's slower on a busy machine: eight of the largest loads at once took up to 30 s on four cores.

## What's proved
The three rules of the brief, SPEC.md, are proved for every sequence of commands.
1. **A cut is never ordered at a point that has already passed the knife.** When it's first ordered, it's at least LEAD from the knife, going by the report that's being answered, and in cloth that the table has seen. After a `resume`, no cut that's ordered or sent again has passed the knife by that line's distance either, though it may be right at it.
2. **Pieces and waste add up to the roll's length, to the centimeter.** The tickets cover the roll with no gap or overlap, and `total` gives the length of those with a grade and of the rest.
3. **No piece gets a grade whose length or flaw limits it breaks.** Its ticket counts every accepted flaw that touches it once, at its latest severity, however late the flaw was reported, extended or rescored. It has the dearest grade that it meets, and is waste only if it meets none.

These are proved too.
- **Cuts.** No cut is moved or taken back. At each report, every cut that the planner wants is either ordered, or can still be made a whole STEP later. At `end` they're all ordered.
- **Corrections.** An `extend` changes just one flaw's end, a `rescore` just its severity, and no other command changes a flaw. A ticket gets a `regrade` just when a flaw newly touches it or one of its flaws gets another severity, and it never changes without one.
- **Grades.** A roll has the grades and prices that were given for it, or the default prices in NOTES.md, and inherits nothing from the last roll. After a refused `roll` its grades stay for another try, and the next `grade` starts a new list.
- **Refusals.** A command for a table's own roll is refused only when it's out of turn, names a flaw that the roll doesn't have, goes back or is over a quota. It gets the reason that fits, and changes nothing. Without `--data`, a named `roll`, `resume`, `tickets` and `forget` get `not_saving`.
- **Saving.** While a connection has a named roll, a command isn't accepted until the roll, as that command left it, is on disk. What's saved reads back with the same machine, grades, flaws, distance and cuts. It keeps which tickets have had a `regrade`, and whether the roll has ended.
- **Resuming.** A `resume` is refused as `no_ticket`, `moved_back` or `too_late` just when that fits the roll that was loaded, and then changes nothing. Otherwise its answer has the four parts that are listed under [Named rolls](#named-rolls), and the roll goes on as it was loaded, unless it has ended.
- **Lines.** A line that fits the size limit is read as the request that it spells, or else gets `bye bad_line`, and none makes the parser panic. It's run once, unless it gets `bye not_saved` first. Its reply has just the lines of its answer, in order, and is sent before the next line is read. No line is skipped, and none is read after a line has got `bye`.

The proofs leave three gaps.
- A named `roll`, `resume`, `tickets` and `forget` are proved only in parts. It's only tested that each acts on the right roll, with the numbers that were read, and that its answer is passed back unchanged.
- Nothing is proved about how long a reply takes to work out or to arrive.
- A reply may never come. The planner's indexes and sums, and the sum of a ticket's points, are only checked as the program runs. A panic there or elsewhere outside the parser, or running out of a connection's memory, closes that connection with no `bye`. A roll with no name is then lost.

## What's only tested
The three rules are proved of each command. That a connection carries its roll from one line to the next is only tested, by an audit that checks those rules on 500 random rolls from their lines alone. These are only tested too.
- **The cuts are good ones.** No proof limits the waste. The planner matches a search of all possible plans on small rolls. On made-up rolls with the example's grades, a flaw every 8 m and 5 m in sight, it earns 92% of what knowing the whole roll would, and about 40% more than cutting every 30 m. With other grades it can earn less than fixed cuts.
- **The limit on bets holds, and no piece is lost to a missed cut,** if the table keeps its step and reports its flaws on time. That's tried on thousands of small flawed rolls.
- **A flaw that's extended or rescored on time** gets the same answers as one that was sent that way at first.
- **A table that resumes ends with the same cuts, tickets and total as one with no break,** and one that follows this page never goes on with another table's roll. That's tried with lost answers, kills and power cuts.
- **A named roll's tickets outlast kills, power cuts and disk faults** once they've been sent or listed, and a forgotten roll stays gone.
- **Tables don't disturb each other,** and only one connection has a named roll, also when two act at once.
- **The largest rolls get their answers** within a connection's memory, and a cut doesn't wait for a backlog of lines. Scripts try the largest sizes on real sockets and a real disk.
- **The rest of the protocol works as described.** That includes which of two grades with the same price wins, the other refusals for named rolls, what `tickets` lists, starting again, the limits on a line's size and numbers, timeouts and shutdown. The times and amounts of memory, and the 500 m roll under Limits, were measured by hand.

## The code
In src/, talk.stet serves a connection, protocol.stet reads and writes its lines, and session.stet runs its commands. planner.stet proposes cuts, roll.stet orders them when they're due, and ledger.stet issues the tickets, with grades.stet and cloth.stet.

desk.stet passes each line to the session, and adds what named rolls need. shelf.stet keeps and counts their files, record.stet says what a file holds, and holds.stet says which connection has each roll.

Two files are for the claims alone: lines.stet says what each line means, and session_rules.stet what each command has to do. NOTES.md has the rules that must always hold, and AGENTS.md says where each subject is tested.
