# Where to Cut the Cloth

A TCP server that reads flaws from moving wool cloth, and returns cut positions and grades before each spot passes the knife. Looking only at the cloth between the inspection table and the knife, it keeps a flaw, ends a piece early or cuts out a strip, whichever loses least on that cloth, within a limit on bets.

    stet build
    tmp/main --listen 127.0.0.1:9000

Each connection is one table. There's no sign-in, so listen only where the mill's machines can reach it.

## A roll
Try this from bash, while the server runs:

    exec 3<>/dev/tcp/127.0.0.1/9000
    printf '%s\n' 'grade A 3000 6000 8' 'grade B 1500 6000 20' 'roll 500 50 200' \
      'flaw 1200 10 4' 'flaw 2500 5 4' 'flaw 4100 20 2' 'at 4400' \
      'flaw 7500 30 99' 'at 7800' 'end 9500' >&3
    sed '/^ok/d; /^total/q' <&3

The first two flaws are kept. The third would cost the piece its grade, so the piece ends early. The fourth is a hole, and is cut out. (A real table would report its distance every 200 cm or less.)

    cut 4100
    ticket 1 0 4100 A 8
    cut 7500
    ticket 2 4100 7500 A 2
    cut 7530
    ticket 3 7500 7530 waste 99
    ticket 4 7530 9500 B 0
    total 9470 30

## Bets on unseen cloth
The server may scrap a flawed start to reach a better grade, or pass up a finished piece to reach a longer, dearer one. That pays on good rolls, and it has one limit: **it doesn't bet straight after waste.** When the roll's last ticket is waste, as it stands after any regrade, the next stretch becomes a piece if any piece that starts there would meet a grade. It may wait for a longer or dearer grade, but it never lets its last piece go by.

A roll's first stretch, and one that follows a piece, may bet. So single bets can still be lost, and **a spoiled stretch stays one bet, however long it runs.** The server can keep putting off its cut, to start a better grade after the latest flaw. With `grade A 3000 6000 0 100`, `grade B 3000 6000 40 30`, `roll 500 50 200`, a hole at 10 m and a 1-point mark every 2 m, a 300 m roll is one strip of waste, though most of it would sell as B. It takes a cheap grade, and flaws so close that a new one is always in sight.

## The protocol
Lines are UTF-8 words, and end in LF or CR LF. Numbers are whole. Lengths are in centimeters, and positions count from the start of the roll.

| The table sends | Meaning |
|-|-|
| `grade NAME SHORTEST LONGEST POINTS [PRICE]` | A piece of that length, with at most that many penalty points, may have this grade. Give the grades before each roll, best first. Repeat a name to allow it other lengths, with a higher price if a longer one is worth waiting for. Prices are by length, and only their ratios matter. |
| `roll GAP LEAD STEP` | A roll's start is at the table. The knife is GAP further on, the cutter needs LEAD of notice, and the table will report at least every STEP. LEAD + STEP can't exceed GAP. |
| `flaw POSITION LENGTH SEVERITY` | A flaw, which adds SEVERITY points to every piece that holds any of it. Send it before the `at` that covers its start. Each `flaw` line counts separately, even where two touch. |
| `extend NUMBER TO` | That flaw now ends at position TO, and is still one flaw, with the same start and severity. A roll's flaws are numbered from 1, in the order of their `flaw` lines. Send it before the `at` or `end` that passes the flaw's old end. TO may repeat that end. |
| `at DISTANCE` | That much cloth has passed the table, so the knife is at DISTANCE − GAP. |
| `end LENGTH` | The roll's end is at the table. All the remaining cuts are ordered. |

Each line is answered by any number of the first four below, and then by one of the last three.

| The server sends | Meaning |
|-|-|
| `cut POSITION` | Cut there. It's at least LEAD from the knife. |
| `ticket NUMBER FROM TO GRADE POINTS` | The stretch that ends at that cut, or with the roll. GRADE is `waste` if it meets no grade. |
| `regrade NUMBER FROM TO GRADE POINTS` | A flaw was reported, or extended into this stretch, after it was ticketed. This replaces that ticket. |
| `total PIECES WASTE` | The lengths of all the roll's pieces and of its waste, after `end`. |
| `ok` | The line is done. |
| `refused REASON` | The line changed nothing: `no_grades`, `too_many_grades`, `no_roll`, `no_flaw`, `roll_running` or `moved_back`. |
| `bye REASON` | The connection is closing, and its roll is lost: `bad_line`, `too_many_flaws`, `idle`, `full` or `shutting_down`. The last three come unasked. |

A `cut` and its `ticket` are sent together. The table should act on a cut only once it has both, so that a lost connection leaves no piece without a ticket. It should also stop the cloth before it has moved LEAD past a report that's still unanswered, since the answer may hold a cut there.

A roll can be 5 km long, with 16 grade lines, 20,000 flaws and a gap of 50 m. A flaw's NUMBER runs from 1 to 20,000. A grade's shortest piece is at least 50 cm, and its name has at most 32 bytes. Points and prices go up to 1,000,000, and a line up to 256 bytes. A report takes about 20 µs with a 5 m gap and three grades, and 1 to 3 ms at those limits.

## What's proved
These hold for every sequence of commands, with the knife's place taken from the report that's being answered, even if a later one has already arrived.
- Every cut is at least LEAD from the knife, and in cloth that the table has seen. No cut is later moved or taken back.
- At each report, every cut that the planner wants is either ordered, or can still be made a whole STEP later. At `end` they're all ordered. That it wants the right ones is only tested.
- A roll's tickets cover it from start to end with no gap or overlap. `total` gives the length of those with a grade and then of the waste, and the two add up to the roll's length.
- However often or late a flaw is extended, every ticket has the points of all the reported flaws that touch it, each counted once, and never a grade whose length or flaw limits it breaks. It has the dearest grade that it meets, and is waste only if it meets none.
- A late flaw gets a `regrade` for each of the roll's tickets that it touches, and for no other. An `extend` moves the end of just that flaw, and gets one for each ticket that it newly touches, in order, and for no other. No ticket changes without one.
- A grade has the price that the table gave, or else the default in NOTES.md. A new name's default is never above the price of an earlier grade.
- A command is refused only when it's out of turn, names a flaw that the roll doesn't have, goes back or is over a quota, and with the reason that fits. It then changes nothing. A new roll inherits nothing from the last.

These hold for every line that a connection reads.
- It's run once, as the command whose words and numbers it has. If it spells no command, it gets `bye bad_line`, and no line makes the parser panic.
- The lines that are sent for it have just the cuts, tickets and totals of that command's answer, in order.
- Its reply is sent and flushed before the next line is read, and no line is skipped. No line is read after `bye bad_line` or `bye too_many_flaws`.

The proofs stop at the listener's `read_line`, `send` and `flush`, so they say nothing of how long a reply takes to work out or to arrive. LEAD has to cover that. Apart from the parser's, they don't rule out a panic.

## What's only tested
- That the cuts are good ones. The planner matches a search of all possible plans on small cases, and so do the cuts that are ordered along 200 small flawed rolls. On made-up rolls with the example's grades, a flaw every 8 m and 5 m in sight, it earns 92% of what knowing the whole roll would, and about 40% more than cutting every 30 m. With other grades on poor cloth, lost bets can make it earn less than fixed cuts.
- The limit on bets. On 3,000 flawed rolls from tables that keep their step and report on time, waste never followed waste where a piece could have started. On 1,500 more, a piece that could still be cut wasn't lost after a regrade to waste.
- That cloth isn't scrapped strip after strip. On 1,500 rolls where a grade at two thirds of the top price or more takes any flaws, no run of waste was longer than the gap, except near the roll's end.
- That a table which keeps its step and reports its flaws on time loses no piece to a missed cut. On 1,500 flawed rolls, cloth that had met a grade became waste only where it could still have grown into a longer, dearer grade.
- That a flaw which is extended on time gets the same cuts as one that's sent whole, and no regrade, on 300 rolls.
- That a connection keeps its roll from one line to the next, and that the first of two grades with the same price wins. An audit checks 500 random rolls from their lines alone, with their prices, refusals and regrades.
- That tables don't disturb each other, though the compiler does check that running a command reaches nothing outside its session.
- Going on after a lost connection, the limits on a line's size and on positions, points and flaw numbers, timeouts, a full server and shutdown.
- On real sockets: that a cut doesn't wait for a backlog of lines, the largest roll, the largest extension and the largest numbers.

The planner's indexes and sums, and the sum of a ticket's points, are checked as the program runs. A failure would close only that table's connection.

## The code
In src/, talk.stet serves a connection, protocol.stet reads and writes its lines, and session.stet runs its commands. planner.stet proposes cuts, roll.stet orders them when they're due, and ledger.stet issues the tickets, with grades.stet and cloth.stet. lines.stet says what each line means, for the claims alone.
