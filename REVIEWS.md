# Reviews

## 2027-01-08, at 193a5a4
One small bug, in merging moves. None was found in fitting, freshness, transfers or stored data.

In the examples, a product is 100 mm each way, sells 28 a week and has a minimum of 1, and a shelf
is 600 mm wide and 400 mm deep. So one facing lasts a day.

### Bug: an old move can undo another volunteer's, with no conflict
Oat and soy are one family, and tea and rice each have their own. Version 2 of a shelf has tea, oat,
soy and rice, in that order. Then these edits arrive:

| Who | `base_version` | `move` | The shelf afterward |
|-|-|-|-|
| Bob | 2 | oat to the far left | Version 3: oat, soy, tea, rice |
| Ann | 3 | oat after soy | Version 4: soy, oat, tea, rice |
| Ann, from a phone that was offline | 2 | soy after rice | Version 5: tea, rice, soy, oat |

- **The right answer:** the last move is skipped as `already_moved`, and the family stays at the
  left. NOTES.md says that a move is skipped if someone else has moved "one that it would take
  along" since its `base_version`, and Bob moved oat in version 3. It also lets an older move
  replace its author's newer one, but putting the family at the left was Bob's move.
- **What the program did:** it replied 200 with `"conflicts":[]`, and moved the family to the right.
  Without the middle edit, it does skip the move.

The same happens if, in place of the middle edit, oat's removal is asked for and approved. Ann's old
move then takes soy from the left, where Bob had put it, with no conflict.

### For the owner to decide
README.md or NOTES.md allows each of these. Each was tried, and could hurt someone.

1. **A minimum can put out stock that will spoil, and nothing says so.** Cream keeps 2 days, sells 7
   a week and has a minimum of 3. Ann asks for 1 and gets 3, which is 12 days of stock, with no trim
   or conflict. `room` offers it more shelves. A minimum of 1 does it too: kefir that keeps a day
   gets 3 days of stock when it's transferred to a shelf that's 1,200 mm deep. The ticket's "isn't
   given more facings than it sells while it's fresh" has no such exception. Should it wait, or at
   least be reported? This is the open question in NOTES.md.
2. **Each shelf counts all of a product's sales.** Bread that keeps 3 days gets 3 facings on each of
   three shelves. That's 9 days of stock, and nothing is trimmed.
3. **A `PUT` from an old copy clears `fresh_days`,** and undoes a new minimum. One that was only
   meant to rename milk took it from 3 facings to 6.
4. **A coordinator's old approval decides whatever they've asked for since.** Ann asks to transfer
   beans (version 3). Cora declines, and asks to remove them. Her approval of the transfer then
   arrives, from version 3 and with `to_base_version`. It gets 200 as a removal, and the beans are
   on neither shelf. An old approval also drops her own newer request for facings, and its note.
5. **`from_shelf` can name a shelf that needs its stock.** Beans are confirmed on `a`, transferred
   to `b`, and added to `a` again. The moves of `b` say to fetch them from `a`, whose own moves are
   empty, so following them leaves a gap on `a`.
6. **`to_shelf` can send stock where there's no place for it.** All 6 facings of rice are sent to a
   shelf that has room for 1, and still are once the rice only waits there.
7. **An eleventh request refuses a whole edit,** even if all eleven ask for the same 2 facings. That
   edit's `add` of another product isn't saved either.
8. **A stranger can join with a name that looks like a member's,** such as `ann` with a Cyrillic
   first letter. A coordinator could give the role to the wrong one.

### What else was tried, on the built server
- About 13,000 random edits, decisions, transfers, changes and confirmations on four shelves, with
  91 kills. Facings, trims, families, kept requests, the moves' totals, `to_shelf` and `from_shelf`
  all agreed with a model written for this review.
- Odd values for `fresh_days`, names, versions, `displace` and paging.
- Each route that needs a role, as a stranger, a newcomer, a stocker and a volunteer. Two
  coordinators demoted each other at once 100 times, and one always stayed.
- Eight clients editing at once through six kills, with retries. Each of 5,528 edits made just one
  version. A retry after a restart and a new login got the same report.
- Data from the builds at 9457308 and 15e2b68, which opened and gave the same replies.
- Data files cut short or removed, and their folder linked, replaced while in use, or opened by a
  second server. The server either had the latest version, or refused to start or to write.
- 100,000 products, and 5,000 shelves that list 199 each. The slowest request that was timed took
  0.5 s, a restart took 2 s, and the server used about 600 MB.

## 2027-01-08, at c6d4392
No new bug was found. The one above, in merging moves, is still there. This review looked at what
that one didn't, and its examples use the same sizes.

### For the owner to decide
README.md or NOTES.md allows each of these. Each was tried, and could hurt someone.

1. **A warning in a removal is lost if a transfer is pending.** Ann asks to transfer jam
   (version 3). Bob asks to remove it, with the note "RECALLED". He's told `already_pending`, but his
   note isn't in the shelf or in that version's report. Cora approves from version 3 and gets 200,
   and the jam goes on the other shelf.
2. **A changed `COORDINATOR_PASSWORD` is ignored.** After a restart with a new one, the old password
   still logs in, and the new one gets 401. Someone who does that after a leak may think that
   they're safe.
3. **A repeated confirmation undoes a coordinator's correction.** Sam confirms version 3 by mistake,
   and Cora corrects it to 2. His phone sends it again, with no `Idempotency-Key`, and gets 200. The
   moves are empty again, though the shelf hasn't been reset.
4. **A typo that makes a shelf too wide can't simply be taken back.** A shelf is 300 mm wide. Tea and
   jam are on it, and a product with a minimum of 3 waits, which was listed before them. Cora types
   3,000, which needs no flag, and that product gets a place. Going back to 300 gets
   `would_displace`, and with `?displace=true` it's the tea and jam that wait.
5. **A transfer can take a product that the coordinator didn't know would go.** Ann asks to transfer
   oat with its family, in which it's alone (version 3). Another coordinator puts oats, on the same
   shelf, in that family (4). Cora approves from 3 and gets 200, and both leave.
6. **Two moves that contradict each other raise no conflict if they name different products.**
   Version 2 has tea, rice and jam. Bob moves tea after jam. From 2, Ann moves jam after tea. The
   shelf ends up as rice, tea, jam, and neither is told.

### What else was tried, on the built server
- About 16,000 random operations with uneven sizes, weights and sales, against a new model. It
  checked the order of products, each conflict, which refusal a decision gets, `would_displace`,
  `room`, the waiting list's order and reasons, `days_of_stock` and `needs_reset`. All agreed, but
  for the bug above.
- Each list of moves in those runs, followed facing by facing. No step was blocked, each list ended
  at the plan, and none lifted more facings than it had to. About 12,000 old versions read back
  the same after a restart.
- Two coordinators approving about 4,600 transfers among three shelves, from seven clients at once,
  while families changed. A product was always on just one shelf, with its note.
- Accounts: other spellings of a name or of one's own id, logging out, `COORDINATOR_NAME` set to a
  member's name, and a demotion while an edit's body was still arriving.
- One `Idempotency-Key` for another shelf, body or person, after a refusal, and after a change of
  role. Misspelled, null and repeated fields.
- Data from the builds at 7fe0bb1 (the first) and 4ad4470. It gave the same replies, and its
  sessions, retries and pending removals still worked. Those builds refuse to open newer data.
- Running out of memory, and writes that fail during a transfer. Nothing was lost or half saved, and
  a retry never made a second version.
- 16 clients at once on 20 shelves of 200 products with about 50 facings each. None was refused, and
  the slowest took 1.6 s. An ordinary version took 5.8 KB of disk, as README.md says.

Not tried: a session or a retry near its limit of 30 days, and backups.
