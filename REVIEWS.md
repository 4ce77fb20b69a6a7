# Reviews

## 2027-01-07, at 2baecc7
**No bug found.**

### What was tried
All of it ran against the built server.

- **Every request, against a new model of PROTOCOL.md.** About 540,000 random requests matched it byte
  for byte, through about 750 kills and restarts. They reached all 14 fates, with shared denominations,
  the largest values, timeouts, and faults and purges among held notes.
- **Races.** 24 callers reserved, counted, took and retracted the same orders, with short deadlines,
  through 75 kills. No final fate changed, and the customer's notes totaled the taken orders.
- **The wire.** Split and unfinished frames, half-closed connections, a bad frame or a power loss in
  the middle of a pipeline, 60,000 pipelined orders, and HTTP, TLS and STUN.
- **The limits.** 255 armed faults, and 255 reservations. A LOAD that gave each a new mix took 25 ms.
- **The data folder.** A second server on it, also through a link, failing writes across a deadline,
  the folder removed while in use, and a journal that was changed, missing or cut short.
- **A full memory,** at 930,000 orders. Reserved orders were still paid or canceled, PURGE and the
  faults still worked, and the server restarted.

Setting the clock wasn't tried, nor were the limits on a slow or silent connection.

### For the owner to decide
Each of these follows the project's documents or the store's design, but could hurt a caller.

1. **A journal that's cut short after a kill opens, and its lost orders can be paid again.** LOAD
   100×50, and count, present and take orders 0 to 19, for 50 each. Kill the server, and cut `state.1`
   halfway through its records, as an unfinished copy might. The server starts, and only logs that it
   removed an incomplete line. The customer has 7 notes and not 20, and order 19 is paid a second time.
   After a clean stop, the same cut is refused with exit code 4. Should README.md say to stop the
   server cleanly before copying its folder?
2. **One double can fail two orders, and leave the notes for one of them free.** LOAD 3×50, RESERVE 1
   for 100, INJECT a double, and COUNT 2 for 50. Order 2 is ran_out, since the last 50 is held. The same
   request then breaks order 1, so GET_RESERVATIONS shows that 50 as free, and COUNT 3 for 50 gets it.
   Should a reservation that can no longer be paid be broken before the count gives up?
3. **LOAD can break a reservation though the new notes could pay them all.** LOAD 10×50, 10×20. RESERVE
   1 for 100, and 2 for 50. LOAD 2×50, 5×20. Order 1 takes both 50s as its cheapest mix, and order 2 is
   broken, though 5×20 and 1×50 would pay both. Is that wanted?
4. **PURGE stops at the held notes, with no refusal.** This is the open question in NOTES.md. LOAD
   10×50, RESERVE 1 for 100, and PURGE slot 1 to 0. Two notes stay and the sensor says low, so a test of
   an empty cassette doesn't get one. After RETRACT 1, the same PURGE moves two more, though the ticket
   and PROTOCOL.md call a repeat safe.

## 2027-01-07, at df6e4ff
**One bug found.** This review looked where the one above didn't.

### The bug: with a full memory, a burst of connections strands reserved orders, and then the machine
**The input.** It takes about two minutes.
1. Start `STET_MEMORY=64M tmp/main --listen 127.0.0.1:7400` on a new data folder.
2. LOAD 1000×50. RESERVE 1 and 2, for 50 each, with no lifetime. RESERVE 3 for 50, with a lifetime of
   120,000 ms, or enough to outlast step 5.
3. Fill the memory. On each of 50 connections, COUNT new ids for 1 until it gets not_saved, and close
   it. Then do the same on the first connection, and keep that open. That's about 1,360,000 orders.
4. Open 400 connections, send one GET_SENSORS on each, read the replies, and close them all.
5. On the first connection, COUNT 1 for 50, and RETRACT 2.
6. Once order 3's lifetime has ended, send GET_SENSORS, GET_ORDER 3, and PURGE slot 1 to 500.

**The right answer.** Order 1 is stacked, 2 is canceled and 3 is expired. The sensors are reported, and
PURGE is busy. Rule 8 promises a reserved order its notes whatever orders came between. The owner has
also settled, in NOTES.md, that with a full memory it "can still be counted, be canceled or expire".

**What the program did.** Both requests of step 5 got not_saved, `BD EE 0001 03`, and both orders
stayed reserved. All three of step 6 got not_saved too, and so did GET_SENSORS on a new connection. It
was the same over three minutes after the 400 had left. After a restart, the answers were right.

In another run, order 1 was presented before step 4. Once a lifetime had ended, its TAKE, RETRACT and
GET_ORDER all got not_saved, as did POWER, CLEAR_JAM, INJECT, DISARM and the other queries. So its
bundle was stuck at the shutter.

Without step 4, or with only 200 connections, the answers were right. It began at about 260 connections
with a limit of 64M, and at about 520 with 128M. It also happened with a memory that was mostly filled
by LOADs. With no burst at all, a reserved order's RETRACT got not_saved when a folder that was filled
at 64M was opened at 56M.

### What else was tried
All of it ran against the built server, and showed no other bug.

- **Older data folders.** 120 machines were begun on builds of d9c51f3, 8523654 or 1f0689d, and carried
  up to this one through kills and clean stops. Their 36,000 replies and their histories matched those
  of a server that never stopped. The build from before reservations refuses a folder that has one.
- **The clock,** as the server's process saw it. It was set an hour each way, to either side of the
  longest lifetime, and to 1970, 2040, 2110 and 2250, with restarts in between.
- **Slow and silent callers,** in real time. They were closed after 30 seconds in a frame, a minute of
  unread replies, and an hour of silence. Those just inside each limit were served.
- **Stopping while busy.** 100 kills and signals during withdrawals and rewrites of the journal, with
  255 reservations, and 15 handovers by STET_TAKE_OVER. No answered order or reservation was lost.
- **A failing or slow disk.** Syncs and writes failed at COUNT, PRESENT and TAKE, and the server
  recovered. A TAKE that was in time stayed taken, though its sync outlasted the deadline.
- **Crowds.** Floods of queries and refusals held up another caller for under 10 ms. At the limit on
  open files, new callers were turned away and the rest were served. With a full memory of 48M and 254
  reservations, 100 busy callers were all dropped with no reply, and not told not_saved.
- **Odd paths.** A data folder inside another, one with other files in it, and bad options.

### For the owner to decide
Each of these follows the project's documents, but could hurt a caller.

1. **A RETRACT that overtakes its order doesn't stop it.** LOAD 10×50. RETRACT 1 gets unknown_order. A
   late COUNT 1 for 100 and its PRESENT then arrive on another connection, and the bundle can be taken.
   A host that reconnects and takes unknown_order for "not paid" would be wrong. Should PROTOCOL.md say
   to repeat the COUNT first, and then RETRACT?
2. **A deadline that passes while the server is stopped can be undone.** LOAD 10×50. RESERVE 1 for 50
   with a lifetime of 2 seconds, and count and present 2 for 50 with a timeout of 2 seconds. Kill the
   server, wait 5 seconds, set the clock back an hour, and start it. Order 2 can still be taken, and
   then 1 counted. This follows from the settled question on the clock. Is it wanted?
