# Reviews

## 2027-01-07, at 2baecc7
**No bug found.**

### What was tried
All of it ran against the built server.

- **Every request, against a new model of PROTOCOL.md.** About 540,000 random requests matched it byte
  for byte, through about 750 kills and restarts. They reached all 14 fates, with shared denominations,
  the largest values, timeouts, and faults and purges among held notes.
- **Races.** 24 callers reserved, counted, took and retracted the same orders, with short deadlines,
  through 75 kills. No final fate changed, and the customer's notes totaled the taken orders.
- **The wire.** Split and unfinished frames, half-closed connections, a bad frame or a power loss in
  the middle of a pipeline, 60,000 pipelined orders, and HTTP, TLS and STUN.
- **The limits.** 255 armed faults, and 255 reservations. A LOAD that gave each a new mix took 25 ms.
- **The data folder.** A second server on it, also through a link, failing writes across a deadline,
  the folder removed while in use, and a journal that was changed, missing or cut short.
- **A full memory,** at 930,000 orders. Reserved orders were still paid or canceled, PURGE and the
  faults still worked, and the server restarted.

Setting the clock wasn't tried, nor were the limits on a slow or silent connection.

### For the owner to decide
Each of these follows the project's documents or the store's design, but could hurt a caller.

1. **A journal that's cut short after a kill opens, and its lost orders can be paid again.** LOAD
   100×50, and count, present and take orders 0 to 19, for 50 each. Kill the server, and cut `state.1`
   halfway through its records, as an unfinished copy might. The server starts, and only logs that it
   removed an incomplete line. The customer has 7 notes and not 20, and order 19 is paid a second time.
   After a clean stop, the same cut is refused with exit code 4. Should README.md say to stop the
   server cleanly before copying its folder?
2. **One double can fail two orders, and leave the notes for one of them free.** LOAD 3×50, RESERVE 1
   for 100, INJECT a double, and COUNT 2 for 50. Order 2 is ran_out, since the last 50 is held. The same
   request then breaks order 1, so GET_RESERVATIONS shows that 50 as free, and COUNT 3 for 50 gets it.
   Should a reservation that can no longer be paid be broken before the count gives up?
3. **LOAD can break a reservation though the new notes could pay them all.** LOAD 10×50, 10×20. RESERVE
   1 for 100, and 2 for 50. LOAD 2×50, 5×20. Order 1 takes both 50s as its cheapest mix, and order 2 is
   broken, though 5×20 and 1×50 would pay both. Is that wanted?
4. **PURGE stops at the held notes, with no refusal.** This is the open question in NOTES.md. LOAD
   10×50, RESERVE 1 for 100, and PURGE slot 1 to 0. Two notes stay and the sensor says low, so a test of
   an empty cassette doesn't get one. After RETRACT 1, the same PURGE moves two more, though the ticket
   and PROTOCOL.md call a repeat safe.
