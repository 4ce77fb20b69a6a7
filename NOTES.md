# Notes

## Rules that must always hold
1. A bundle that's presented totals exactly the amount that was asked for.
2. However an order began, repeating it never pays twice, even after a jam, a power loss or a restart
   of the server.
3. Every note that was loaded is in one known place, or is counted as uncertain.
4. An order fails for want of notes only when no permitted mix makes its amount. For unpayable, that
   includes the held notes. For ran_out or broken, it goes by the notes that the request leaves free.
5. An order's fate can be trusted. One that has ended never changes, and one that says the customer
   got nothing left no notes within the customer's reach.
6. Whenever a mix is chosen, a scarce denomination is spared if a cheaper mix of the free notes makes
   the amount.
7. Each reservation holds a permitted mix that totals its amount. Those notes are in the cassettes,
   none is held twice, and no order is given a note that another still holds.
8. Unless a fault strikes or the cassettes are exchanged, a reserved order that's counted in time gets
   the very mix that it holds, whatever orders came between.
9. PURGE only moves notes from its own cassette to the reject bin, where each is counted, and never
   takes the cassette below the level that was asked for.
10. While the disk works, neither a full memory nor callers who have left keep an accepted order from
    being counted, presented, taken, retracted or timed out, or keep a query from being answered.

## Other rules
These are the ones that SPEC.md, README.md and PROTOCOL.md don't give.

- Stopping the server isn't a power loss. The machine is as it was when the server is back.
- Motions take no time, and the bins never fill.
- A stacked bundle has no timeout. It holds up other orders until it's presented or retracted.
- A bundle's timeout and a reservation's lifetime follow the server's date and time, so they run on
  while the server is stopped. Setting the clock back lengthens them, and setting it forward shortens
  them.
- A running server saves a timeout or an expiry within a second, if its disk works, and setting the
  clock back can't undo it after that. A deadline that passes while the server is stopped is undone if
  the clock is set back before the server starts.
- A command is timed when it gets its turn at the machine. One that gets it at or after a bundle's
  deadline finds the bundle retracted, even if the PRESENT hasn't been answered yet. Likewise, it finds
  a reservation expired.
- If a COUNT could be refused for several reasons, no_power comes first, then jammed, then busy, and
  notes_held last.
- LOAD and INJECT have no id, so repeating one begins another cycle or arms another fault.
- A broken order shows the mix that it last held, even one that it got during the count that broke it.
- With a full memory, a new RESERVE gets not_saved ahead of its other refusals. A LOAD or a new COUNT
  gets it only if it has no other refusal, and would add to the history, as all but a machine's first
  COUNT must.
- No cycle follows 4,294,967,295. That LOAD would close its connection and change nothing.
