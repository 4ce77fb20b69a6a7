# Notes

## Open questions
- **Which bundle does a broken order show, if one count gave it a new mix and then broke it?** The
  protocol says the one that it last held, so it shows the new mix, which no caller saw it hold. LOAD
  1×40, 4×20, and RESERVE 1 for 60, which holds 3×20. After two doubles in a COUNT for 20, order 1 is
  broken with 1×40 and 1×20.

## Settled questions
SPEC.md is a short brief. The owner has accepted these readings of it.

- **What is a "permitted" mix?** At most 50 notes, from four cassettes, with no more from a cassette
  than it holds.
- **What is "scarce"?** A note costs one over the number of its denomination that are free, and the
  cheapest mix wins.
- **Is a retracted or failed order tried again when it's repeated?** No. An order gets one attempt,
  and a new attempt needs a new id.
- **Is stopping the server a power loss?** No. It's like a dropped link, and the machine is as it was
  when the server is back. Power losses are injected.
- **Who may call?** Anyone who can reach the port, since it's a test rig and holds no real money.
- **Should a timeout follow the date, or the time that has really passed?** The date, so that it runs
  on through a restart. Setting the clock back an hour while a bundle waits gives the customer another
  hour, and setting it forward retracts the bundle early. A reservation's lifetime works the same way.
- **Should the history have a limit?** It has none. Every order and cycle stays in memory, at about 30
  bytes an order. Once 70% of the memory limit is used, LOAD and new COUNTs get not_saved.
- **What follows cycle 4,294,967,295?** Nothing. The protocol has no refusal for it, so that LOAD would
  close its connection and change nothing. All the cycles before it would have to fit in memory first.
- **What should a full memory do to reservations?** The history can fill it, and rule 8 promises a
  reserved order its notes whatever orders came between. So one that's already reserved can still be
  counted, be canceled or expire then. To keep that bounded, a new RESERVE gets not_saved once 70% of
  the memory limit is used, ahead of its other refusals.
- **Should PURGE take notes that are held for reservations?** No. It stops at them, with no refusal.
- **Should LOAD look for mixes that pay every reservation?** No. It gives each its cheapest mix, oldest
  first, even where other mixes would have paid them all.
- **Can setting the clock back undo a deadline?** Yes, if it passed while the server was stopped, and
  the clock is set back before the server starts.

## Rules that must always hold
1. A bundle that's presented totals exactly the amount that was asked for.
2. However an order began, repeating it never pays twice, even after a jam, a power loss or a restart
   of the server.
3. Every note that was loaded is in one known place, or is counted as uncertain.
4. An amount is refused as unpayable only when no permitted mix makes it, held notes included.
5. An order's fate can be trusted. One that has ended never changes, and one that says the customer
   got nothing left no notes within the customer's reach.
6. Whenever a mix is chosen, a scarce denomination is spared if a cheaper mix of the free notes makes
   the amount. A reserved order is counted with the mix that it holds.
7. Each reservation holds a permitted mix that totals its amount. Those notes are in the cassettes,
   none is held twice, and no order is given a note that another still holds.
8. Unless a fault strikes or the cassettes are exchanged, a reserved order that's counted in time gets
   its notes, whatever orders came between.
9. Every note that PURGE takes out is counted in the reject bin. None reaches the shutter or becomes
   uncertain.
10. PURGE never takes a cassette below the level that was asked for, and leaves the cycle and the other
    slots' counters as they were.
11. While the disk works, neither a full memory nor callers who have left keep an accepted order from
    being counted, presented, taken, retracted or timed out, or keep a query from being answered.
12. When a request ends an order as ran_out or broken, no permitted mix of the notes that it leaves free
    makes that order's amount.

## Other rules
PROTOCOL.md gives each request's rules. These are the ones that a caller is least likely to expect.

- Motions take no time. Only a presented bundle's timeout and a reservation's lifetime do. They follow
  the server's date and time, so they run on while the server is stopped or the power is off. A running
  server saves a timeout or an expiry within a second, if its disk works, and setting the clock back
  can't undo it after that.
- A command is timed when it gets its turn at the machine. One that gets it at or after a bundle's
  deadline finds the bundle retracted, even if the PRESENT hasn't been answered yet. Likewise, it finds
  a reservation expired.
- If a LOAD, a PURGE, a COUNT or a RESERVE could be refused for several reasons, no_power comes first,
  then jammed, then busy or too_many_reservations, and notes_held last.
- A new order that's refused isn't recorded, so its id can be sent again. If a reserved order's COUNT
  is refused, the reservation stands.
- A RETRACT that gets unknown_order doesn't stop an order that arrives later. RESERVE and then RETRACT
  does, once it gets a final fate.
- A reserved order isn't open. It doesn't hold up LOAD or other orders, it outlasts jams, power losses
  and restarts, and RETRACT cancels it even on a stopped machine.
- Faults and LOAD take no heed of holds. Afterward, older reservations are served first, so a reserved
  order's bundle can change, or it can end as broken. Its age and its deadline never change.
- An order that ends without being counted keeps the bundle and the cycle that it last had. That may be
  a mix that it got during the very count that broke it.
- Repeating RESERVE doesn't lengthen a lifetime.
- A power loss that strikes a request closes its connection with no reply.
- A bundle that's at the shutter, or on its way there or back, becomes uncertain if the machine stops.
- Uncertain notes are never found again. They stay in their cycle's counters.
- The customer takes a whole bundle or none of it, and the bins never fill.
- A stacked bundle waits, and holds up other orders, until it's presented or retracted.
- LOAD and INJECT have no id, so repeating one begins another cycle or arms another fault.
- PURGE has no id either, and goes by the cassette as it is. So a repeat only moves notes if a LOAD
  came between, or if held ones have been freed.
- A PURGE of a slot that doesn't exist is bad_value, even on a stopped or busy machine.
- PURGE is no motion. No fault strikes it, and it uses up none of a fault's skip.
