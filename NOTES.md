# Notes

## Open questions
SPEC.md is a short brief. These are the readings that the program takes, for the owner to confirm.

- **What is a "permitted" mix?** At most 50 notes, from four cassettes, with no more from a cassette
  than it holds.
- **What is "scarce"?** A note costs one over the number of its denomination that are left, and the
  cheapest mix wins.
- **Is a retracted or failed order tried again when it's repeated?** No. An order gets one attempt,
  and a new attempt needs a new id.
- **Is stopping the server a power loss?** No. It's like a dropped link, and the machine is as it was
  when the server is back. Power losses are injected.
- **Who may call?** Anyone who can reach the port, since it's a test rig and holds no real money.
- **Should a timeout follow the date, or the time that has really passed?** The date, so that it runs
  on through a restart. Setting the clock back an hour while a bundle waits gives the customer another
  hour, and setting it forward retracts the bundle early. The alternative is a steady clock while the
  server runs, but then a tester couldn't skip a timeout by moving the date.
- **Should the history have a limit?** It has none. Every order and cycle stays in memory, at about 30
  bytes an order. Once three quarters of the memory limit is used, LOAD and new COUNTs get not_saved.
  The alternatives are to keep the history on disk, or to forget old ids, which could then pay twice.
- **What follows cycle 4,294,967,295?** Nothing. The protocol has no refusal for it, so that LOAD would
  close its connection and change nothing. All the cycles before it would have to fit in memory first.

## Rules that must always hold
1. A bundle that's presented totals exactly the amount that was asked for.
2. Repeating an order never pays twice, even after a jam, a power loss or a restart of the server.
3. Every note that was loaded is in one known place, or is counted as uncertain.
4. An amount is refused as unpayable only when no permitted mix makes it.
5. An order's fate can be trusted. One that has ended never changes, and one that says the customer
   got nothing left no notes within the customer's reach.
6. A scarce denomination is spared whenever a cheaper mix makes the amount.

## Other rules
PROTOCOL.md gives each request's rules. These are the ones that a caller is least likely to expect.

- Motions take no time. Only a presented bundle's timeout does, and that follows the server's date and
  time, so it runs on while the server is stopped. A running server saves a timeout within a second,
  if its disk works, and setting the clock back can't undo it after that.
- A command is timed when it gets its turn at the machine. One that gets it at or after a bundle's
  deadline finds the bundle retracted, even if the PRESENT hasn't been answered yet.
- If a LOAD or a new COUNT could be refused for several reasons, no_power comes first, and then jammed.
- A COUNT that's refused as busy, jammed or without power isn't recorded, so its id can be sent again.
- A power loss that strikes a request closes its connection with no reply.
- A bundle that's at the shutter, or on its way there or back, becomes uncertain if the machine stops.
- Uncertain notes are never found again. They stay in their cycle's counters.
- The customer takes a whole bundle or none of it, and the bins never fill.
- A stacked bundle waits, and holds up other orders, until it's presented or retracted.
- LOAD and INJECT have no id, so repeating one begins another cycle or arms another fault.
