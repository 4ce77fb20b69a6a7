# The protocol
A caller sends requests over TCP, and gets one reply for each, in order. It may send several without
waiting, and their replies may then come together, after the last has run. All connections share one
machine, and closing one doesn't affect it.

## Frames
Requests and replies have the same frame. Every number is unsigned and big-endian.

| Bytes | Field |
|-|-|
| 1 | The marker, `BD` |
| 1 | The code of the request or reply |
| 2 | The size of the payload |
| that many | The payload |

Money is a whole number in any one unit that you choose, such as euros or cents.

The server closes a connection that's silent for an hour, takes over 30 seconds to send a frame, or
lets replies back up for a minute by not reading them. One that begins as HTTP, TLS or STUN does is
closed with no reply, since a web page could have opened it. So is a new one if the server has as many
as its memory allows, which README.md gives.

## Requests
| Code | Request | Payload | Reply |
|-|-|-|-|
| `01` | LOAD | For each of the 4 slots: denomination u32, notes u16 | COUNTERS |
| `02` | COUNT | order id u64, amount u32 (not 0) | ORDER |
| `03` | PRESENT | order id u64, timeout u32 in milliseconds, or 0 for none | ORDER |
| `04` | RETRACT | order id u64 | ORDER |
| `05` | CLEAR_JAM | none | SENSORS |
| `06` | RESERVE | order id u64, amount u32 (not 0), lifetime u32 in milliseconds, or 0 for none | ORDER |
| `07` | PURGE | slot u8, from 1 to 4, level u16 | COUNTERS |
| `10` | TAKE | order id u64 | ORDER |
| `11` | INJECT | fault u8, motion u8, skip u16 | SENSORS |
| `12` | DISARM | none | SENSORS |
| `13` | POWER | u8: 0 for off, or 1 for on | SENSORS |
| `20` | GET_SENSORS | none | SENSORS |
| `21` | GET_COUNTERS | cycle u32, or 0 for the current one | COUNTERS |
| `22` | GET_ORDER | order id u64 | ORDER |
| `23` | GET_RESERVATIONS | none | RESERVATIONS |

**LOAD** exchanges all four cassettes and empties the bins. That begins a new *cycle*, with fresh
counters, and the old cycle's can still be read. An unused slot is all zeros. Slots may share a
denomination.

**PURGE** runs one cassette down to `level` notes, by moving the rest to the reject bin, however many
they are. If it's already that low, or its slot is unused or not yet loaded, nothing moves. Notes that
are held for reservations count toward the level, but are never purged. **If more are held than the
level, the cassette keeps just those,** so look at the reply to see what's left.

**A repeat can move more notes.** PURGE has no id, so one that isn't refused moves notes exactly when
the cassette is above the level and has free notes. For a repeat, that's in just two cases:
- A LOAD came between, and the new cassette is above the level and has free notes.
- The earlier PURGE stopped at held notes, some of those are now free, and the cassette is still above
  the level. Notes are freed when their reservation is canceled, expires, is broken or gets another
  mix, or when a fault makes its own COUNT leave them unpicked.

The cycle goes on, and sensors and later mixes go by the notes that are left. PURGE is no motion, so no
fault strikes it, and it uses up none of a fault's skip. Any other slot number is bad_value. After
that, like LOAD, it's refused with no_power, then jammed, then busy, even if nothing would move.

**COUNT** begins an order, and picks its notes into the stacker. You choose the id, which is
remembered forever. If it's already known, and isn't reserved, nothing moves, and the reply is the
order as it stands. An order gets one attempt, so to try again after one has failed, use a new id.

A mix is *permitted* if it has at most 50 notes, and the cassettes hold them. A cassette's *free*
notes are its notes less those that are held for reservations, and never below zero. Each note costs
one over the number of its denomination that are free, and the machine takes the cheapest mix of the
free notes. Ties go to the mix with fewer notes, and then to the one that takes more from earlier
slots. If it would take held notes to make a new order's amount, that's refused as notes_held.

**PRESENT** moves a stacked bundle to the shutter. **TAKE** plays the customer, who takes all of a
presented bundle. **RETRACT** moves a stacked bundle to the reject bin, or a presented one to the
retract bin. If the order isn't at that step, these move nothing, and the reply is the order as it
stands. So each of them is safe to repeat.

If a presented bundle isn't taken within its timeout, the machine retracts it. Repeating PRESENT
doesn't extend the time.

## Reservations
**RESERVE** begins an order that holds the cheapest mix, to be counted later. Nothing moves, so it
works while another order is open. It shares COUNT's ids, so a known id gets the order as it stands,
with no longer life, or conflict. A new one is refused with no_power, then jammed, then
too_many_reservations, and then notes_held.

A reserved order isn't open, and SENSORS and COUNTERS count its notes as in their cassette. It
outlasts jams, power losses and restarts.

| At | A reserved order |
|-|-|
| its COUNT | frees its notes and picks that very mix, even if another is now cheaper. It then goes on like any order, and its lifetime no longer matters. If that's refused, the reservation stands. |
| its PRESENT or TAKE | is left alone |
| its RETRACT | ends as canceled, even on a stopped machine. That's no motion, so no fault strikes. |
| the end of its lifetime | ends as expired, even with the power off. That follows the clock as a bundle's timeout does. |
| LOAD | holds the cheapest mix of the new free notes and takes the new cycle, or ends as broken. The oldest goes first. |
| PURGE | keeps its mix, since only free notes are purged |

Faults take no heed of holds, so a double or a dry cassette can use up held notes. Whenever a count
ends, the machine goes through the reservations, oldest first. Each keeps its mix if the cassettes
have it, beyond what older ones kept. Then each of the rest, oldest first, holds the cheapest mix of
the free notes, or ends as broken if there's none.

The machine also does that each time a count would end as ran_out, with its stacked notes in the reject
bin. The reservations come first. If a permitted mix of the notes that are then free makes the amount,
the count starts again with the cheapest, and meets faults as usual. Otherwise it's ran_out. A
reservation that's left with no mix holds nothing meanwhile. It's among "the rest" at each later pass,
and is broken only if it has none when the count ends. So an order may get notes that a reservation
gave up during its count.

A new mix changes neither a reservation's age nor its deadline. One that ends uncounted frees its
notes, and keeps the bundle and the cycle that it last had.

## Calling off an order
**unknown_order doesn't mean that an order won't be paid.** A RETRACT can overtake a COUNT or a RESERVE
that was sent on another connection, even one that you've since closed. It then gets unknown_order, and
records nothing. If the late COUNT and its PRESENT arrive afterward, the customer is paid.

To call off an order that's in doubt:
1. Send RESERVE with its id and its amount. That records the id if it's new, and moves no notes.
2. Send RETRACT.

**Only a final fate settles it,** and that fate says whether it was paid. Late requests for the order
then move nothing. A refusal of either request settles nothing, and nor does a lost reply. A RESERVE
that gets no_power or notes_held, for example, leaves the id unknown. Send both again once the cause has
passed.

## Faults
Nothing goes wrong unless you inject it, so a test is repeatable. **INJECT** arms a fault, which lets
`skip` motions of one kind pass, and strikes the next. If several are due at once, they strike
successive motions, oldest first. **DISARM** drops all those that haven't struck.

| Motion | Name | Happens |
|-|-|-|
| 1 | pick | for each attempt to take a note from a cassette, in slot order |
| 2 | present | when PRESENT moves a bundle |
| 3 | retract | when RETRACT or a timeout moves a bundle |

| Fault | Name | Effect |
|-|-|-|
| 1 | double | Two notes go to the reject bin. At a cassette's last note, it's an ordinary pick. |
| 2 | runs_dry | The cassette is found empty, and the notes that it should have had are uncertain. |
| 3 | jam | The machine stops until **CLEAR_JAM**. |
| 4 | power_loss | The machine stops until **POWER** 1. |

Only a pick can have faults 1 and 2. As soon as a cassette has too few free notes for the plan, the
machine chooses a new mix for the rest of the amount. If there's none, it moves the stacked notes to
the reject bin and starts again.

If a power loss strikes a request, the server closes that connection with no reply, and doesn't run
the requests after it. Connect again and ask for the order. **POWER** 0 cuts the power at once, and
is answered. The server goes on answering while the power is off.

When the machine stops, its open order ends:

| It stopped while | The notes | The order's fate |
|-|-|-|
| picking | The one in transit is uncertain, and those before it stay in the stacker | jammed or power_lost |
| the bundle was stacked, or being retracted from the stacker | stay in the stacker | jammed or power_lost |
| the bundle was at the shutter, or on its way there or back | are uncertain | uncertain |

Once it can run again, it moves whatever is in the stacker to the reject bin. Uncertain notes stay
uncertain.

## Replies
### ORDER, `A2`
The id u64, the amount u32, the fate u8, and the cycle u32 in which it was counted. Then its bundle:
for each of the 4 slots, the denomination u32 and the notes u16. Those are the notes that were in
the stacker when counting ended, which fall short of the amount if a fault stopped it. An order that
was reserved and hasn't been counted has the cycle and the notes that it holds, or last held. **Look
at the fate,** since an order that has failed gets this reply too.

| Fate | Name | Meaning | Paid |
|-|-|-|-|
| 1 | stacked | Counted, and waiting to be presented | not yet |
| 2 | presented | At the shutter | not yet |
| 3 | taken | The customer took it | yes |
| 4 | canceled | Retracted before it was presented, or while it was reserved | no |
| 5 | retracted | Retracted from the shutter | no |
| 6 | uncollected | Retracted from the shutter at its timeout | no |
| 7 | unpayable | No permitted mix makes the amount, even with held notes, and nothing moved | no |
| 8 | ran_out | Faults used up notes, and no permitted mix of those left free makes it | no |
| 9 | jammed | A jam ended it inside the machine | no |
| 10 | power_lost | A power loss ended it inside the machine | no |
| 11 | uncertain | The machine stopped with the bundle near the shutter | maybe |
| 12 | reserved | Its notes are held in the cassettes | not yet |
| 13 | expired | Its lifetime ended while it was reserved | no |
| 14 | broken | A fault or a LOAD took its held notes, and no permitted mix of those left free makes it | no |

An order is *open* while it's stacked or presented. Every other fate but reserved is final.

### SENSORS, `A0`
| Type | Field |
|-|-|
| u8 | 1 if the power is off, or else 0 |
| u8 | 1 if the machine is jammed |
| u8 | 1 if the stacker has notes |
| u8 | 1 if the shutter has notes |
| 4 u8 | Each slot's level: 0 for empty, 1 for under 50 notes, or else 2 |
| u8 | 1 if an order is open |
| u64 | That order's id, or else 0 |
| u8 | How many faults are armed |

### COUNTERS, `A1`
The cycle as a u32, which is 0 before the first LOAD. Then for each of the 4 slots, the denomination
as a u32, the notes loaded as a u16, and a u16 for each of these places. They add up to the notes
loaded.

| Place | Its notes |
|-|-|
| cassette | haven't been picked |
| stacker | are counted, and still inside the machine |
| shutter | are presented to the customer |
| customer | were taken |
| reject bin | were discarded, and never presented |
| retract bin | were presented, and pulled back |
| uncertain | are somewhere that the machine can't tell |

### RESERVATIONS, `A3`
Each of the 4 slots' free notes as a u16, the number of reserved orders as a u8, and their ids as
u64s, oldest first.

### REFUSED, `EE`
One u8, the reason. A refused request has no effect, except that `not_saved` may have had.

| Reason | Name | Meaning |
|-|-|-|
| 1 | bad_frame | The marker, the code or the size is wrong. The server then closes the connection. |
| 2 | bad_value | A field is out of range. |
| 3 | not_saved | The server's own disk failed, it has no memory for a LOAD or a new order, or it's shutting down, so the outcome is unknown. A query gets this too, if it finds a timeout or an expiry that can't be saved. |
| 4 | unknown_cycle | That cycle hasn't begun. |
| 5 | unknown_order | No order has that id yet. One may still arrive (see "Calling off an order"). |
| 6 | conflict | That id was used for another amount. |
| 7 | busy | An order's bundle is still in the machine. |
| 8 | too_many_faults | 255 faults are armed already. |
| 9 | jammed | A jam has to be cleared before a LOAD, a PURGE, a new order, or a reserved order's COUNT. |
| 10 | no_power | The power has to be on for the same requests. |
| 11 | too_many_reservations | 255 orders are reserved already. |
| 12 | notes_held | No permitted mix of the free notes makes the amount, but one would with the held notes. The id isn't recorded. |

## An example
With a hundred 50s and a hundred 20s loaded, order 7 asks for 120, and gets two 50s and a 20.

    COUNT  BD 02 000C  0000000000000007 00000078
    ORDER  BD A2 0029  0000000000000007 00000078 01 00000001
                       00000032 0002  00000014 0001  00000000 0000  00000000 0000
