// Why a request was refused, and the code that the caller is sent. PROTOCOL.md explains each one.
pub table Refusal       | code: u8 {
  bad_frame             | 1
  bad_value             | 2
  not_saved             | 3
  unknown_cycle         | 4
  unknown_order         | 5
  conflict              | 6
  busy                  | 7
  too_many_faults       | 8
  jammed                | 9
  no_power              | 10
  too_many_reservations | 11
  notes_held            | 12
}
