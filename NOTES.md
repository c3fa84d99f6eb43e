# Notes

## What must always hold
A reading "stands" until it's voided. Surveys are made of the standing readings alone, so a date with none is no survey. A reading belongs to its station, whatever that's later named.

1. Every reading is converted by its electrode type's offset, and judged in whole millivolts.
2. A station whose latest survey failed is never shown as compliant. A failure is only cleared by two consecutive surveys that meet the criterion with the same electrode type. Another type, or a failure, restarts the count.
3. A station's status is always the one that its standing readings give. It depends on their dates, and not on the order in which they arrived. Order only decides which of two conflicting readings is stored.
4. A reading that's filed again is stored once and never counts as a second survey, and a voided one never counts again. That holds through any retry, restart or rename, since a name never passes from one station to another.
5. Every reading that the server has confirmed either stands or is in the audit, never both, even after a crash. It's only voided by a request that names it, and an audit line is never lost or changed.
6. The desk holds no reading that wasn't filed or given as a correction, and only a `STATION` request changes a position. No request merges or removes stations.
7. A correction is one step. Nobody sees half of it, even after a crash.
8. A rename is one step, which leaves the station's `HISTORY` and `AUDIT` as they were and changes no other station. Even after a crash the station has one of its two names, and it's the new one if the rename was confirmed.
9. An engineer who asks about a segment gets every deficient station in it, once, and no other.
10. A server that has confirmed its records goes on answering under the same memory limit, after any request, crash, failed write or restart, and a restart leaves about as much room for readings as there was. Even when full, it stops cleanly, and gives any report that fits in what's left.

## Other rules
- If a survey's readings all pass, but with different electrode types, it leaves a compliant station compliant and puts a deficient station's count back to 0. That holds even if the first of them had just cleared the station.
- A station that has never failed is compliant from its first survey, and a compliant status doesn't expire.
- No valid date is too early to be filed, and no valid reading is too negative to pass.
- `VOID` and `CORRECT` never get `future_date`. A stored reading can be put right even if the clock has gone back, and any other is an `unknown_reading`.
- Tabs and other ASCII white space part a reason's words as spaces do, and the 200 characters are counted once each gap is one space.
- An audit keeps the order of the voidings even if the clock goes back. Its times leave out the fraction of a second.
- No request shows a station's old names. One that was given up before the server began to keep them is free.
- The room for stations and for old names grows in steps. If a step doesn't fit, its request gets `no_room`, and so does every change until the next start. A step for old names doubles their room, so it can be refused well before three quarters of the memory is in use.
- A connection stays open after `report_too_long`.
- A connection whose first line is an HTTP request line is closed with no reply, since a web page could have sent it. `RENAME A HTTP/1.1` is such a line, so send that one in lower case, or after another request.
- A segment's two ends may come in either order. Stations that share a position are listed by name.
