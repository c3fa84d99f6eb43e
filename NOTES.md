# Notes

## Open questions
The ticket on renaming leaves this open. It has the answer that the program gives today.

1. **What if another station has the new name?** The rename gets `ERR name_taken`, and changes nothing. To go ahead would lose that station's readings and audit, against rule 6. That's so even if it has no readings, since no request removes a station. So a station that was once registered again under its right name can't be joined with its first records. Should there be a way to merge two stations, or to remove an empty one?

## What must always hold
A reading "stands" until it's voided. Surveys are made of the standing readings alone, so a date with none is no survey. A reading belongs to its station, whatever that's later named.

1. Every reading is converted by its electrode type's offset, and judged in whole millivolts.
2. A station whose latest survey failed is never shown as compliant.
3. Among a station's surveys, a failure is only cleared by two consecutive ones that meet the criterion with the same electrode type. Another type, or a failure, restarts the count.
4. A reading that's filed again is stored once, and never counts as a second survey.
5. A station's status is always the one that its standing readings give. It depends on their dates, and not on the order in which they arrived. Order only decides which of two conflicting readings is stored.
6. Every reading that the server has confirmed either stands or is in the audit, never both, even after a crash. An audit line is never lost or changed.
7. No filing, retry or restart makes a voided reading count again, or voids a reading that the request didn't name.
8. A correction is one step. Nobody sees half of it, even after a crash.
9. An engineer who asks about a segment gets every deficient station in it, once, and no other.
10. The desk holds no reading that wasn't filed or given as a correction, and only a `STATION` request changes a position.
11. A server that has confirmed its records goes on answering under the same memory limit, after any request, crash, failed write or restart. Even when full, it stops cleanly, and gives any report that fits in what's left.
12. A station's `HISTORY` and `AUDIT` are the same just after a rename as just before, and no other station changes.
13. A rename is one step. Even after a crash the station has one of its two names, and it's the new one if the rename was confirmed.
14. A name never passes from one station to another. So rules 4 and 7 hold whatever has been renamed.
15. A restart leaves about as much room for readings as there was.

## Other rules
- The common reference is copper/copper sulfate, and a reading meets the criterion at -850 mV or anything more negative. The offsets are CSE 0, SCE -70, SSC -50 and ZINC -1100 mV.
- A survey is all of a station's standing readings with one date, and fails if any of them fails. If they all pass, but with different electrode types, it leaves a compliant station compliant and puts a deficient station's count back to 0. That holds even if the first of them had just cleared the station.
- There's no sign-in. Anyone who can reach the port may file, void, correct and ask, under any crew's or engineer's name.
- Any date is accepted once it has begun somewhere on Earth (UTC+14), and so is any potential up to 100,000 mV either way. A later date is refused, since passing surveys dated in the future would hide every real failure before them.
- A station that has never failed is compliant from its first survey.
- A reading that arrives late takes its place by date, so it can change the status either way. So can a voiding or a correction.
- A voiding is final. A reading that was voided by mistake is put back by filing it under the crew's name with a mark, such as `NORTH+2`. That's a new reading, which joins that date's survey, and the voided one stays in the audit.
- `VOID` and `CORRECT` never get `future_date`. A stored reading can be put right even if the clock has gone back, and any other is an `unknown_reading`.
- Tabs and other ASCII white space part a reason's words as spaces do, and the 200 characters are counted once each gap is one space.
- An audit keeps the order of the voidings even if the clock goes back. Its times leave out the fraction of a second.
- No request shows a station's old names. One that was given up before the server began to keep them is free.
- The room for stations and for old names grows in steps. If a step doesn't fit, its request gets `no_room`, and so does every change until the next start. A step for old names doubles their room, so it can be refused well before three quarters of the memory is in use.
- A connection stays open after `report_too_long`.
- A connection whose first line is an HTTP request line is closed with no reply, since a web page could have sent it. `RENAME A HTTP/1.1` is such a line, so send that one in lower case, or after another request.
- A segment's two ends may come in either order. Stations that share a position are listed by name.
- No valid reading is too negative to pass, and a compliant status doesn't expire.
