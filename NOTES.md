# Notes

## Open questions
SPEC.md leaves these open. Each has the answer that the program gives today.

1. **What are the criterion and the offsets?** The common reference is copper/copper sulfate, and a reading meets the criterion at -850 mV or anything more negative. The offsets are the customary ones: CSE 0, SCE -70, SSC -50 and ZINC -1100 mV. A corrosion engineer should confirm them. If they change, the stored readings are judged again by the new values.
2. **Are two crews' readings on one day two surveys?** No. A survey is all of a station's readings with one date, since nothing says which of them came first. It fails if any of them fails. If they all pass, but with different electrode types, it leaves a compliant station compliant and puts a deficient station's count back to 0. So when one crew's pass has just cleared a station, another crew's pass that day with another type makes it deficient again. Should it stay cleared?
3. **What if a reading is filed again with other values?** The first one stays, and the crew gets `ERR conflict` with what's stored. So a mistyped reading can't be corrected, even when the second one fails and the first passed. Should an engineer be able to void a reading?
4. **Who may file and ask?** Anyone who can reach the port, under any crew's name. There's no sign-in or encryption, so the server belongs on a private network. Nothing can be removed either, so one faulty client can use up the 100,000 stations, or a station's 20,000 readings. That station's later failures are then refused, and its status never changes again.
5. **Which dates and potentials are too unlikely to accept?** Only a date that hasn't begun at UTC+14, and more than 100,000 mV either way. So a failure whose year is mistyped as 0207 is stored as ancient history, and can leave the station compliant. After 10:00 UTC a crew anywhere can file passes for today and tomorrow, and clear a station in one visit. And -9000 passes, though it may be a slip for -90 or -900. The alternative is an earliest date, the pipeline's own time zone and a believable range, which the operator would have to give.

## What must always hold
1. Every reading is converted by its electrode type's offset, and judged in whole millivolts.
2. A station whose latest survey failed is never shown as compliant.
3. A deficient station becomes compliant only after two consecutive surveys meet the criterion with the same electrode type. Another type, or a failure, restarts the count.
4. A reading that's filed again is stored once, and never counts as a second survey.
5. A station's status depends on the survey dates, and not on the order in which its stored readings arrived. Order only decides which of two conflicting readings is stored.
6. A reading that the server has confirmed is never lost or changed, even by a crash.
7. An engineer who asks about a segment gets every deficient station in it, once, and no other.
8. The desk holds no reading that wasn't filed, and only a `STATION` request changes a position.
9. A server whose records have filled its memory keeps running, stops and starts cleanly, and gives any report that fits in what's left.

## Other rules
- A station that has never failed is compliant from its first survey.
- A reading that arrives late takes its place by date, so it can change the status either way.
- A date that hasn't begun anywhere on Earth (UTC+14) is refused, since passing surveys dated in the future would hide every real failure before them.
- A segment's two ends may come in either order. Stations that share a position are listed by name.
- No valid reading is too negative to pass, and a compliant status doesn't expire.
