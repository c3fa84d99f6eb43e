# Test Station Survey Desk

A small electric current keeps a buried pipeline from corroding, and crews check it by taking readings at test stations along the route. This program is the TCP server where they file those readings, and where engineers ask which stations need attention.

The server converts each reading to the copper sulfate reference, and the reading passes at -850 mV or anything more negative. All of a station's readings from one date are one *survey*, which fails if any of them fails. A failed survey makes the station deficient, and it's compliant again only after two consecutive surveys pass with the same type of electrode. An engineer can void or correct a wrong reading, and the station's *audit* then shows who did, and why. A station can be renamed, and keeps its records.

## Try it
Build the server and start it. It creates the folder `data`, and keeps its records there.

    stet build
    tmp/main --listen 127.0.0.1:7850 --data data

In another terminal, register a station, file its readings and ask about it. This command sends the lines, prints the replies and hangs up after two seconds:

    curl -s -m 2 telnet://127.0.0.1:7850 <<END
    STATION TS-14 12500
    FILE TS-14 2026-03-02 NORTH CSE -790
    FILE TS-14 2026-04-06 NORTH ZINC 180
    FILE TS-14 2026-04-06 NORTH ZINC 180
    DEFICIENT 10000 20000
    FILE TS-14 2026-05-04 SOUTH ZINC 175
    HISTORY TS-14
    END

The station fails its first survey. The second passes, and counts once though it's filed twice. The third clears the station:

    OK added
    OK stored -790 fail deficient 0/2
    OK stored -920 pass deficient 1/2 ZINC
    OK duplicate -920 pass deficient 1/2 ZINC
    OK 1
    TS-14 12500 2026-04-06 deficient 1/2 ZINC
    OK stored -925 pass compliant
    OK 3 12500 compliant
    2026-03-02 NORTH CSE -790 -790 fail deficient 0/2
    2026-04-06 NORTH ZINC 180 -920 pass deficient 1/2 ZINC
    2026-05-04 SOUTH ZINC 175 -925 pass compliant

Now correct the last reading, look at the audit and rename the station:

    curl -s -m 2 telnet://127.0.0.1:7850 <<END
    CORRECT TS-14 2026-05-04 SOUTH ZINC 175 ZINC 275 KIM Field book, p. 12
    AUDIT TS-14
    RENAME TS-14 TS-14A
    END

Your audit will have the time at which you sent the correction:

    OK corrected -825 fail deficient 0/2
    OK 1
    2027-01-07T13:20:05Z KIM 2026-05-04 SOUTH ZINC 175 -925 pass corrected ZINC 275 Field book, p. 12
    OK renamed

Any client that sends lines over TCP will do, such as `nc 127.0.0.1 7850`. Press Ctrl-C to stop the server. Before you keep real records, read [Running a server](#running-a-server).

## The protocol
A request is one line of words, in upper or lower case, that ends with a newline. A client may send a batch of them together, and the replies come in the order of the requests. A blank line is a `bad_request`, which closes the connection, so the rest of its batch isn't filed. NOTES.md has the finer rules.

| Request | What it does | Reply |
|-|-|-|
| `STATION name meters` | Registers a station at a distance along the route, or corrects that distance | `OK added`, `OK moved` or `OK unchanged` |
| `RENAME old-name new-name` | Gives a station a name that no other has had. It keeps its position, readings, audit and status, and gains no audit line | `OK renamed`, or `OK unchanged` if that's its name already |
| `FILE station date crew electrode millivolts` | Files a reading | `OK stored` or `OK duplicate`, then the converted potential, `pass` or `fail`, and the station's status |
| `VOID station date crew electrode millivolts engineer reason` | Voids the reading that has all five values | `OK voided` or `OK duplicate`, then the station's status |
| `CORRECT station date crew electrode millivolts new-electrode new-millivolts engineer reason` | Voids that reading and stores the new values in its place, in one step | `OK corrected`, the new converted potential and `pass` or `fail`, or else `OK duplicate`, then the station's status |
| `DEFICIENT meters meters` | Lists the deficient stations in a segment, both ends included, along the route | `OK n`, then n lines of name, meters, latest survey date and status |
| `HISTORY station` | Lists a station's standing readings, by date and then crew | `OK n meters status`, then n lines of date, crew, electrode, potential, converted potential, `pass` or `fail`, and the status after that survey |
| `AUDIT station` | Lists a station's voided readings, in the order that they were voided | `OK n`, then n lines of the time in UTC, engineer, date, crew, electrode, potential, converted potential, `pass` or `fail`, then `voided` or else `corrected` with the new electrode and potential, and the reason |

- A reading "stands" until it's voided. Every status, `HISTORY` and `DEFICIENT` is as if only the standing readings had been filed, and a crew may file other values in place of a voided one.
- A reading that arrives late takes its place by date, so it can change the status either way. So can a voiding or a correction.
- A `VOID` that was already done, or a `CORRECT` that was already done with the same new values, gets `OK duplicate`. The first engineer, reason and time stay.
- A name that a station gives up stays that station's for good, and it may take it back by `RENAME`. So tags can't be swapped or shifted along, and a station needs a name that no other has had. `STATION` with an old name gets `ERR name_taken`, and any other request under it gets `ERR unknown_station`. Old names don't count as stations, and only memory limits their number.
- A status is `unsurveyed`, `compliant`, `deficient 0/2`, or `deficient 1/2 TYPE` when one more pass with that type of electrode will do.
- An electrode is `CSE` (copper sulfate), `SCE` (saturated calomel, offset -70 mV), `SSC` (silver chloride in seawater, -50 mV) or `ZINC` (-1100 mV).
- A reason is the rest of the line, in the case that it was typed, with one space between its words. It has 1 to 200 printable ASCII characters.
- The name of a station, a crew or an engineer has 1 to 64 letters, digits and `-_.+/`. Meters are whole, from 0 to 100,000,000, and millivolts are whole, from -100,000 to 100,000.
- A connection is closed after a minute of silence, or when the server stops, with no further line. A server with no room for a new connection sends `ERR try_again` and closes it.

`OK` means that the change is on disk. After `ERR try_again` or no reply it may or may not be, so send the request again. If a `RENAME` had been done, that gets `ERR unknown_station`, and `HISTORY` shows the station under its new name. Any other error changes nothing. Unless there's no room to run it, a `STATION`, a `RENAME`, a `VOID` or a `CORRECT` gets the first of these that applies:

| `ERR …` | Why |
|-|-|
| `bad_request` | The line is blank, isn't one of the eight requests, or is over 1,024 bytes. The connection is then closed, and its later lines aren't run |
| `bad_station`, `bad_position`, `bad_date`, `bad_crew`, `bad_electrode`, `bad_potential`, `bad_engineer`, `bad_reason` | That value isn't valid, and it's the first from the left that isn't. A line that lacks only its reason gets `bad_reason` |
| `unknown_station` | No station has that name |
| `name_taken` | Another station has a rename's new name, or has had it. Or `STATION` gives a name that was given up |
| `unknown_reading` | The reading to be voided or corrected was never stored |
| `voided` | The reading has been voided, and this isn't a retry of that. Or a correction's new values are those of a voided reading, for that station, date and crew |
| `no_change` | A correction's new values equal the old |
| `future_date` | That date hasn't begun yet anywhere on Earth, even at UTC+14 |
| `conflict electrode millivolts` | The crew has already filed these other values for that station and date, and they stay |
| `too_many_stations`, `too_many_readings` | The limits are 100,000 stations, and 20,000 readings at each, counting the voided ones. `VOID` and `RENAME` work at a full station, and `RENAME` on a full desk |
| `no_room` | The server's disk or memory is full |
| `report_too_long` | There's no memory for this report. See [Memory](#memory) |

## Putting back a reading that was voided by mistake
A voiding is final, so that crew's name can't file the same values again for that station and date. Find the reading in the station's `AUDIT`, and file it with the same date, electrode and potential, under the crew's name with a mark. Here the last line puts back the reading that the one before it voided:

    curl -s -m 2 telnet://127.0.0.1:7850 <<END
    STATION TS-9 9000
    FILE TS-9 2026-03-02 NORTH CSE -790
    VOID TS-9 2026-03-02 NORTH CSE -790 KIM Dry electrode
    FILE TS-9 2026-03-02 NORTH+2 CSE -790
    END

The station is deficient again:

    OK added
    OK stored -790 fail deficient 0/2
    OK voided unsurveyed
    OK stored -790 fail deficient 0/2

The reading joins that date's survey, and the audit keeps its line. If the mistake was a `CORRECT`, void the values that it stored as well. If the marked name has been used for that date, go on to `NORTH+3`, and shorten a name that has no room for the mark. It's a filing like any other, so a full station refuses it.

## What's proved
`stet prove` proves the statements below for every input. Here the *desk* is the records in memory and the code that keeps them. A *command* is a `STATION`, `RENAME`, `FILE`, `VOID` or `CORRECT`, and the other three requests ask for *reports*. A *snapshot* is the whole desk, saved as small rows.

**The rules**
- A reading is converted by its electrode's offset, and passes exactly when it's at or below that electrode's limit: CSE -850, SCE -780, SSC -800 or ZINC +250 mV.
- A station is deficient from a failed survey until two consecutive surveys pass with one type of electrode, and at no other time. So it's deficient if either of its last two surveys failed.
- At `1/2 TYPE`, the next survey clears the station exactly when it passes with that type. At `0/2`, no single survey does.
- A station's surveys are in order of date, and its status is always the one that its standing readings give. The same standing readings make the same history, in whatever order they arrived.

**The records**
- At most one reading stands for a station, a crew and a date. If none does, a filed one is stored, unless it has been voided, its date hasn't begun or the station is full. Filing it again at that station changes nothing.
- A reading only stops standing when a `VOID` or a `CORRECT` names it, and that request is then the audit's last line. The desk gains only the reading that it confirms, and one command makes both halves of a correction or neither.
- Every reading that the desk has stored either stands or is in the audit, never both. No command removes, changes or reorders an audit's lines, so a voided reading never counts again.
- A `VOID` or a `CORRECT` gets the first refusal that applies. If none does, it's carried out, or is a retry that changes nothing.
- Only `STATION` adds or moves a station, and only the one that it names. It's refused only for a name that was given up, or for a new station when the desk is full.
- A rename is one command. It leaves the station whole under its new name, with the same `HISTORY` and `AUDIT`, and no station under the old one. No other station changes. It's refused exactly when no station has the old name or another has had the new one.
- A name never passes from one station to another. A request under a name that a station has had reaches that station or none, so these rules hold whatever has been renamed. That leaves out names that were given up under a build that didn't keep them.
- A command that the desk refuses changes nothing, and the reason that it gives is true.
- Given enough memory, the desk's own snapshot always loads whole. It passes the checks below, and every station comes back with its position, readings, audit, status and old names. Each row of a snapshot, and each logged command, reads back as it was written.

**Requests and replies**
- A valid line is read as the request that it spells, and no other line is read as a request. No line makes the parser panic. The desk is asked just that, today's date is the server clock's at UTC+14, and a voiding's time is that clock's as its line is read.
- A `bad_…` error about a value is given only if that value is outside the limits above. For `VOID` and `CORRECT` it's the first such value.
- Any reply but an `ERR` is the desk's own answer to that request. A valid command is handed over to be run just once, and the desk's answer or refusal is passed on. If it can't be run or saved, it gets `no_room` only when nothing changed, and otherwise `try_again`.
- A connection's lines are run in order, and each one's whole reply is handed over to be sent before the next is run. None is run after a `bad_request`.
- `DEFICIENT` lists every deficient station between the two ends, once, and no other. They're in order along the route, each with its true position, latest survey date and status.
- `HISTORY` shows each of the named station's standing readings once, by date and then crew, with the status that its survey left. `AUDIT` shows all of its audit, in order.
- The desk's answers, reports and refusals have exactly the text that's described above.
- The desk makes a report only if memory has been reserved for that many lines. A request gets `report_too_long` exactly when the listener can't reserve that. That it otherwise gets its report, and not an `ERR`, is only tested.
- No command or report makes the desk panic, short of a count of readings that overflows 64 bits.

The proofs go from a line that has been read to the reply that's handed over to be sent. They assume that memory doesn't run out, and it's only tested that a restart fits in it. They rely on two of Stet's libraries: the *listener* reads and sends, and the *engine* (server/state_machine) logs each command before it's answered, runs it on the desk, and writes and loads snapshots. They leave out main, the one line in `run_command` that passes on the engine's failure, and what a client is told as the listener ends its connection.

## What's checked at run time
- Each name, reason, position and potential is checked against its limits as it's read, from a request or from disk.
- A history that's loaded from a snapshot is checked to be in order, with no empty survey and no reading twice. A long one takes several rows, and its first is checked to come first. An audit's rows are checked to come after the history, and to have no reading that stands.

## What's only tested
`stet test --scripts` runs the tests. Those in src/ use a simulated network, disk and clock, and the scripts in test/ run the built server.

- Generated filings, voidings, corrections, moves, renames and restarts go through the real main, and its replies are compared with a plain model of the rules. That tests that main joins the listener, the engine and the desk as the proofs expect.
- Simulations test that confirmed readings get to the disk and back. Crews file at once through crashes, power failures and disk faults, and every step checks that the history an engineer has seen follows the rules. Others check that a correction is whole or not made, and stays made, and that just one of two at once is.
- Simulations also test that a crash leaves a station with one of its two names, and the new one if the rename was confirmed, and that just one of two rival renames is made. Other tests check that old names survive restarts and crashes, and that a generated batch that's sent twice stores no reading twice.
- Tests check that a value outside the limits above gets a `bad_…` error, and that a full or failing disk gives `no_room` or `try_again`.
- Tests cover the limit on a line, and that a connection is closed after a bad request, a minute of silence or a shutdown.
- Samples of snapshots in earlier forms are loaded, to test that they give the same readings, audits and old names.
- The built server is run at its limits of 100,000 stations, a history of 20,000 readings and an audit of 20,000 lines. It renames stations at that size, and restarts after a kill and after a clean stop.
- Tests measure that a snapshot's rows are small, that an audit fits in the memory that's reserved for it, and that a rename copies no records.
- With its memory full, the built server has to stop cleanly, start again and answer engineers. Near its limit, it has to answer after a crash, a failed write and a `STATION` that doesn't fit, and to refuse a report that doesn't fit after about 30 s.
- Drawn workloads of each kind of record check that with a restart the built server holds at least nine tenths as much as without.

## Running a server
There's no sign-in or encryption, so keep the server on a private network. Anyone who can reach its port may file, void, correct and ask, under any crew's or engineer's name.

### Starting and stopping
The records are kept in the `--data` folder, which is created if it's missing. Once it has records, set `DATA_THERE=1`, so that a mistyped folder isn't taken for a new one.

Stop the server with SIGTERM, and allow it a minute. It waits up to 30 s for a client that isn't reading its reply, and then takes a snapshot.

### Upgrading
Stop the server cleanly before you upgrade it. After a crash, start and stop the build that crashed once more. Don't set `DATA_NEW_RULES=1` instead, since that runs the logged requests by the newer build's rules, which may refuse one that was confirmed.

A newer build opens an older one's records, but it may then save them in a form that the older one can't open. So copy the folder first if you may want to go back.

### Memory
All records are held in memory. A million readings with short crew names took about 110 MB, and a snapshot of them took about 0.7 s, for part of which the server pauses. A voided reading takes up to about 600 bytes, and an old name up to about 250.

`STET_MEMORY=2G` sets a limit, which is otherwise the container's or the machine's. The limit should be 32M or more. At 16M, a server that 37 crews filled at once reset connections for a while, in place of `ERR no_room`. As it adds stations or starts, the server may briefly use up to 9 MB more than it keeps, so leave a very small container that much beyond the limit.

At about three quarters of the limit, `STATION`, `RENAME`, `FILE`, `VOID` and `CORRECT` get `ERR no_room`. A crash, a failed write or a restart leaves about as much room as there was.

Reports go on, but a long one may not fit, even before the server is full. A full server with 64 MB lists about 1,000 stations at a time, or an audit of about 250 lines. Such a request waits for memory for 30 s, or for up to a minute while other long reports are being given, and then gets `ERR report_too_long`. It doesn't wait if its client has closed its sending side. Unless other long reports were using the memory, sending it again won't help. Ask for a `DEFICIENT` in shorter segments, and for a `HISTORY` or an `AUDIT`, restart the server with a higher limit.
