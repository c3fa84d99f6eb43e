# Reviews

## 2027-01-07, of d0b4a93
Two bugs were found, both in how a restart meets the memory limit. Neither loses a confirmed record.

### Bugs
Both start from the same records. Run `STET_MEMORY=64M tmp/main --listen 127.0.0.1:7850 --data data` on a new folder, and send it the lines that this prints, reading the replies as you go. They're 3,000 stations with 120 surveys each, and every line gets `OK`.

    import datetime
    for i in range(3000): print(f"STATION TS-{i} {i}")
    for day in range(120):
        date = datetime.date(1970, 1, 1) + datetime.timedelta(day)
        for i in range(3000): print(f"FILE TS-{i} {date} N CSE -900")

**1. After a crash, a server that was working starts and then answers nobody.**
- Input: those records, then `kill -9`, the same command again, and `HISTORY TS-5`.
- Right answer: `OK 120 5 compliant` and its 120 lines, as before the kill. SPEC.md says that the records survive a restart, and rule 11 of NOTES.md says that even a full server starts and gives reports. This one had refused nothing yet.
- What it did: it printed that it was listening, and then gave no reply, not even `ERR try_again`, to `HISTORY TS-5`, `DEFICIENT 0 10` or `STATION NEW 1`. Each was given 70 s. Its log repeats `task stopped: Memory`, with 60 of the 64 MB in use.
- It isn't only that size. The same happened with 3,000 stations filled until `no_room`, with 12,000 stations of 64 crews on one date, and at 256M with 13,000 stations of 120 surveys or 26,000 of 62. At 256M the restart's resident memory peaked at 284 MB, which is over the limit. A container wasn't tried. Servers that were filled with 64-character names came back.
- A failed write does it too, with no crash. With those records and a limit on its files' size, one `STATION` got `ERR no_room`, and after that no request was answered.
- SIGTERM and another start brought it back with every reading, and so did a higher limit. A second kill didn't always.

**2. After a clean restart, the server refuses readings that it had room for.**
- Input: those records, then SIGTERM, the same command again, and the next day's `FILE` at each station.
- Right answer: 3,000 times `OK stored`. Without the restart, the same server stores 24,929 more readings, which is over eight days'. README.md gives `no_room` for a full memory, and the log shows about 41 MB in use after such a start, of the 48 MB at which it refuses.
- What it did: it stored 1,246, and gave `ERR no_room` to the other 1,754 and to every later filing. In another run, a second restart let it store about 800 more before it refused again.

### For the owner to decide
These are gaps that README.md or NOTES.md names. Each was tried, and could hurt a user.
1. **A late retry under a reused name can clear the wrong station** (open question 2). A is at `deficient 1/2 CSE`, and B's `2026-03-02 N CSE -9000` has been voided. After `RENAME B C` and `RENAME A B`, the crew's resent `FILE B 2026-03-02 N CSE -9000` gets `OK stored -9000 pass compliant`, and the former A leaves `DEFICIENT`. A resent `STATION B 200` likewise moves it, and resending the three renames of a swap undoes the swap with three `OK`s. Should an old name be held back?
2. **At a full station, a failure that's voided by mistake can't be put back.** With 20,000 readings, voiding the only failure gave `OK voided compliant`. Filing it as `N+2` then got `ERR too_many_readings`, as any new failure does, so the station stays compliant. Should there be a way to make room?
3. **A client that closes its sending side doesn't get the 30 s wait for memory.** At 256M, 9 of 20 such clients that asked for the longest reports at once got `ERR try_again` within a second. README.md mentions only the wait.

Also seen, and already settled by the owner: passes dated today and tomorrow clear a station in one visit, and a failure whose year is mistyped is stored as ancient history.

### Tried, with nothing found
- 60,000 random requests of all eight kinds, against a model written from the documents, with 232 kills and clean stops among them.
- 16 clients filing, voiding, correcting and renaming at once, through 40 kills, stops and kills during a stop. Each confirmed change was kept, and each unconfirmed one was whole or absent.
- Odd numbers, dates, bytes and white space, lines at the limit, lines cut short, a browser's request, and thousands of requests sent together.
- 100,000 stations with the longest names, a full station, a rename with an audit of 19,999 lines, and 20 of the longest reports at once.
- A second server on the same folder, a folder reached through a link, and failed writes with memory to spare. A file of records that's halved, emptied, altered or missing stops the start. One that lacks its last few bytes loses its last command, and the log says so.

### What's called proved
One gap could mislead. No claim says that a query gets its report, or that its `ERR` is true. A scratch copy that answered `ERR unknown_station` to any report of over 5,000 lines still had all of src/talk.stet's claims proved. The program itself answers them correctly.

## 2027-01-07, of f068cea
This review looked where the one above didn't. It found one more way to that review's bug 1, which needs no crash, restart or disk fault. No confirmed record was lost. The code hasn't changed, so that review's bugs and questions are still open.

### Bug
**1. Registering one station can leave a healthy server answering nobody.**
- Input: run `STET_MEMORY=64M tmp/main --listen 127.0.0.1:7850 --data data` on a new folder. Send it the lines that this prints on one connection, reading the replies as you go. Every line gets `OK`.

      import datetime
      for i in range(5600): print(f"STATION TS-{i} {i}")
      for day in range(62):
          date = datetime.date(1970, 1, 1) + datetime.timedelta(day)
          for i in range(5600): print(f"FILE TS-{i} {date} N CSE -900")
      for i in range(5600, 85215): print(f"STATION TS-{i} {i}")

  Then send `STATION TS-85215 85215`, and on a new connection `HISTORY TS-5`.
- Right answer: `OK added` or `ERR no_room`, and then `OK 62 5 compliant` and its 62 lines. Rule 11 of NOTES.md says that a full server keeps running and gives reports, and README.md says that a request that gets `no_room` changes nothing.
- What it did: the `STATION` got `ERR no_room`, and the connection that asked for `HISTORY TS-5` was reset. `DEFICIENT 0 10` and a `FILE` then got no reply in 70 s each. The log says `a command took too much memory and is undone`, and then repeats `task stopped: Memory`, with 60 of the 64 MB in use. Resident memory peaked at 72 MB, which is over the limit.
- It happened in all three runs, and in one over several connections. The window is narrow: with 5,500 or 5,700 in place of 5,600, the server gave `no_room` and went on answering. Higher limits weren't tried.
- SIGTERM took 30 s, and the next start had all 62 readings at each of the 5,600 stations.

### For the owner to decide
1. **A long report is refused well before the server is full.** At 64M, with 40,000 deficient stations of 5 surveys each, `DEFICIENT 0 100000` waited for 30 s and got `ERR try_again`. Its reply is 1.5 MB, 40 of the 64 MB were in use, and the server went on to store 124,653 more readings. README.md only warns of this for a full server, and `try_again` tells the engineer to resend a request that will fail again. Should it have an error of its own?
2. **With very little memory, a full server resets connections in place of `ERR no_room`.** At 16M, with 1,000 stations and 37 crews that each sent batches and reconnected between them, 4 of 5 runs reset crews' connections as the memory filled. No confirmed reading was lost, and README.md says to resend after no reply. It wasn't seen from 20M to 64M, with up to 1,000 crews at 64M. Should README.md give a least limit?

### Tried, with nothing found
- Records written by four earlier builds, back to the first, and opened by this one. Every history and listing was the same, and so was the audit from the build that has them. After a kill, the other build refuses to start and harms nothing. Going back works as README.md says.
- Full, failing and over-quota disks, at writes and at syncs, under 37 crews at once. Each `OK` was in the records and each `no_room` wasn't, both then and after a kill.
- The folder removed, moved, overwritten from a copy, hard-linked and given stray files while in use. Nothing was confirmed that couldn't be saved. After a removal, SIGTERM still exits with 0, and only the log says that no snapshot was saved.
- 3,000 silent connections, 1,000 clients that don't read, long reports during filing, a flood of queries, and shorter reports behind one that waits for memory. Crews were still served.
- Memory filled by stations alone, and by 20,000-reading histories, then a clean restart.
- Renaming every station at eleven sizes up to 100,000, and 2 million readings through a kill and a clean stop. No start or stop took over 2 s.
- Odd `--data` paths, IPv6, SIGINT and SIGHUP, the year 0000, and names and reasons that look like HTTP.

A change of the real clock and a container's limit weren't tried.
