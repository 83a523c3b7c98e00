# Reviews

## 2027-01-07, at 21b9fad (after dittos)

I found two bugs, one rare and one small, and none in copying, marking or spelling out dittos.

### Bugs
1. **If a file of the same size is copied over a record that's in use, tickets are lost or mixed up with no warning.** Two trainees on one seed can have records of the same size.
   - Input: run `--seed 3 --record ben`, send `cm xe ng`, `so vg`, `ph np xe xn`, and quit. Run `--seed 3 --record ana`, and send `cm np xe ng`, `so vg`, `ph np xe`. Both files have 305 bytes. With Ana's drill still open, run `cp ben ana`. Then press `n`, send a blank ticket, and quit.
   - Right answer: the file is left alone, and the review says "Not saved". NOTES.md says so of anything else that takes the file's place, and that's what happens when the sizes differ.
   - What it did: there was no warning, on the review or on quitting. It added Ana's second ticket to Ben's first, so her report has 6 missed dietary requests where she missed 5, and her first ticket is gone. When I wrote text of the same size over the file instead, two more tickets were shown as saved, and then the file wouldn't open (against rule 9).
2. **A ditto or a `-` code that's typed in front of another code is complained about while it's being typed.** It's only a passing message, and the marks are right.
   - Input: with `--seed 3`, type `ph xn -ng` on seat 3, press Home, and type `=`, as the first key of `=1 `. Or type `=1 ph xn`, press ← twice, and type `-n`, on the way to `-ng `.
   - Right answer: no slip yet. NOTES.md says that one that's still being typed isn't complained about, "wherever it is in its line".
   - What it did: it showed "=ph isn't a seat from =1 to =3", and "-nxn doesn't name a change", until the space was typed. NOTES.md also calls codes that are run together a slip, so the owner may prefer to narrow the promise.

### For the owner to decide
- **Should a whole last ticket be kept if only its newline is missing?** Some editors save a file that way. After `head -c -1` of a record with five tickets, the report counts four, and the next save erases the fifth. Nothing says so. NOTES.md allows this for a line that a crash left unfinished.
- **Should quitting restore a record that was removed?** Send a ticket, remove the file and press Esc. The drill exits with 0 and no warning, and there's no record. Sending one more ticket first would have restored it all.
- **Should a drill keep its record to itself when the file is replaced by a copy,** as an editor or a sync program does? After `cp ana t; mv t ana`, a second drill can open it, until the first drill's next save. Once the second has saved, the first drill's later tickets are "Not saved", and are lost on quitting, with a warning.
- **Should a digit right after `=` always belong to the ditto, as the ticket says?** On `=1 ph xn`, press Home and →, and type `1`. It jumps to seat 1, so the next codes go on that seat. NOTES.md has this as an exception.
- **Should a small screen scroll to the words of the line that's being typed?** At 30 by 12 with eight seats, the line is on the bottom row from about seat 4 on, and its words need Page Down. That matters more with a ditto, whose line doesn't show the dietary requests that it carries. After a refusal there, the seat and its reason are in sight, but "Not sent" may not be.

### What I tried
All of it was on the built program, in a terminal.
- **Play:** 800 tables from 100 seeds, 419 of them practice tables. A listener of my own read the talk, and typed right and wrong tickets with chains of dittos, in any order of seats and codes. The scores, next sizes, dietary headlines and the record's counts all matched it. Practice came at once for every kind, at two to seven seats.
- **Dittos:** the slips in the ticket, half codes, `=1 np -np`, edits in the middle of a line, pastes, text that isn't ASCII, and a chain of eight on 60 KB lines (4 s in all). With no `=` or `-`, 40 runs of random keys gave the same screens as the program before dittos, apart from the new help.
- **Keys and screens:** 100 runs of random keys and resizes, with no panic, and every page of the most crowded review at 30 by 12.
- **The record:** removed, cut, moved, replaced and added to while in use; reached through links; a pipe, a folder and a device; its own report written into it; two drills at once; four signals; ten settings of TZ; a ticket sent just after midnight; and 100,000 tickets (under a second).
- **Not tried:** a file that the user may not read or write, a full disk or a power cut.
