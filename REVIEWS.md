# Reviews

## 2027-01-07, at 21b9fad (after dittos)

I found two bugs, one rare and one small, and none in copying, marking or spelling out dittos.

### Bugs
1. **If a file of the same size is copied over a record that's in use, tickets are lost or mixed up with no warning.** Two trainees on one seed can have records of the same size.
   - Input: run `--seed 3 --record ben`, send `cm xe ng`, `so vg`, `ph np xe xn`, and quit. Run `--seed 3 --record ana`, and send `cm np xe ng`, `so vg`, `ph np xe`. Both files have 305 bytes. With Ana's drill still open, run `cp ben ana`. Then press `n`, send a blank ticket, and quit.
   - Right answer: the file is left alone, and the review says "Not saved". NOTES.md says so of anything else that takes the file's place, and that's what happens when the sizes differ.
   - What it did: there was no warning, on the review or on quitting. It added Ana's second ticket to Ben's first, so her report has 6 missed dietary requests where she missed 5, and her first ticket is gone. When I wrote text of the same size over the file instead, two more tickets were shown as saved, and then the file wouldn't open (against rule 9).
2. **A ditto or a `-` code that's typed in front of another code is complained about while it's being typed.** It's only a passing message, and the marks are right.
   - Input: with `--seed 3`, type `ph xn -ng` on seat 3, press Home, and type `=`, as the first key of `=1 `. Or type `=1 ph xn`, press ← twice, and type `-n`, on the way to `-ng `.
   - Right answer: no slip yet. NOTES.md says that one that's still being typed isn't complained about, "wherever it is in its line".
   - What it did: it showed "=ph isn't a seat from =1 to =3", and "-nxn doesn't name a change", until the space was typed. NOTES.md also calls codes that are run together a slip, so the owner may prefer to narrow the promise.

### For the owner to decide
- **Should a whole last ticket be kept if only its newline is missing?** Some editors save a file that way. After `head -c -1` of a record with five tickets, the report counts four, and the next save erases the fifth. Nothing says so. NOTES.md allows this for a line that a crash left unfinished.
- **Should quitting restore a record that was removed?** Send a ticket, remove the file and press Esc. The drill exits with 0 and no warning, and there's no record. Sending one more ticket first would have restored it all.
- **Should a drill keep its record to itself when the file is replaced by a copy,** as an editor or a sync program does? After `cp ana t; mv t ana`, a second drill can open it, until the first drill's next save. Once the second has saved, the first drill's later tickets are "Not saved", and are lost on quitting, with a warning.
- **Should a digit right after `=` always belong to the ditto, as the ticket says?** On `=1 ph xn`, press Home and →, and type `1`. It jumps to seat 1, so the next codes go on that seat. NOTES.md has this as an exception.
- **Should a small screen scroll to the words of the line that's being typed?** At 30 by 12 with eight seats, the line is on the bottom row from about seat 4 on, and its words need Page Down. That matters more with a ditto, whose line doesn't show the dietary requests that it carries. After a refusal there, the seat and its reason are in sight, but "Not sent" may not be.

### What I tried
All of it was on the built program, in a terminal.
- **Play:** 800 tables from 100 seeds, 419 of them practice tables. A listener of my own read the talk, and typed right and wrong tickets with chains of dittos, in any order of seats and codes. The scores, next sizes, dietary headlines and the record's counts all matched it. Practice came at once for every kind, at two to seven seats.
- **Dittos:** the slips in the ticket, half codes, `=1 np -np`, edits in the middle of a line, pastes, text that isn't ASCII, and a chain of eight on 60 KB lines (4 s in all). With no `=` or `-`, 40 runs of random keys gave the same screens as the program before dittos, apart from the new help.
- **Keys and screens:** 100 runs of random keys and resizes, with no panic, and every page of the most crowded review at 30 by 12.
- **The record:** removed, cut, moved, replaced and added to while in use; reached through links; a pipe, a folder and a device; its own report written into it; two drills at once; four signals; ten settings of TZ; a ticket sent just after midnight; and 100,000 tickets (under a second).
- **Not tried:** a file that the user may not read or write, a full disk or a power cut.

## 2027-01-07, at 6355c6e (a second look at the same code)

I looked where the review above didn't, and found two more bugs. Both are rare, and in opening a record. I found none in the drill itself. The two bugs and five questions above are still open.

### Bugs
1. **A record that's damaged near its end opens with tickets missing and no warning, and the next save erases the damaged part.** An interrupted copy or a bad disk block can leave zeros like these. I put them in by hand.
   - Input: run `--seed 3 --record ana`, send 30 blank tickets, and quit. The file has 7,463 bytes. Write zeros over everything after the first 4,096, keeping its size. Or write them over just the 512 bytes in front of the last ticket's line, which leaves that ticket whole.
   - Right answer: "isn't a trainee's record", exit code 1 and the file untouched, as when those 512 zeros come one line earlier. NOTES.md drops only "a last line that a crash left unfinished", and says that a file with any other damage isn't a record. Tickets are saved one at a time, so no crash of the drill takes several.
   - What it did: `--report` exited with 0, and counted 16 tickets and 19 missed dietary requests, in place of 30 and 31. With the 512 zeros it counted 26 tickets, and the next save erased the undamaged last ticket too. Nothing was said, so a trainer wouldn't know to fetch a good copy.
2. **An empty file that the trainee may write doesn't start a record, if they may not write its folder.** A trainer might set up a file for each trainee that way. It's refused openly, and nothing is lost.
   - Input: `mkdir records; touch records/ana; chmod 666 records/ana; chmod 555 records`. Then run `--record records/ana`, without root's right to ignore file modes.
   - Right answer: the drill starts. NOTES.md says that an empty file starts a new record, and this one can be read and written. Once it holds the header line, the drill saves tickets to it in that same folder.
   - What it did: it exited with 1, saying "A save was denied, because the file's folder isn't writable", and "access is denied".

### For the owner to decide
- **Should two messages be put in a trainee's words?** If a text file has taken the record's place, quitting says "not every ticket was saved: NotARecord". And `echo | tmp/main` says "can't use the terminal: the path or the operation is invalid". Both do the right thing otherwise.

### What I tried
All of it was on the built program, in a terminal.
- **Replays and practice:** 720 tables, with a listener of my own that mostly typed another diner's order or an earlier one. All 1,008 replays matched it word for word and in order, as did the 46 mix-up warnings, the remarks lost and the weak spot. 290 of the tables were practice at eight seats, of every kind.
- **The mouse and editing keys:** clicks, a double click on Send, undo, cut and yank, and Ctrl-Z with a resize before `fg`. 120 runs of random clicks, wheel turns, keys and resizes gave no panic, and each record had as many new tickets as the run's totals.
- **Screens:** I paged through every screen of an eight-seat table, with slips, practice and "Not saved", at 147 sizes from 30 by 12 to 80 by 24, on each side of the changes of layout. Nothing was cut short but the title, and a long line of codes, which scrolls sideways.
- **Permissions and failed saves:** 11 settings of file and folder modes, and writes that fail at a file-size limit. An unsaved ticket reached the file after Esc, Ctrl-C, four signals and a closed terminal. I also followed a failed save by removing, restoring and overwriting the file, and moved the file and its folder away and back.
- **Kills and odd input:** the record opened after each of 100 kills amid tickets sent at full speed. I also tried 15 kinds of edited or damaged record, and odd options, file names and terminal settings.
- **Not tried:** a file that belongs to another user, a disk that's really full, or a power cut.
