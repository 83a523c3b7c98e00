# Notes

## Rules that must always hold
1. **A copy is the order as it stood.** "The same as hers" gives me what she had at that moment, and whatever either of us says later changes only the speaker's order.
2. **The order that I type things in never matters,** whether of the seats or of the codes on a seat.
3. **I'm marked for exactly what I got wrong.** Dishes and changes are compared separately, so a wrong dish doesn't cost me the changes that I remembered.
4. **A missed dietary request is always reported first.**
5. **Every error comes with the remark behind it,** in the words that I heard.
6. **The drill is fair.** What the diners say is enough to write a perfect ticket, and none of it is on the screen while I type.
7. **The next table follows how I did.** It only grows after a perfect ticket, and always has 2 to 8 seats.
8. **I'm only told that I mixed up two diners if the talk bears it out.** "This changed X's order, and not Y's" appears exactly when one of them had copied the other, X then asked for just what I typed for Y, and Y never had that since they first spoke. It quotes the latest such remark. A dish counts if X named it, and a blank if X canceled. A change counts if X added it or took it back, even in the copy itself.
9. **Every marked ticket is in my record just once.** A review only lacks "Not saved" if the file holds my own record, with that ticket and every earlier one. However the program ends, even by a kill or a power cut while saving to a record that lacked its last newline, the record still opens, with every ticket that it had or that was shown as saved.
10. **Progress is the same whether I sent the tickets in one run or in several.**
11. **A practice table drills my weak spot, and is as fair as any other.**
12. **A ticket with dittos is marked, sized and recorded exactly as if I had spelled out every seat.** The review shows plain codes.
13. **A file that's refused, or that isn't my record, is never changed.**

## Other rules

### The talk
- A dietary request counts as one for a diner who copied it, too. A late one counts, even if the diner waved it away earlier.
- A diner's second order, or second copy, replaces all of their first. A switch of dish keeps their changes. They say which they mean.
- A diner who orders again repeats their own dietary request, unless they copy an order that has it. One that they only copied, they may drop.
- A table of n seats makes n + n/2 + 1 remarks, rounded down. Diners order in no fixed seat order.
- The talk has no time limit.
- The same seed gives the same later tables only while their sizes, and the choices to practice, are the same.

### The ticket
- A change that's typed twice counts once. Changes with no dish can be sent, and are marked.
- A ditto of a blank seat gives nothing. `-` only takes off what the ditto gave, if it gave that, so `=1 np -np` keeps NP, in either order.
- The slips are a code that isn't on the menu, a second dish on a seat, `=` without the number of a seat at this table, a ditto of its own seat or one that leads back to it, a second ditto on a line (even the same one), `-` with anything but a change's code, and `-` on a line with no ditto. Codes that are run together, as in `=1ph`, are a slip too.
- A ditto that only leads to another seat's slip isn't a slip. Its words say that it's waiting, and "Not sent" names the first seat with a slip of its own. A line that can't be read leads nowhere.
- A ditto or a `-` code that's still being typed isn't complained about, wherever it is in its line, unless it's run together with the next code, even for a moment, or has just stopped the ticket.
- A digit that's typed right after `=` belongs to the ditto, and any other jumps to a seat. That goes by where the cursor is, so a ditto's number can be rubbed out and typed again. A digit that would double the number, as in `=11`, always jumps. A jump from a line that has `=` leaves that line's cursor at its end, with nothing to undo.
- Moving to a seat, editing its line or resizing the screen brings that line into sight, with all of its words or its slip's reason, or as much as fits.
- Space doesn't press the button that sends the ticket. Letters work in capitals too, on every screen.

### The review
- Every seat counts as one dish in the score, even a canceled one. A change counts if it was wanted or typed.
- A dietary change that a diner didn't want is an ordinary mistake. After the missed dietary requests, mistakes are listed by seat.
- Below 72 columns or 17 rows, the review shows one mistake at a time. Below 40 columns, it shows three of its four tabs at a time. Below 34, one that offers practice doesn't list Esc, which still works.

### Progress and practice
- There are five kinds of remark: copies (with or without a "but"), amendments, switches, cancellations and plain orders. A second order is a copy or a plain order.
- A remark is lost only once, however many mistakes it explains. Being quoted in the mix-up warning doesn't make it lost.
- For the weak spot, shares are compared exactly, and not as rounded percentages.
- Half of a practice table's diners is rounded up, except for cancellations. The table is marked, sized and recorded like any other.
- A ticket's date is fixed when it's marked, in the drill's time zone. If TZ names a zone that the machine doesn't have, the date is UTC's.

### The record
- An unfinished table isn't saved. A ticket that's marked "Not saved" still counts on the Progress page.
- During a run, a file is my record if its tickets are the first of mine, even if it's cut short inside its header. It's something else if it has a ticket that this drill hasn't written, even one just like my next, or part of another ticket where one of mine belongs.
- If the file has all of my tickets with more after them, quitting leaves it alone, with no warning. That holds even if the rest isn't tickets, as after `echo hello >> ana`, though the next run then refuses the file until that line is taken out.
- An unfinished end is one last line that's cut short or has zeros in it, and is within README.md's limit. It stays in the file until a ticket is saved. A whole last ticket counts without its newline, or with a zero in its place, and the unfinished end then starts at that zero.

### The command
- The exit code is 0 after Esc, 130 after Ctrl-C, 1 with no terminal and 2 for a wrong option. It's 1 if the file isn't a record, can't be read or written, or is in use by another drill.
- `--report` exits with 0, with 1 for a missing or bad file, and with 2 without `--record`. It makes no use of `--seats` and `--seed`, but a wrong value for either is still a wrong option.
