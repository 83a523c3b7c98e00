# Notes

## Open questions
- **Does "all of my tickets, with more after them" include more that isn't tickets,** as after `echo hello >> ana`? Here it does, so quitting gives no warning. No ticket is lost, but the next run refuses the file until that line is taken out.

## Rules that must always hold
1. **A copy is the order as it stood.** "The same as hers" gives me what she had at that moment, and whatever either of us says later changes only the speaker's order.
2. **The order that I type things in never matters.**
3. **I'm marked for exactly what I got wrong.** Dishes and changes are compared separately, so a wrong dish doesn't cost me the changes that I remembered.
4. **A missed dietary request is always reported first.**
5. **Every error comes with the remark behind it,** in the words that I heard.
6. **The drill is fair.** What the diners say is enough to write a perfect ticket, and none of it is on the screen while I type.
7. **The next table follows how I did.** It only grows after a perfect ticket, and always has 2 to 8 seats.
8. **I'm only told that I mixed up two diners if the talk bears it out.** "This changed X's order, and not Y's" appears exactly when one of them had copied the other, X then asked for just what I typed for Y, and Y never had that since they first spoke. It quotes the latest such remark. A dish counts if X named it, and a blank if X canceled. A change counts if X added it or took it back, even in the copy itself.
9. **Every marked ticket is in my record just once.** However the program ends, even by a kill or a power cut while saving to a record that lacked its last newline, the record still opens, with every ticket that it had or whose review I saw without "Not saved".
10. **Progress is the same whether I sent the tickets in one run or in several.**
11. **A practice table drills my weak spot, and is as fair as any other.**
12. **A ticket with dittos is marked, sized and recorded exactly as if I had spelled out every seat.** The review shows plain codes.
13. **Dittos make no difference to a ticket with no `=` or `-` on it.**
14. **A ticket is only shown as saved if the file holds my own record,** with that ticket and every earlier one, once each.
15. **A file that's refused, or that isn't my record, is never changed.**

## Other rules
- A dietary request is one of four changes that the menu marks as dietary: no peanuts, no shellfish, gluten-free and vegetarian. It counts as one for a diner who copied it, too. A late one counts, even if the diner waved it away earlier.
- The seats can be filled in any order, and so can the codes on a seat.
- A diner's second order, or second copy, replaces all of their first. A switch of dish keeps their changes. They say which they mean.
- A diner never gives up a dietary request that they made themselves, and repeats it if they order again, unless they copy an order that has it. One that they only copied, they may drop.
- A table of n seats makes n + n/2 + 1 remarks, rounded down. Diners order in no fixed seat order. There's always a copy with a change of mind after it, and somebody always eats.
- The talk has no time limit, and there's no going back to an earlier remark.
- A code that isn't on the menu, or a second dish on a seat, stops the ticket from being sent and costs nothing. The reason is shown by that seat. A change that's typed twice counts once. Changes with no dish can be sent, and are marked.
- A ditto, such as `=1`, stands for the order that the ticket has for that seat now, which may come from a ditto too. A blank seat gives nothing. A dish on the line replaces the ditto's and keeps its changes, a change adds to them, and `-xe` takes that change off, if the ditto has it. `-` only takes off what the ditto gave, so `=1 np -np` keeps NP, in either order.
- These are slips too: `=` without the number of a seat at this table, a ditto of its own seat or one that leads back to it, a second ditto on a line (even the same one), `-` with anything but a change's code, and `-` on a line with no ditto. Codes that are run together, as in `=1ph`, are a slip, even for the moment while one is typed in front of another.
- A ditto that only leads to another seat's slip isn't a slip. Its words say that it's waiting, and "Not sent" names the first seat with a slip of its own. A line that can't be read leads nowhere.
- A digit that's typed right after `=` belongs to the ditto, and any other jumps to a seat. That goes by where the cursor is, so a ditto's number can be rubbed out and typed again. A digit that would double the number, as in `=11`, always jumps. A jump from a line that has `=` leaves that line's cursor at its end, with nothing to undo.
- A ditto or a `-` code that's still being typed isn't complained about, wherever it is in its line, unless it's run together with the next code or has just stopped the ticket.
- Space doesn't press the button that sends the ticket. Letters work in capitals too.
- The same seed gives the same later tables only while their sizes, and the choices to practice, are the same.
- Every seat counts as one dish in the score, even a canceled one. A change counts if it was wanted or typed.
- A dietary change that a diner didn't want is an ordinary mistake. After the missed dietary requests, mistakes are listed by seat.
- There are five kinds of remark: copies (with or without a "but"), amendments, switches, cancellations and plain orders. A second order is a copy or a plain order.
- A remark is lost if it's the last one in some mistake's replay, not counting the mix-up warning. It's lost once, however many mistakes it explains.
- The weak spot is the kind with the highest share lost, of all its remarks heard in the last 20 tickets. A kind needs at least three heard and one lost. Shares are compared exactly, and a tie goes to the kind listed earlier above.
- At a practice table, at least half of the diners have the weak kind as their own last remark. Half is rounded up, but down for cancellations. It's marked, sized and recorded like any other table.
- A ticket's date is fixed when it's marked, in the drill's time zone. If TZ names a zone that the machine doesn't have, the date is UTC's.
- A missing or empty file starts a new record. Either way, that needs a folder that can be written. Refused tickets and unfinished tables aren't saved. A run starts at the size that the record's last review announced, unless `--seats` is given.
- A ticket that wasn't saved still counts on the Progress page. It's saved with the next ticket, or on quitting. If that fails too, the drill says so on standard error.
- During a run, a file is my record if its tickets are the first of mine, even if it's cut short inside its header. It's something else if it has a ticket that this drill hasn't written, even one just like my next, or part of another ticket where one of mine belongs.
- A record that's removed, or cut inside its header, is started again, so restoring it needs a folder that can be written.
- If a record in use is replaced by a copy, a second drill can open that until the first one next saves.
- An unfinished end is one last line that's cut short or has zeros in it, and is within README.md's limit. It stays in the file until a ticket is saved. A whole ticket with a zero in place of its newline counts, and the unfinished end starts at that zero. A file with any other damage isn't a record.
- A resize also brings the ticket's current line and its words into sight.
- Below 40 columns, the review shows three of its four tabs at a time. Below 34, one that offers practice doesn't list Esc, which still works.
- The totals printed on quitting are this run's, and not the record's.
- The exit code is 0 after Esc, 130 after Ctrl-C, 1 with no terminal and 2 for a wrong option. It's 1, with the file untouched, if that isn't a record, can't be read or written, or is in use by another drill.
- `--report` exits with 0, with 1 for a missing or bad file, and with 2 without `--record`. It ignores `--seats` and `--seed`.
