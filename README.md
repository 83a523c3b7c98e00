# Remember the Table's Order

A memory drill for servers, in the terminal. Invented diners order noodles one at a time, copy each other ("The same as hers, but without peanuts"), change their minds and cancel. When the talk has gone, you type the kitchen ticket by seat, in the menu's shorthand. The drill marks dishes and changes separately, replays the remarks behind each mistake, and sizes the next table.

    stet build
    tmp/main                        # start with three seats
    tmp/main --seats 6 --seed 42    # start with six, and get the same table each time
    tmp/main --record ana           # keep Ana's tickets in the file ana, and go on from her last size
    tmp/main --record ana --report  # print her progress, even while she's drilling

It looks best on a terminal of 80 by 24 or more. Below 72 columns or 17 rows, the review shows one mistake at a time. It can all be read down to 30 by 12, where Page Down and Page Up scroll to what doesn't fit, such as the menu. Moving to a seat or editing its line brings that line into sight, with all of its words or its slip's reason, or as much as fits. It prints this run's totals when you quit, and saves nothing without `--record`.

| While you | Keys |
|-|-|
| Listen | Space brings the next remark. |
| Write | Type codes such as `ra np xe` (ramen, no peanuts, extra egg), in any order, with spaces or commas between them. Leave a canceled seat blank. Enter, Tab, ↑ and ↓ move between seats, and a number jumps to one. Enter on the button sends the ticket. |
| Review | ↑ and ↓ choose a mistake, and Page Down and Page Up scroll its replay. ← and → turn to the right ticket, the whole talk and Progress. `n` brings the next table, and `p` brings it as a practice table, if you have a weak spot. |

Esc quits at any time.

A perfect ticket adds a seat, up to eight. A missed dietary request, or mistakes on more than one seat, takes one away, down to two. Otherwise the size stays.

## Dittos
`=1` on a seat's line means "the same as seat 1", as the ticket has it. A dish on that line replaces the ditto's, a change adds to it, and `-` with a change's code takes that off. So if seat 1 has `cm np ng`, then `=1 ph xe -ng` is pho, no peanuts, extra egg, as the words beside it say. You can ditto any other seat, even one with a ditto of its own, so long as that doesn't lead back. `=1 np -np` keeps NP, in either order. A number right after `=` doesn't jump, unless it would double the ditto's number. Codes that are run together are a slip, even for the moment while you type one in front of another. The ticket is marked as if you had spelled it out.

## The record and practice
Progress shows your missed dietary requests and perfect tickets, in all and by date, and how many of each kind of remark you lost in the last 20 tickets. The kind with the highest share lost is your weak spot. At a practice table, about half of the diners or more end on that kind of remark. NOTES.md has the exact rules.

With `--record FILE`, each ticket is saved before its review appears. If that fails, the review says "Not saved", and the ticket is saved with the next one, or when you quit. Starting a record, even in an empty file, needs a folder that can be written. Only one drill can have a file at a time, but if it's replaced by a copy, a second drill can open that until the first one next saves. The file is text: a header, and then a line of JSON for each ticket. The last ticket counts even if its newline is missing.

If the file is removed during a run, cut short or put back from an older copy, the next save restores every ticket. So does quitting, by Esc, Ctrl-C or a signal that the drill handles. If something else takes its place, that's left alone, whatever its size. Reviews then say "Not saved", and quitting gives the reason on standard error. If the file has all of your tickets with more after them, quitting leaves it alone, with no warning.

A crash can leave the last line unfinished. An unfinished end of up to 617 bytes, the most that one ticket's line can have, is left out. The report says so on standard error, as does the drill when it ends. A file with more than that after its last good line, or with any other damage, is refused and left as it is.

## What's proved
These rules are proved of what the drill works out. They all rest on parts that are only tested: turning typed text into codes, which changes are dietary, which kind a remark is, the wording, the options, the keys, the screens and the record's file. The proofs don't rule out a crash or a hang.

The talk:
- A remark changes only the speaker's order, and in just the way that it asks. A copy is the other order as it stood at that moment. A table's orders are always what its remarks add up to.
- At every table, everyone orders, and nobody copies a diner who hasn't. Once a diner has asked for a dietary change, they never have a dish without it.
- Each line of the talk has the right speaker, and a nod at just the diner who's copied.

The ticket:
- The order of a seat's codes makes no difference, including a ditto and `-` codes.
- A seat with a ditto is sent the same order as the seat that it names, less the changes that it takes off. Its own dish then replaces that one's, and its own changes are added. Any other seat is sent just what's on its line.
- Each seat is marked against what its diner wanted. The marks, the next size and the record are the same whether you used dittos or spelled the orders out.
- A ticket with a slip, such as an unknown code, isn't marked, keeps its lines and costs nothing. What counts as a slip is only tested, and so is that a good ticket is never refused.

The review:
- Marking finds every wrong dish, missed change and unwanted change, and nothing else. A ticket has no mistakes exactly when it matches the orders. Its score counts dishes and changes separately. That no mistake is listed twice is only tested.
- A missed dietary request is listed before any other mistake, and decides the headline. The review opens on the first mistake.
- Every mistake has a replay. It's the remark that states the right answer, then each copy that carried that answer to the seat, and no other remark.
- The warning "This changed X's order, and not Y's" is given only if one of them had copied the other, X then asked for what you typed for Y, and Y never had that since they first spoke. It's given in every case that rule 8 in NOTES.md lists.
- The next table grows, shrinks or stays the same by the rule above.

The record and practice:
- Each marked ticket is counted once in this run's totals, and once in the record that the drill holds in memory. A refused one isn't counted. That the record reaches its file is only tested.
- The record has each ticket's size, next size and missed dietary requests, and whether it was perfect. A remark counts as lost just when it's the last in some mistake's replay.
- The first table has the size that you asked for, or else the one that the record's last review announced, or else three.
- For each kind of remark, Progress counts how many you heard and lost in the last 20 tickets. The weak spot is the kind with the highest share lost, among those with at least three heard and one lost. A tie goes to the kind that's listed first. The rest of Progress is only tested.
- Asking for practice brings a table of the announced size, where at least half of the diners end on your weak spot (rounded down for cancellations). With no weak spot, it does nothing. The rules above hold for that table too. The drill draws ordinary tables and checks each until one suits, and that one turns up is only tested.
- Reading a record never leaves out more than 617 bytes at its end. That the tickets before them are all read, and that you're told, is only tested.
- The code that prints the report writes to no file.

## What's only tested
- The diners' words are enough for a perfect ticket. A listener that shares no code with the drill reads the screen and plays from two seats to eight.
- Each invented remark changes its speaker's order, and there's always a copy with a change of mind after it.
- The review shows the mistakes in their proved order, each with its own replay and warning, and announces the proved size. Replays can be read in full on screens from 30 by 12 to 100 by 30.
- Every word of the talk can be read on screens from 20 by 6. From 30 by 12, no text is cut short but the program's title. A long line of codes scrolls sideways, and is read back whole.
- The ticket's screen gives nothing of the talk away. No typed character sends the ticket, and a refusal gives its reason.
- Dittos are refused when they go in a circle, and are otherwise followed to the end. That's compared with a plain model, in every way that four seats can name each other and on generated tickets of up to eight.
- A digit goes to a ditto or jumps as NOTES.md says, half a ditto or `-` code isn't complained about, and a ditto's words and its help can be read at 30 by 12.
- Every move to a seat and every edit brings its line and words into sight, on generated keys and screens from 30 by 12.
- Each table is a new one, and comes from the seed.
- The record opens after a kill, a power cut or a failing disk, with every ticket that it had or that was shown as saved, once, even if it lacked its last newline. A failed save is made up for by the next. These run on a simulated machine, and a script repeats a kill, a failed write and the lock on a real one, with 20,000 tickets.
- A file that isn't a record, can't be used or is in use is refused and left as it was. Of two drills that start together, one gets it.
- A ticket is only shown as saved if the file holds your whole record. One that was removed, cut short or put back from an older copy is restored, and anything else is left alone. That's tried on generated runs, and by a script on a real file. A program that ignores the lock can still write in the moment between the drill's check and its save.
- Progress is the same over one run or several, on the screen and in the report, and its dates are local.
- A practice table has the usual number of remarks, a copy with a change of mind after it and somebody who eats, and its words are enough for a perfect ticket. Which diners end on the weak spot varies. Until `p` is used, seeds give the tables that they always did.
- The picture puts each name by its seat number, and lights up the speaker and the diner who's nodded at.
- The keys, the rest of the screens, the printing of the totals, the options and the exit codes.

## What's checked as it runs
A remark has to name seats that are at the table, a ticket has to have a line for each seat, every ditto on a ticket with no slip has to come to an order, and an invented diner has to have something to choose from. Only a bug could break these, and the drill would then end with a panic.

## Where things are
| In src/ | |
|-|-|
| menu, talk | The shorthand, and what each remark does to the orders |
| script, practice, party | Inventing a table's requests, finding a table to practice on, and putting it into words |
| ticket, marking, replay, difficulty | Reading a ticket, marking it, explaining its mistakes and sizing the next table |
| record, progress | What's kept of each ticket, and what that says about the trainee |
| record_format, record_file | The record as bytes, and locking and saving its file |
| app | Where the trainee is in the drill |
| view, talk_screen, ticket_screen, review_screen, widgets, scrolling | The screens and their keys |
| main | The options, the terminal and the report |

NOTES.md has the rules, and the questions that the spec left open.
