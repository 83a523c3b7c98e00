# Remember the Table's Order

This is a memory drill for restaurant servers, and it runs in a terminal. Invented diners order noodles, copy each other, change their minds and cancel. When the talk has gone, you type the kitchen ticket. The drill marks it, and replays the remarks behind each mistake.

## Your first table
Build the drill and start it. A seed gives the same table each time, so leave it out for a new one.

    stet build
    tmp/main --seed 3

Press Space for each remark. You hear it only once.

| Who speaks | What they say |
|-|-|
| Mei (seat 1) | “The chow mein, without peanuts and with extra egg, please. I'm allergic.” |
| Farid (seat 3), nodding at Mei (seat 1) | “Ooh, I'll have the same as hers, but with extra noodles.” |
| Mei (seat 1) | “Oh, and make mine without garlic.” |
| Lena (seat 2) | “Could I get the soba, vegetarian? I don't eat meat.” |
| Farid (seat 3) | “Is it too late to have the pho instead? Keep the rest as it is.” |

One more Space brings the ticket, with the menu's codes below it. Type these lines, with Enter after each, and then press Enter again to send them.

    cm np xe ng
    so vg
    ph xe xn

The review, shown here without its borders, finds one mistake.

    You missed a dietary request.
    Dishes 3/3 · Changes 6/7 · The next table shrinks to 2 seats.

    Mistakes   Ticket   Talk   Progress  ←→
    Mistake 1 of 1
      DIETARY  Farid (seat 3) wanted NP no peanuts, and you left it off
    Replay
      Remark 1: Mei (seat 1)
        “The chow mein, without peanuts and with extra egg, please. I'm allergic.”
      Remark 2: Farid (seat 3), nodding at Mei (seat 1)
        “Ooh, I'll have the same as hers, but with extra noodles.”

Farid copied Mei's order as it stood, so he gets her "no peanuts", but not her later "no garlic". With `ph np xe xn` on his seat, the ticket is perfect.

## Playing
| While you | The keys are these |
|-|-|
| Write | Type codes in any order, with spaces or commas between them. Leave a canceled seat blank. Enter, Tab, ↑ and ↓ move between seats, and a number jumps to one. |
| Review | ↑ and ↓ choose a mistake, and ← and → turn the pages. `n` brings the next table, and `p` makes it a practice table, if you have a weak spot. |

Esc quits at any time, and prints this run's totals. The drill looks best at 80 by 24 or more, and can be read down to 30 by 12. Page Down and Page Up scroll to what doesn't fit.

A perfect ticket adds a seat, up to eight. A missed dietary request (no peanuts, no shellfish, gluten-free or vegetarian), or mistakes on more than one seat, takes one away, down to two. Otherwise the size stays. `--seats 6` starts you at six.

A *ditto* saves typing. `=1` means "the same as seat 1", as your ticket now has it, even if that seat has a ditto too. A dish on the line replaces the ditto's, a change adds to it, and `-` takes a change off. So Farid's line could be `=1 ph xn -ng`.

A *slip*, such as a code that isn't on the menu, stops the ticket until you mend it. The reason is shown by its seat.

## Keeping a record
The drill saves nothing unless you name a file.

    tmp/main --record ana           # keep Ana's tickets, and go on from her last size
    tmp/main --record ana --report  # print her progress, even while she's drilling

A missing or empty file starts a new record. Each ticket is saved before its review appears, as a line of JSON after the file's header. Only one drill can have the file at a time.

The report and the review's Progress page show your missed dietary requests and perfect tickets, in all and by date. They also show how many of each kind of remark you lost in the last 20 tickets. The kind with the highest share lost is your *weak spot*, and a practice table drills it.

### When something goes wrong
- If a save fails, the review says "Not saved", and the drill tries again with the next ticket and when you quit. If that last try fails, it gives the reason on standard error.
- If the file is removed during a run, cut short or put back from an older copy, the next save restores every ticket. So does quitting, by Esc, Ctrl-C or a signal that the drill handles. If something else takes its place, that's left alone, and saves fail.
- Starting a record, even in an empty file, needs a folder that can be written. So does restoring one that was removed or cut inside its header.
- If the file is replaced by a copy, a second drill can open that until the first one next saves.
- A crash can leave the last line unfinished. An unfinished end of up to 617 bytes, the most that one ticket's line can have, is left out. The report says so on standard error, as does the drill when it ends. A file with a longer one, or with any other damage, is refused and left as it is.

## What's proved
`stet prove` proves these rules. They all rest on parts that are only tested: turning typed text into codes, which changes are dietary, which kind a remark is, the wording, the options, the keys, the screens and the record's file. The proofs don't rule out a crash or a hang.

- A remark changes only the speaker's order, in just the way that it asks, and a copy is the other order as it stood. A table's orders are what its remarks add up to.
- Everyone orders, and nobody copies a diner who hasn't. A diner who has asked for a dietary change never has a dish without it. Each remark has the right speaker, who nods at just the diner who's copied.
- The order of a seat's codes makes no difference. A seat with a ditto gets the order of the seat that it names, less what it takes off, and with its own dish and changes. Any other gets just what's on its line. The marks, the next size and the record are as if you had spelled every seat out.
- A ticket with a slip isn't marked, keeps its lines and costs nothing.
- Marking finds every wrong dish, missed change and unwanted change, and nothing else. Dishes and changes are scored separately, and the next table is sized by the rule above.
- A missed dietary request is listed first, and decides the headline. The review opens on the first mistake.
- Every mistake's replay is the remark that states the right answer, and then each copy that carried it to the seat. The warning "This changed X's order, and not Y's" is given in every case that rule 8 in NOTES.md lists. It's given only if one had copied the other, and X then asked for what you typed for Y, which Y never had after first speaking.
- Each marked ticket is counted once in this run's totals, and once in the record that's held in memory. A remark counts as lost just when it's the last in some mistake's replay.
- The first table has the size that you asked for, or else the one that the record's last review announced, or else three.
- Progress counts the remarks heard and lost in the last 20 tickets. The weak spot has the highest share lost, among the kinds with at least three heard and one lost. A tie goes to the kind that's listed first.
- A practice table has the announced size, and at least half of its diners end on your weak spot (rounded down for cancellations).
- Reading a record never leaves out more than 617 bytes at its end, and the report writes to no file.

## What's only tested
`stet test --scripts` tests the rest.

- The diners' words are enough for a perfect ticket. A listener that shares no code with the drill plays every size of table, and the ticket's screen gives nothing of the talk away.
- Each remark changes its speaker's order, somebody always eats, and there's always a copy with a change of mind after it. The search for a practice table ends.
- Slips, such as a circle of dittos, are refused with a reason, and good tickets aren't. A digit goes to a ditto or jumps, and half a code isn't complained about.
- The review shows each mistake once, in the proved order, with its own replay.
- From 30 by 12, no text is cut short but the title, and the line that you're typing is brought into sight with its words.
- The record opens after a kill, a power cut or a failing disk, with every ticket that was shown as saved. It's restored, refused or left alone as described above. Power cuts are only simulated, and a program that ignores the lock can still write between the drill's check and its save.
- Progress is the same over one run or several, and its dates are local. A seed always gives the same first table.

A few things are checked as the drill runs, such as that every ditto on a ticket with no slip comes to an order. Only a bug could break them, and the drill would then end with a panic.

## Where things are
| In src/ | What it does |
|-|-|
| menu, talk | They define the shorthand, and what each remark does to the orders. |
| script, practice, party | They invent a table's requests, find a table to practice on, and put it into words. |
| typing, ticket | One follows the trainee's typing, and the other reads the lines as orders. |
| marking, replay, difficulty | They mark a ticket, explain its mistakes and size the next table. |
| record, progress | They hold what's kept of each ticket, and work out Progress. |
| record_format, ledger, record_file | They lay out the record's bytes, tell its file from any other, and lock, save and restore it. |
| app | It knows where the trainee is in the drill. |
| view, talk_screen, ticket_screen, review_screen, widgets, scrolling | They draw the screens and take their keys. |
| main | It has the options, the terminal and the report. |

A module's tests are beside it, in a .tests file. runs.tests runs the whole program on a simulated machine, and dittos.tests types dittos on the screen. The tests share helpers.tests, keyboard.tests, player.tests and listener.tests. The scripts in test/ run the built program, and the Python ones share terminal.py. Stet keeps its own files in proofs/ and saved/.

SPEC.md is the brief. NOTES.md has the rules that must always hold, and the finer ones that this page leaves out.
