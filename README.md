# Remember the Table's Order

A memory drill for servers, in the terminal. Invented diners order noodles one at a time, copy each other ("The same as hers, but without peanuts"), change their minds and cancel. When the talk has gone, you type the kitchen ticket by seat, in the menu's shorthand. The drill marks dishes and changes separately, replays the remarks behind each mistake, and sizes the next table.

    stet build
    tmp/main                      # start with three seats
    tmp/main --seats 6 --seed 42  # start with six, and get the same table each time

It looks best on a terminal of 80 by 24 or more. Below 72 columns or 17 rows, the review shows one mistake at a time. It can all be read down to 30 by 12, where Page Down and Page Up scroll to what doesn't fit, such as the menu. It saves nothing, and prints your totals when you quit.

| While you | Keys |
|-|-|
| Listen | Space brings the next remark. |
| Write | Type codes such as `ra np xe` (ramen, no peanuts, extra egg), in any order, with spaces or commas between them. Leave a canceled seat blank. Enter, Tab, ↑ and ↓ move between seats, and a number jumps to one. Enter on the button sends the ticket. |
| Review | ↑ and ↓ choose a mistake, and Page Down and Page Up scroll its replay. ← and → turn to the right ticket and the whole talk. `n` brings the next table. |

Esc quits at any time.

A perfect ticket adds a seat, up to eight. A missed dietary request, or mistakes on more than one seat, takes one away, down to two. Otherwise the size stays.

## What's proved
The proofs are about the drill's state, and stop where it meets words, keys and the screen. They cover the calls that return, so they don't rule out a crash.

- A remark changes only the speaker's order, and in just the way that it asks. A copy is the other order as it stood at that moment. A table's orders are always what its remarks add up to.
- At every table, everyone orders, and nobody copies a diner who hasn't. Once a diner has asked for a dietary change, they never have a dish without it.
- Each line of the talk has the right speaker, and a nod at just the diner who's copied. Its wording is only tested.
- The order of a seat's items makes no difference. Turning typed text into those items is only tested.
- Sending a ticket marks each seat's line against that seat's order at this table. A ticket with a slip isn't marked, keeps its lines and costs nothing. What counts as a slip is only tested.
- Marking finds every wrong dish, missed change and unwanted change, and nothing else. A ticket has no mistakes exactly when it matches the orders. Its score counts dishes and changes separately. That no mistake is listed twice is only tested.
- Marking lists every missed dietary request before any other mistake, and the review opens on the first mistake. The verdict behind its headline is a missed dietary request whenever there is one. Which changes are dietary is only tested.
- Every mistake has a replay. It's the remark that states the right answer, then each copy that carried that answer to the seat, and no other remark.
- A remark is picked for the warning "This changed X's order, and not Y's" exactly when rule 8 in NOTES.md says so, and never for something that Y had since they first spoke.
- The review's next size follows the rule above, and the next table has that size.
- Each ticket that's marked is added to the shift's totals, once.

## What's only tested
- The diners' words are enough for a perfect ticket. A listener that shares no code with the drill reads the screen and plays from two seats to eight.
- Each invented remark changes its speaker's order, and there's always a copy with a change of mind after it.
- The review shows the mistakes in their proved order, each with its own replay and warning, and announces the proved size. Replays can be read in full on screens from 30 by 12 to 100 by 30.
- Every word of the talk can be read on screens from 20 by 6. From 30 by 12, no text is cut short but the program's title. A long line of codes scrolls sideways, and is read back whole.
- The ticket's screen gives nothing of the talk away. No typed character sends the ticket, and a refusal gives its reason.
- Each table is a new one, and comes from the seed.
- The picture puts each name by its seat number, and lights up the speaker and the diner who's nodded at.
- The keys, the rest of the screens, the printing of the totals, the options and the exit codes.

## What's checked as it runs
A remark has to name seats that are at the table, a ticket has to have a line for each seat, and an invented diner has to have something to choose from. Only a bug could break these, and the drill would then panic.

## Where things are
| In src/ | |
|-|-|
| menu, talk | The shorthand, and what each remark does to the orders |
| script, party | Inventing a table's requests, and putting them into words |
| ticket, marking, replay, difficulty | Reading a ticket, marking it, explaining its mistakes and sizing the next table |
| app | Where the trainee is in the drill |
| view, talk_screen, ticket_screen, review_screen, widgets | The screens and their keys |
| main | The options and the terminal |

NOTES.md has the rules, and the questions that the spec left open.
