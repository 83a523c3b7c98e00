# Remember the Table's Order

A memory drill for servers, in the terminal. Invented diners order noodles one at a time, copy each other ("The same as hers, but without peanuts"), change their minds and cancel. When the talk has gone, you type the kitchen ticket by seat, in the menu's shorthand. The drill marks dishes and changes separately, replays the remarks behind each mistake, and sizes the next table.

    stet build
    tmp/main                      # start with three seats
    tmp/main --seats 6 --seed 42  # start with six, and get the same table each time

It looks best on a terminal of 80 by 24 or more. Below 50 columns or 17 rows, the review shows one mistake at a time, and every replay can still be read at 30 by 12. It saves nothing, and prints your totals when you quit.

| While you | Keys |
|-|-|
| Listen | Space brings the next remark. |
| Write | Type codes such as `ra np xe` (ramen, no peanuts, extra egg), in any order, with spaces or commas between them. Leave a canceled seat blank. Enter, Tab, ↑ and ↓ move between seats, and a number jumps to one. Enter on the button sends the ticket. |
| Review | ↑ and ↓ choose a mistake, and Page Down and Page Up scroll its replay. ← and → turn to the right ticket and the whole talk. `n` brings the next table. |

Esc quits at any time.

A perfect ticket adds a seat, up to eight. A missed dietary request, or mistakes on more than one seat, takes one away, down to two. Otherwise the size stays.

## What's proved
- A remark changes only the speaker's order, and in just the way that it asks. A copy is the other order as it stood at that moment.
- The order of a seat's items makes no difference. Turning typed text into those items is only tested.
- Marking finds every wrong dish, missed change and unwanted change, and nothing else. A ticket has no mistakes exactly when it matches the orders.
- Marking lists every missed dietary request before any other mistake. Which changes are dietary is only tested.
- Given a ticket's mistakes, the next size follows the rule above.

## What's only tested
- The diners' words are enough for a perfect ticket. A listener that shares no code with the drill reads the screen and plays from two seats to eight.
- Every mistake has a replay, and the replayed remarks alone give the right answer.
- The invented remarks make sense, and nobody loses a dietary request that they made.
- The scores, the screens and the keys, including that the screen shows the mistakes in their proved order.

## Where things are
| In src/ | |
|-|-|
| menu, talk | The shorthand, and what each remark does to the orders |
| script, party | Inventing a table's requests, and putting them into words |
| ticket, marking, replay, difficulty | Reading a ticket, marking it, explaining its mistakes and sizing the next table |
| app | Where the trainee is in the drill |
| view, talk_screen, ticket_screen, review_screen, widgets | The screens and their keys |
| main | The options and the terminal |

NOTES.md has the rules, and the questions that the spec left open.
