# Notes

## Open questions
- **What counts as a dietary request?** The spec doesn't say. Here it's one of four changes that the menu marks as dietary: no peanuts, no shellfish, gluten-free and vegetarian. It counts as one for a diner who copied it, too.
- **Does "any item order" cover seats?** Here it covers both: the seats can be filled in any order, and so can the codes on a seat.
- **Should the table's size last from one run to the next?** Here it doesn't, and nothing is saved.
- **What if a mistake could be a mix-up, or just a forgotten change of mind?** The spec doesn't ask for the warning about mix-ups. Here it's left out whenever the diner once had what was typed (rule 8), so a real mix-up can go without one. The replay is shown either way.
- **Should the warning cover a dish that came by a second copy?** If Y copies X, X later says "the same as Z's", and I give Y that dish too, there's no warning, since X never named the dish (rule 8). The alternative is to warn of any remark that left X with what I typed.
- **May a diner ask for a dietary change that they've already waved away?** At about one table in 200, a diner says "peanuts are fine" of a copied order, and later "without peanuts. I'm allergic", or the like. Here the later remark counts, as any change of mind does. The alternative is never to invent this, which would change some seeds' tables.

## Rules that must always hold
1. **A copy is the order as it stood.** "The same as hers" gives me what she had at that moment, and whatever either of us says later changes only the speaker's order.
2. **The order that I type things in never matters.**
3. **I'm marked for exactly what I got wrong.** Dishes and changes are compared separately, so a wrong dish doesn't cost me the changes that I remembered.
4. **A missed dietary request is always reported first.**
5. **Every error comes with the remark behind it,** in the words that I heard.
6. **The drill is fair.** What the diners say is enough to write a perfect ticket, and none of it is on the screen while I type.
7. **The next table follows how I did.** It only grows after a perfect ticket, and always has 2 to 8 seats.
8. **I'm only told that I mixed up two diners if the talk bears it out.** "This changed X's order, and not Y's" appears exactly when one of them had copied the other, X then asked for just what I typed for Y, and Y never had that since they first spoke. It quotes the latest such remark. A dish counts if X named it, and a blank if X canceled. A change counts if X added it or took it back, even in the copy itself.

## Other rules
- A diner's second order, or second copy, replaces all of their first. A switch of dish keeps their changes. They say which they mean.
- A diner never gives up a dietary request that they made themselves, and repeats it if they order again, unless they copy an order that has it. One that they only copied, they may drop.
- A table of n seats makes n + n/2 + 1 remarks, rounded down. Diners order in no fixed seat order. There's always a copy with a change of mind after it, and somebody always eats.
- The talk has no time limit, and there's no going back to an earlier remark.
- A code that isn't on the menu, or a second dish on a seat, stops the ticket from being sent and costs nothing. The reason is shown by that seat. A change that's typed twice counts once. Changes with no dish can be sent, and are marked.
- Space doesn't press the button that sends the ticket. Letters work in capitals too.
- The same seed gives the same later tables only while their sizes are the same.
- Every seat counts as one dish in the score, even a canceled one. A change counts if it was wanted or typed.
- A dietary change that a diner didn't want is an ordinary mistake. After the missed dietary requests, mistakes are listed by seat.
- The exit code is 0 after Esc, 130 after Ctrl-C, 1 with no terminal and 2 for a wrong option.
