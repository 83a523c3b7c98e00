# Remember the Table's Order

A memory drill for servers, in the terminal. So far it shows the menu and its shorthand.
