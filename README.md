# forcewin
Looks for a win by an unbroken chain of threats, in a game of making lines. So far it reads a
position and draws it.
