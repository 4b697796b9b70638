# Notes

## Rules that must always hold
1. An animal learns only from a sound that it was close enough to hear, and food that it actually got. A sound that brings it nothing fades.
2. An animal runs only to the sound that it trusts most.
3. I can always see every animal's trust in every sound, as whole numbers. The bull's row never pushes one off the screen.
4. No animal ever passes through a shut gate, not even the bull. Only I open an ordinary gate, and only a herd on a treadmill raises a mill gate.
5. I win just when every animal is in its own pen, and never with the supper ruined.
6. Every yard can be won with the feed that it gives me.
7. The supper, the fences and the pens stay where they are. Only gates and hedges ever change.
8. I walk a step at a time, on open ground or a stile, and only work the gates beside me. A stride leaves the yard just as the same steps would, pressed one by one.
9. I can take back any move, and one `u` takes back exactly one stride, move or restart.
10. The screen tells me the truth. Each key does what it says, and an open gate never looks shut. The ledger's marks match what each animal trusts, can hear and can reach, and what the bull would hear. The news of a scoop is true of every animal that was expecting food.
11. A yard that I come back to plays and undoes exactly as if I had never left, unless I had won it. A lost one still says how it was lost.
12. A best win really wins its yard by the rules, and only a better one replaces it.
13. A replay changes nothing that's kept.
14. A bad file is never overwritten, and a crash never leaves half a save.
15. A game whose file has gone missing or empty writes all of its progress back, or says that it couldn't.
16. A move that the game has taken is saved before it's suspended or ends by SIGTERM or SIGHUP, if the file can be written.

## Other rules

### In a yard
- The cook can share a spot with an animal, so a herd never traps her.
- Opening a gate takes a whole move. A refused move, such as walking into a fence, isn't a move, so feed still counts after it.
- A stride stops short of every spot in the bull's lane, even one where a herd would shield the cook. If its first step sets him off, it ends there, even if a herd stops him. One whose first step leaves the lane goes on.
- An animal follows any noise that ties for its highest trust. A noise fades before the next one is answered, so the ledger's brackets, which show what each animal will follow next, count a trust with a `?` as 1 less.
- When an animal's two gaps to the cook are equal, it tries left or right first. The nearest animal steps first, and in a tie the one with the lower number.
- A pen doesn't hold an animal, which still comes when it's called, unless a gate or a fence stops it. A pen's gate needn't be shut to win.
- A herd's members touch at a side or a corner, directly or through each other, and kinds can mix. At a hedge or a treadmill, only those who answered the call count. One of them turns a treadmill whether it steps onto it or starts there.
- The bull turns round at anything that isn't open ground. He stays put, still facing them, in front of a herd, whether it has just run there or was only standing. He charges at most once for each move, so if he turns round to face the cook, he waits a move. His charge can lose the yard even on the move that pens the last animal.

### Wins and restarts
- A win counts as soon as its last move is pressed, and still counts if that move is undone.
- A restart can be undone, even one that follows a win, so a `play` line may pass through a win. One that changes nothing doesn't count, so a win after `RLr` has the `RL` among its moves.
- "In play" goes by how the yard stands. One that was restarted, or walked back to its start, isn't in play, but its moves are kept and can be undone.

### Keys and the screen
- A key that's pressed during a rush or a charge skips to the end of it, and then counts as usual, so a noise is heard from where the bull stops. One with no other use only skips, as Alt and a letter does. But `e`, `h`, `?`, Ctrl-L and Ctrl-Z let it run on, as do the mouse and a paste.
- Esc with a very quick second key is read as Alt and that key.
- In a replay, → and ← skip a rush as a move and undo do, and ← leaves no news. Keys that do nothing there let it run on. The menu comes back with the replayed yard selected.
- The news of a scoop names each animal that was expecting food, once: first those who gained trust, then those who ate but were already at 9, those who lost trust, and those who got nothing and stayed at 0. After any other move, it leaves out those who stayed at 0. The news of a loss replaces that of any move.
- In a terminal smaller than 80 by 24, only the trust ledger is shown, and the keys still work. The ledger's numbers need 28 columns, and a row for the heading and for each animal, which is 7 at most.
- The bull's row in the ledger needs one more row. It goes by where he is now, as an animal's does, so it changes as he charges.

### The file
- Entering a yard is a change to save, unless it's already the one last entered. A refused move isn't, and nor is an undo or a restart that does nothing.
- A line of the file has single spaces and a plain number. A blank line, a carriage return or a yard such as "01" is malformed. A file needn't end in a newline, or have a `last` line, and without one the menu opens on yard 1.
- An empty XDG_STATE_HOME or HOME counts as unset. With neither, and no `--save`, a save has nowhere to go.
- When two games share a file, the later save decides `last`, and the moves of a yard that both have played. If their wins tie, the one that's already in the file stays. A save fails if the other game holds the file for over half a second, or for over 3 seconds when this one is ending or being suspended.
- What's written back to a missing or empty file is what this game loaded or played, without what another game has saved since. If the game can't even look at the file as it ends, that's a failed save.
- A link is judged at each load and save, by where its chain ends. Both the folder under XDG_STATE_HOME and the one under HOME count as the game's, and a link can't lead from one to the other. One that leaves the folder and comes back is followed if it goes through the folder as those settings write it, or ends in the name of a file that's in the folder.

### Suspending and ending
- Ctrl-Z and SIGTSTP save as ending does, which writes back a missing or empty file too. On a frozen terminal SIGTSTP saves at once, but suspends only when the terminal recovers. Keys that arrive along with Ctrl-Z, but after it, are dropped. SIGSTOP and SIGKILL give no chance to save.
- If Ctrl-C or a signal leaves progress unsaved, the game says why, as after `q`, but ends as that key or signal always does.
