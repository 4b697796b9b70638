# Notes

## Open questions about the spec
- **What about a link that leaves the game's folder and comes back by another link?** The ticket wants working links kept, but the game can't look outside its folder without the runtime printing its paragraph. So such a link is followed if it goes through the folder as XDG_STATE_HOME or HOME writes it, or ends in the name of a file that's in the folder. Any other gets the one line. The paragraph still comes if such a link turns out not to come back, or if `--save` names a link to a refused link.

## Rules that must always hold
1. An animal learns only from a sound that it was close enough to hear, and food that it actually got. A sound that brings it nothing fades.
2. An animal runs only to the sound that it trusts most.
3. I can always see every animal's trust in every sound, as whole numbers.
4. No animal ever passes through a shut gate, not even the bull. Only I open an ordinary gate, and only a herd on a treadmill raises a mill gate.
5. I win just when every animal is in its own pen, and never with the supper ruined.
6. Every yard can be won with the feed that it gives me, and I can take back any move.
7. The supper, the fences and the pens stay where they are. Only gates and hedges ever change.
8. I walk a step at a time, on open ground or a stile, and only work the gates beside me.
9. The screen tells me the truth: each key does what it says, the ledger's marks match what each animal trusts, can hear and can reach, and an open gate never looks shut.
10. The news of a scoop tells the truth about every animal that was expecting food.
11. The bull's row has ♪ under a noise just when he would hear it, and never pushes an animal's trust off the screen.
12. A yard that I come back to plays and undoes exactly as if I had never left, unless I had won it.
13. A best win really wins its yard by the rules, and only a better one replaces it.
14. A bad file is never overwritten, and a crash never leaves half a save.
15. A replay changes nothing that's kept.
16. A stride leaves the yard just as the same steps would, pressed one by one.
17. One `u` takes back exactly one stride, move or restart.
18. A game whose file has gone missing or empty writes all of its progress back, or says that it couldn't.
19. A move that the game has taken is saved before it's suspended or ends by SIGTERM or SIGHUP, if the file can be written.

## Other rules
- The cook can share a spot with an animal, so a herd never traps her.
- Walking into a shut gate opens it, and takes the move. A gate can't be shut on an animal.
- A stride stops short of every spot in the bull's lane, even one where a herd would shield the cook. If its first step sets him off, it ends there, even if a herd stops him. One whose first step leaves the lane goes on.
- An animal follows any noise that ties for its highest trust, if that's above 0.
- A noise fades before the next one is answered. The ledger's brackets allow for that: they show what each animal will follow next, counting a trust with a `?` as 1 less.
- Food counts only on the very next move after a noise. A refused move, such as walking into a fence, isn't a move, so feed still counts after it.
- When an animal's two gaps to the cook are equal, it tries left or right first. The nearest animal steps first, and in a tie the one with the lower number.
- A pen doesn't hold an animal. It still comes when it's called, unless a gate or a fence stops it.
- A herd is a group whose members touch at a side or a corner, directly or through each other. Kinds can mix. At a hedge, only animals who answered the call count.
- A treadmill turns when a called animal is on it and in a herd of called animals, whether it steps onto it or starts there. Every mill gate then stays up for good.
- The bull charges after the rush has ended. He turns round at anything that isn't open ground, and stays put, still facing them, in front of a herd, whether it has just run there or was only standing.
- The bull charges at most once for each move. So if he turns round to face the cook, he waits a move.
- A pen's gate needn't be shut to win.
- The yard is lost if the bull reaches the supper, the cook or an animal that isn't in a herd, even on the move that pens the last animal.
- The news of a scoop names each animal that was expecting food, once: first those who gained trust, then those who ate but were already at 9, those who lost trust, and those who got nothing and stayed at 0. After any other move, it leaves out those who stayed at 0. The news of a loss replaces a scoop's, as it does any move's.
- A key that's pressed during a rush or a charge skips to the end of it, and then counts as usual. One with no other use, such as Space or Alt and a letter, only skips. But `e`, `h`, `?`, Ctrl-L and Ctrl-Z let it run on, as do the mouse and a paste.
- Esc with a very quick second key is read as Alt and that key.
- In a terminal smaller than 80 by 24, only the trust ledger is shown, and the keys still work. The ledger's numbers need 28 columns, and a row for the heading and for each animal, which is 7 at most. The bull's row needs one more, and gives way before any animal's.
- The bull's row goes by where he is now, as an animal's does, so it changes as he charges. A noise that's made during a charge skips to the end of it, so it's heard from where he stops.
- A restart can be undone, even one that follows a win, so a `play` line may pass through a win.
- A restart that changes nothing doesn't begin a best win afresh, so a win after `RLr` counts the `RL` among its moves.
- A win counts as soon as its last move is pressed, and still counts if that move is undone.
- "In play" goes by how the yard stands. One that was restarted, or walked back to its start, isn't in play, but its moves are kept and can be undone.
- A lost yard that I come back to still says how it was lost.
- In a replay, → and ← skip a rush as a move and undo do, and ← leaves no news. Keys that do nothing there let it run on. The menu comes back with the replayed yard selected.
- Entering a yard is a change to save, unless it's already the one last entered. A refused move isn't, and nor is an undo or a restart that does nothing.
- When two games share a file, each save writes as `last` the yard that its own game last entered.
- If two games' wins tie, the one that's already in the file stays.
- When two games play one yard, the later save's moves stay.
- What's written back to a missing or empty file is what this game loaded or played, without what another game has saved since. If the game can't even look at the file as it ends, that's a failed save.
- A link is judged at each load and save, by where its chain ends. Both the folder under XDG_STATE_HOME and the one under HOME count as the game's, and a link can't lead from one to the other.
- A line of the file has single spaces and a plain number. A blank line, a carriage return or a yard such as "01" is malformed, and so is a `best` line with a stride.
- A file needn't have a `last` line, or a newline at its end. With no `last`, the menu opens on yard 1.
- An empty XDG_STATE_HOME or HOME counts as unset. With neither, and no `--save`, a save has nowhere to go.
- A save fails if another game holds the file for over half a second, or for over 3 seconds when this one is ending or being suspended.
- SIGTSTP does what Ctrl-Z does, so on a frozen terminal it saves at once, but suspends only when the terminal recovers. SIGSTOP and SIGKILL give no chance to save.
- Suspending also tries a failed save again, and writes back a missing or empty file. Keys that arrive along with Ctrl-Z, but after it, are dropped.
- If Ctrl-C or a signal leaves progress unsaved, the game says why, as after `q`, but ends as that key or signal always does.
