# Reviews

## 2027-01-07, of 9fc746c

One small bug, in saving. None was found in the rules of play, strides, undo or replays. U, D, L and R are the arrows, and `>` is Shift-→.

### Bug: a move made just before Ctrl-Z isn't saved while the game is suspended
- **Input.** From a shell, run `tmp/main --save FILE` with a missing file. Press Enter and `RRgfRRg>>>`, and wait a second. Press `g`, which wins, and Ctrl-Z 0.1 s later.
- **Right answer.** Within a second, FILE has `best 1 RRgfRRgRRRRRRRRg`. README.md says that it's "all saved within a second of each change".
- **What it did.** Ten seconds later, FILE still had `play 1 RRgfRRg>>>` and no `best`, and a second game's menu showed yard 1 as "in play" and not won. When the suspended game was then killed by SIGKILL, the win was lost.
- **How far it goes.** With 0.4 s before the Ctrl-Z, the win was saved. It was also saved, late, after `fg`, `kill %1`, leaving the shell or closing the terminal.

### For the owner to decide
1. **The game won't start if its usual file is a link to another folder,** as a dotfile manager might make it. It exits 1 with "access is denied", after advice about package.stet that a player can't follow. Nothing is lost. A link given to `--save` works, and so does a linked dinner-gong folder.
2. **Two games in the same yard: the later save replaces the other's moves without a word.** Start both, press `RRgfRRg>>` and `q` in one, and then `D` and `q` in the other. Only `play 1 D` is left. This is as the ticket asked, and best wins are safe.
3. **If the file is removed during play, the other yards' games are lost,** though the game still has them, and `q` exits 0. Start from `play 1 RRgf` and `play 2 UUU`, remove the file, and press `R` and `q` in yard 1. `play 2` is gone. NOTES.md has this as a rule.

### What was tried
All of it was on the built program, in a terminal.
- **Play.** 56,000 keys over 282 runs, against a separate model of the rules: random moves, strides, undos and restarts mixed with the known wins, in all ten yards, with replays and with keys pressed in mid-rush. 4,700 screens' yards and ledgers matched, and so did the file after each `q`, Ctrl-C and SIGTERM.
- **The file.** Cut short, doubled, with odd numbers or a stride in a `best`; removed, spoiled and mended during play; behind links; with odd names and odd state folders; and too large to write.
- **Saving.** Ten games at once on one file, 60 kills around a save, a closed terminal, and held keys.
- **The terminal.** Sizes from 1 by 1 to 110 by 33, the mouse, a paste, arrows with other modifiers, and pipes in place of a terminal.
- **Size.** Ten yards of 10,000 steps load in 0.3 s and 54 MB, and ten of 100,000 in 2.6 s and 490 MB.

### What's called proved
README.md said that only undo drops a move, and that a best win is never dropped. The claims hold for one yard's game and for the record of wins, but not for the code that calls them. In a scratch copy, an undo that sometimes wiped every yard and every best win passed `stet prove`. The real game does no such thing. README.md now says which part is proved.

## 2027-01-07, of 26abe3e

This second review looked where the one above didn't. It found one more small bug in saving, and none on the screen or in the yards. The Ctrl-Z bug above is still there.

### Bug: SIGTERM loses the latest move if the terminal has stopped taking output
- **Input.** Run `tmp/main --save FILE` on a pseudo-terminal, with an empty file. Press Enter and `RRgfRRg>>>`, and wait a second. Stop the terminal's output, as a frozen window or link would, by `tcflow(TCOOFF)` or by filling its buffer. Press `g`, which wins, and send SIGTERM 0.1 s later.
- **Right answer.** FILE has `best 1 RRgfRRgRRRRRRRRg`. README.md says that progress is saved "within a second of each change, and as the game ends", and the disk was fine.
- **What it did.** It hung for 6 to 10 s, and then ended by the signal. FILE still had `play 1 RRgfRRg>>>` and no `best`, so the win was lost. It never said that progress wasn't saved.
- **How far it goes.** The signal has to come soon after the move: the win was lost at 0.45 s, and saved at 0.7 s. SIGHUP does the same. With no signal, or with `q`, Ctrl-C or a closed terminal in its place, the win was saved.

### For the owner to decide
1. **If the file is removed or emptied during play, and nothing changes afterwards, `q` exits 0 and writes nothing.** Win yard 1, wait a second, remove the file, and press `q`. The win is gone, though the game still had it. Item 3 above loses only games in play, but this loses best wins too.
2. **A terminal that has stopped taking output holds up every key after the first.** They count if it recovers, but are lost if it's closed or the game gets SIGTERM.
3. **Space doesn't skip a rush,** and nor do Tab, `v` or `x`, which have no use in a yard. NOTES.md says that any key but `e`, `h` and `?` does, so the note may just be too broad.
4. **Esc and a very quick second key are both dropped,** as if they were Alt and that key. So Esc and `q` 30 ms apart leave the player in the yard. At 60 ms, both work.

### What was tried
All but the search for shorter wins was on the built program, in a terminal.
- **The screen.** 22,900 keys in all ten yards, at five sizes from 80 by 24 to 200 by 60, against a separate model. After each key, the heading, the yard in letters or pictures, the earshot, the ledger, the legend, the news and the brief or hint all matched, and the rules weren't cut off. Colors weren't compared.
- **Par.** A full search of that model's rules found that par can't be beaten in yards 1 to 5, 7 and 8. Six other wins in par that it turned up each earned a ★ in the game. In yards 6, 9 and 10 it ran out of room, and only ruled out wins with under 5 noises.
- **The file.** Its folder removed, renamed or swapped during play, a backup put back during play, dangling and changed links, `..` after a link, a name of 255 bytes, a folder in its place, and a byte order mark. A save keeps the file's permissions, and leaves a hard link with the old contents. A named pipe in its place makes the game wait at the start. A file that the player may not write wasn't tried, since the review ran as root.
- **The terminal.** Other terminals' codes for keys, capitals, control keys, stray bytes, odd values of TERM, NO_COLOR, the menu in a small window, resizing in mid-rush and while suspended, hopping between screens while a save is due, and SIGINT and SIGQUIT.
