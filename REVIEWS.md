# Reviews

## 2027-01-07, of 9fc746c

One small bug, in saving. None was found in the rules of play, strides, undo or replays. U, D, L and R are the arrows, and `>` is Shift-→.

### Bug: a move made just before Ctrl-Z isn't saved while the game is suspended
- **Input.** From a shell, run `tmp/main --save FILE` with a missing file. Press Enter and `RRgfRRg>>>`, and wait a second. Press `g`, which wins, and Ctrl-Z 0.1 s later.
- **Right answer.** Within a second, FILE has `best 1 RRgfRRgRRRRRRRRg`. README.md says that it's "all saved within a second of each change".
- **What it did.** Ten seconds later, FILE still had `play 1 RRgfRRg>>>` and no `best`, and a second game's menu showed yard 1 as "in play" and not won. When the suspended game was then killed by SIGKILL, the win was lost.
- **How far it goes.** With 0.4 s before the Ctrl-Z, the win was saved. It was also saved, late, after `fg`, `kill %1`, leaving the shell or closing the terminal.

### For the owner to decide
1. **The game won't start if its usual file is a link to another folder,** as a dotfile manager might make it. It exits 1 with "access is denied", after advice about package.stet that a player can't follow. Nothing is lost. A link given to `--save` works, and so does a linked dinner-gong folder.
2. **Two games in the same yard: the later save replaces the other's moves without a word.** Start both, press `RRgfRRg>>` and `q` in one, and then `D` and `q` in the other. Only `play 1 D` is left. This is as the ticket asked, and best wins are safe.
3. **If the file is removed during play, the other yards' games are lost,** though the game still has them, and `q` exits 0. Start from `play 1 RRgf` and `play 2 UUU`, remove the file, and press `R` and `q` in yard 1. `play 2` is gone. NOTES.md has this as a rule.

### What was tried
All of it was on the built program, in a terminal.
- **Play.** 56,000 keys over 282 runs, against a separate model of the rules: random moves, strides, undos and restarts mixed with the known wins, in all ten yards, with replays and with keys pressed in mid-rush. 4,700 screens' yards and ledgers matched, and so did the file after each `q`, Ctrl-C and SIGTERM.
- **The file.** Cut short, doubled, with odd numbers or a stride in a `best`; removed, spoiled and mended during play; behind links; with odd names and odd state folders; and too large to write.
- **Saving.** Ten games at once on one file, 60 kills around a save, a closed terminal, and held keys.
- **The terminal.** Sizes from 1 by 1 to 110 by 33, the mouse, a paste, arrows with other modifiers, and pipes in place of a terminal.
- **Size.** Ten yards of 10,000 steps load in 0.3 s and 54 MB, and ten of 100,000 in 2.6 s and 490 MB.

### What's called proved
README.md said that only undo drops a move, and that a best win is never dropped. The claims hold for one yard's game and for the record of wins, but not for the code that calls them. In a scratch copy, an undo that sometimes wiped every yard and every best win passed `stet prove`. The real game does no such thing. README.md now says which part is proved.
