# The Dinner Gong

The Dinner Gong is a farmyard puzzle that you play in a terminal. You're the new ranch cook, with a gong, a whistle, a rattling pail and a little feed. You teach the goats, geese and pigs what your noises mean, and then stampede each kind into its own pen without ruining the ranch hands' supper. There are ten yards, all open from the start, and each has a par for the fewest noises.

## A first game

Build the game, and start it in a terminal of at least 80 by 24. From 110 by 33, it draws the animals as pictures. This example keeps its progress in a new file, and without `--save` the game uses its usual one.

    stet build
    tmp/main --save tmp/example

These keys win yard 1:

1. Press Enter to leave the menu for the first yard.
2. Press → twice, to stand near both goats.
3. Press `g` to sound the gong, and then `f` to feed them. They now trust the gong.
4. Press → twice and then `g`, which lines them up with the gap in their pen.
5. Press → eight times and then `g`, which calls them in.

The game says "Everybody's home, and supper is safe! That took 3 noises, which is par."

To reach the picture below, press Esc for the menu, ↓ nine times and Enter for yard 10, and then ← and `w`. The goats run to your whistle.

```
#############################################  Trust      gong whistle pail
### gs gs~~~ .  .  . %%% .  . ↓B↓ .  .  . ###  Gt1 goat  ♪ 0   ♪[3]? ♪ 0   *
### gs gs~~~ .  .  . %%% .  .  ↓  . Pg5 . ###  Gt2 goat  ♪ 0   ♪[3]? ♪ 0   *
############ .  .  . %%% .  .  ↓  .  . Pg6###  Gs3 goose ♪ 0   ♪ 0 ? ♪ 0   *
### . Gs3 @ Gt1Gt2 . %%% .  .  ↓  .  . \_/###  Gs4 goose ♪ 0   ♪ 0 ? ♪ 0
###Gs4 .  .  .  .  . =H= .  .  ↓ ############  Pg5 pig    [3]    0     0
############ . (O) . %%% .  .  ↓ [+] pg pg###  Pg6 pig    [3]    0     0
### gt gt|X| .  .  . %%% .  .  ↓ ### pg pg###  Bull
#############################################  [n] will follow  ? expects food
                                               ♪ in earshot  * in reach of feed
```

You are the `@`. `Gt`, `Gs` and `Pg` are the goats, geese and pigs, and their pens have the same letters in lower case. `↓B↓` is the bull, and the arrows mark his lane. The game names the rest in a legend below the yard. The table on the right is the ledger, which shows how much each animal trusts each noise.

## How to play

You win a yard when every animal is in its own kind's pen. You lose it if anyone runs into the supper, or if the bull catches you or an animal that isn't in a herd. Any move can be undone, even one that loses.

| Key | What it does |
|-|-|
| arrows | Walk. Walking into a gate opens it |
| Shift and an arrow | Stride: up to three steps, which one `u` takes back |
| `g` `w` `p` | Sound the gong, whistle or pail, which carry 9, 5 and 3 steps |
| `f` | Throw a scoop of feed, for the animals within 2 steps of you |
| `s` | Shut the gates beside you |
| `u` `r` | Undo, restart |
| Space, or any unused key | Skip to the end of a rush or a charge |
| `e` `h` `?` | Show a noise's earshot, a hint, the rules |
| Enter, Esc, `q` | Go on after a win, choose a yard, quit |
| `v` on the menu | Replay that yard's best win: → plays a move, and ← takes one back |

- **Striding.** The first step is just the plain arrow's, and the stride ends there if it's refused, opens a gate or sets off the bull. After that you stop short of anything in the way, a shut gate or the bull's lane, but not an animal. Each step is an ordinary move, and a best win counts and replays them singly.
- **Learning.** An animal that hears a noise, and eats on your very next move, gains 3 trust in it, up to 9. If it doesn't eat, it loses 1.
- **Running.** An animal that hears the noise it trusts most runs at you. It closes its longer gap first, and never looks for a way round. Geese swim, and goats climb rocks.
- **Herds.** Three animals who touch are a herd, and a pig counts as two. A herd that answers your call can flatten a hedge or turn a treadmill, and any herd blocks the bull.
- **The bull** charges down his lane when he hears a noise or your move leaves you in it. His row in the ledger has ♪ under each noise that would reach him.

## Your progress

Every yard keeps its own game, with all that can be undone, and its best win: fewest noises, then fewest moves, then the earlier. A won yard starts afresh when you next enter it.

All of that is saved within a second of each change, before Ctrl-Z suspends the game, and as the game ends. The file is FILE with `--save FILE`, and otherwise dinner-gong/progress under XDG_STATE_HOME, or else under ~/.local/state.

    dinner-gong 1
    last 2
    best 1 RRgfRRgRRRRRRRRg
    play 2 DrUUUwgf

`last` is the yard last entered. U, D, L and R are the arrows, `^`, `V`, `<` and `>` are strides, which only a `play` line has, and other letters are their keys.

- **Two games may share a file.** Each writes only `last`, the yards that it has played since it last saved, and wins that are new or better.
- **If the file is removed or emptied during play,** the next save, or the game's ending, writes back all that the game has. So to start afresh, remove the file while no game is running.
- **If the file is bad or can't be read,** the game exits 1 without starting, and names the file and its first bad line. Mend or remove that line.
- **A link in the dinner-gong folder can't lead out of it.** The game says so and exits 1, even if the link is given to `--save`. Give `--save` the file that it leads to instead. The folder itself may be a link, and so may a FILE that's anywhere else. A link that leaves the folder and comes back by another link may be refused, and a roundabout link may bring a longer message.
- **If a save fails,** play goes on, and the screen says "Not saved". It's tried again at each change, on suspending and on quitting. If `q` leaves progress unsaved, the game says why and exits 1.
- **If the terminal stops taking output,** SIGTERM or SIGHUP still saves every move that the game has taken, and ends it within about 12 seconds. But on a frozen terminal the game may take only the first key that's pressed. Further keys wait until it recovers, and are lost if the game ends first.

## What's proved

These hold for any yard and any moves. An animal is *called* when it has just heard a noise that it trusts most, and that trust is above 0.

- **Learning.** An animal hears just the noises that carry to it. Its trust changes only at your move, and only in the noise that it has just heard: up 3 if it gets feed, and down 1 if it doesn't, within 0 to 9.
- **Feed** reaches an animal just when it's beside you, or 2 steps away with ground between that it can cross. So it never goes through a fence, a hedge or a shut gate.
- **Running.** Only a called animal moves, and only toward you. A rush goes on until none has a step left to take, or the supper is ruined. No two animals share a spot, only geese swim, only goats climb rocks, and none climbs a stile.
- **Gates.** Nobody passes through a shut gate, and no gate shuts on anyone. Only you open or shut an ordinary gate. Mill gates rise just when a herd of called animals has a member on a treadmill, and then stay up.
- **The ground.** Apart from gates, only hedges change: one falls when a called animal runs into it. That it takes a herd is only partly proved (see "Crowds" below).
- **Your moves.** A walk takes you one step, onto open ground or a stile where the bull isn't, or else opens the gate in your way. Shutting gates shuts just the empty, open ones beside you. Only feeding uses feed, a scoop at a time, and only the gong, whistle and pail count as noises.
- **Refusals.** A move is refused just when the way is blocked, there's no gate to shut, the feed is gone, or the yard is won or lost. It then changes nothing.
- **The bull** charges just when he hears your noise, or your move leaves you in his lane. He waits for the rush to end, runs straight, turns round at the end of his lane, and stops for a herd. Every rush and every charge ends.
- **Winning and losing.** You lose just when an animal or the bull runs into the supper, or the bull catches you or an animal outside a herd. Otherwise, once everyone is still, you win just when every animal is in its own kind's pen.
- **A stride** leaves the yard just as its steps would, pressed one by one. It ends at its first step if that's refused, opens a gate or sets off the bull. Otherwise it takes three, or stops just short of a step that would do one of those.
- **Undo** takes a yard back to just before its latest move, whole stride or restart. No move, stride or restart drops an earlier one.
- **Coming back.** The same moves always give the same yard, with the same things to undo. Entering a yard keeps every yard's moves, except its own if it's won.
- **Best wins.** A best win really wins its yard from the start, in single moves and with the noises that it records. When another win is compared with it, it's replaced just if that one has fewer noises, or as many and fewer moves.
- **A scoop's news** has a verdict for each animal that was expecting food, and for no other: it gained trust, ate but was already at 9, lost trust, or got nothing and stayed at 0. That verdict is true.

**Where the proofs stop.** They cover the rules, but not the keys, the screen and its words, or the file, and they don't rule out a crash. Nor do they cover all of the code between a key and these rules. So it's only tested that one `u` undoes once, that it leaves other yards alone, that each win of yours is compared with your best, and that nothing else wipes a best win.

src/promises.stet and src/outcome.stet have most of the terms that the proofs are stated in.

## What's only tested

Tests check the following on chosen or generated cases, but no proof covers them.

- **The yards.** Each map becomes the yard that it shows, and every yard can be won in par. Par is the best score that's known, so you may beat it.
- **Crowds.** It's proved that the step chosen for an animal closes its longer gap if it can, and enters a hedge only with a herd of called animals. A test against a plain model checks that the rush then takes those steps, nearest animal first.
- **Skipping.** The right keys skip a rush or a charge, and skipping one gives the same yard as watching it. The rules for running, gates and the bull are proved of each step.
- **The keys.** Each key makes its own move, a move that's made during a rush can be undone, and a restart goes back to the start.
- **Striding.** Shift with an arrow strides in a yard, and does nothing on the menu or in a replay. A stride arrives at once, with its first step's news, and a best win counts every one of its steps.
- **The menu.** It shows the right scores, and says which yards are in play. A win counts even if you leave during its last rush, and the ending waits until all ten yards are won.
- **Replays.** A replay shows what play showed, and changes nothing that's kept.
- **The file.** It reads back as it was written, its bad lines are found, and a bad file is never overwritten. The right links are followed, and a link that plainly leads out of the game's folder gets one line of advice.
- **Saving.** A save comes in time, starts from what's in the file and keeps another game's progress. It writes everything back to a missing or empty file, and is whole after a simulated kill, power cut or disk fault. Progress is saved before the game is suspended or ends, even on a frozen terminal.
- **The ledger.** Every animal's trust is shown in any terminal from 28 by 7, and the marks beside it are true. The bull's row marks just the noises that he would hear, and gives way before any animal's in a short terminal.
- **The rest of the screen.** The earshot, the legend and the news are right, and "Not saved" hides nothing. The rules under `?` give the numbers that the game plays by, and fit with everything else at 80 by 24 and 110 by 33.
- **Colors.** No two things in the yard look alike without color. Nothing there has the color of its own background, only the bull and his lane are on red, and showing earshot changes the colors. Nothing else about them is tested.

## What's checked at run time

As each yard is set up, the game checks that nobody starts inside a shut gate or a fence or on another's spot, though the cook may share one with an animal. It also checks that the animals aren't all home already.
