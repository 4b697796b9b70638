# The Dinner Gong

A farmyard puzzle for the terminal. You're the new ranch cook, with a gong, a whistle, a rattling pail and a little feed. Teach the goats, geese and pigs what your noises mean, and stampede each kind into its own pen without ruining the hands' supper. There are ten yards, each with a par for the fewest noises.

    stet build
    tmp/main [--save FILE]

It needs a terminal of 80 by 24, and draws the animals as pictures from 110 by 33. Every yard is open from the start.

```
#############################################  Trust      gong whistle pail
### gs gs~~~ .  .  . %%% .  . ↓B↓ .  .  . ###  Gt1 goat  ♪ 0   ♪[3]? ♪ 0   *
### gs gs~~~ .  .  . %%% .  .  ↓  . Pg5 . ###  Gt2 goat  ♪ 0   ♪[3]? ♪ 0   *
############ .  .  . %%% .  .  ↓  .  . Pg6###  Gs3 goose ♪ 0   ♪ 0 ? ♪ 0   *
### . Gs3 @ Gt1Gt2 . %%% .  .  ↓  .  . \_/###  Gs4 goose ♪ 0   ♪ 0 ? ♪ 0
###Gs4 .  .  .  .  . =H= .  .  ↓ ############  Pg5 pig    [3]    0     0
############ . (O) . %%% .  .  ↓ [+] pg pg###  Pg6 pig    [3]    0     0
### gt gt|X| .  .  . %%% .  .  ↓ ### pg pg###  Bull
#############################################  [n] will follow  ? expects food
                                               ♪ in earshot  * in reach of feed
```

## How to play

| Key | What it does |
|-|-|
| arrows | Walk. Walking into a gate opens it |
| Shift and an arrow | Stride: up to three steps, which one `u` takes back |
| `g` `w` `p` | Sound the gong, whistle or pail, which carry 9, 5 and 3 steps |
| `f` | Throw a scoop of feed, for the animals within 2 steps of you |
| `s` | Shut the gates beside you |
| `u` `r` | Undo, restart |
| `e` `h` `?` | Show a noise's earshot, a hint, the rules |
| Enter, Esc, `q` | Go on after a win, choose a yard, quit |
| `v` on the menu | Replay that yard's best win: → plays a move, and ← takes one back |

- **Striding.** The first step is just the plain arrow's, and the stride ends there if it's refused, opens a gate or sets off the bull. After that you stop short of anything in the way, a shut gate or the bull's lane, but not an animal. Each step is an ordinary move, and a best win counts and replays them singly.
- **Learning.** An animal that hears a noise, and eats on your very next move, gains 3 trust in it, up to 9. If it doesn't eat, it loses 1.
- **Running.** An animal that hears the noise it trusts most runs at you. It closes its longer gap first, and never looks for a way round. Geese swim, and goats climb rocks.
- **Herds.** Three animals who touch are a herd, and a pig counts as two. A herd that answers your call can flatten a hedge or turn a treadmill, and any herd blocks the bull.
- **The bull** charges down his lane when he hears a noise or your move leaves you in it. His row in the ledger has ♪ under each noise that would reach him.

## Your progress

Every yard keeps its own game, with all that can be undone, and its best win: fewest noises, then fewest moves, then the earlier. A won yard starts afresh when you next enter it.

It's all saved within a second of each change, and as the game ends. The file is FILE with `--save FILE`, and otherwise dinner-gong/progress under XDG_STATE_HOME, or else under ~/.local/state.

    dinner-gong 1
    last 2
    best 1 RRgfRRgRRRRRRRRg
    play 2 DrUUUwgf

`last` is the yard last entered. U, D, L and R are the arrows, `^`, `V`, `<` and `>` are strides, which only a `play` line has, and other letters are their keys.

- **Two games may share a file.** Each writes only `last`, the yards that it has played since it last saved, and wins that are new or better.
- **If the file is bad or can't be read,** the game exits 1 without starting, and names the file and its first bad line. Mend or remove that line.
- **If a save fails,** play goes on, and the screen says "Not saved". It's tried again at each change and on quitting. If `q` leaves progress unsaved, the game says why and exits 1.

## What's proved

These hold for any yard and any moves:
- **Learning.** An animal hears just the noises that carry to it. Its trust changes only at the cook's move, and only in the noise that it has just heard: up if it gets feed, and down if it doesn't. It gets feed just when it's beside the cook, or 2 steps away with ground between that its kind can cross. So never through a fence, a hedge or a shut gate.
- **Running.** An animal moves only when it has just heard a noise that it trusts most, and only toward the cook. A rush goes on until no called animal has a step left to take, or the supper is ruined. Animals keep apart, only geese swim, only goats climb rocks, and none climbs a stile.
- **Gates.** Animals and the bull move one step at a time, never into a shut gate, and no gate shuts on them. Only the cook opens or shuts an ordinary gate. Mill gates rise just when a herd of called animals has one of its own on a treadmill, and then stay up. So nobody passes through a shut gate.
- **The ground.** Nothing else changes, except that a hedge falls under a called animal that runs into it. The supper, the fences and the pens stay where they are.
- **The cook** takes one step the way that she walks, if it's open ground or a stile and the bull isn't there. She opens just the gate that she walks into, and shuts just the empty, open gates beside her.
- **The bull** charges just when he has heard her noise, or her move leaves her in his lane, and he waits for the rush to end. He runs straight, turns round at the end of his lane, and stops for a herd.
- **Winning and losing.** Once everyone is still, a yard that isn't lost is won just when every animal is in its own kind's pen. It's lost just when someone runs into the supper, or the bull catches the cook or an animal outside a herd. No move changes a yard that's over.
- Every rush and every charge ends.
- A move is refused only if the way is blocked, there's no gate to shut, the feed is gone or it isn't her turn, and then it changes nothing. Only feeding uses feed, a scoop at a time, and only a call counts as a noise.
- **A stride** leaves the yard just as its steps would, pressed one by one. It has as many as the plain arrow would take before one was refused, opened a gate or set off the bull, but at least one and at most three. If the first is refused, it changes nothing.
- **Undo.** Each move, whole stride or restart remembers the yard that it was made in, and undo gives back the latest one. Only undo, and entering a yard that's won, drop any.
- **Coming back.** A yard at rest, and each one that undo goes back to, is just what its moves, strides and restarts lead to by the rules. Entering a yard leaves every yard's moves alone, except its own if it's won. So the same moves always give the same game. That the file gives back the same moves is only tested.
- **Best wins.** A best win's moves are single ones, never strides, and win its yard from the start, with the noises that it records. Once it's held, whether from play or from the file, it's never dropped, and is replaced just when it's compared with a win of fewer noises, or of as many and fewer moves. That each win of yours is compared with it, and that a save starts from what's in the file, are only tested.
- **A scoop's news** picks one of its four sentences for each animal that was expecting food, and none for any other. The one that it picks is true of whether the animal ate, and of what became of its trust. Putting that into words and on the screen is only tested.

The proofs stop at the rules of play, undo, the games and wins in memory, and that choice of sentence. They say nothing about the keys, the screen or the disk, and they don't rule out a panic. src/promises.stet and src/outcome.stet have most of the terms that they're stated in.

## What's only tested

- That every yard can be won in par. Par is the best known, and you may beat it.
- Who steps first in a crowd. It's proved that the step chosen for an animal closes its longer gap if it can, and enters a hedge only with a herd of called animals. That the rush then takes those steps, nearest animal first, is tested against a plain model.
- That skipping a rush or a charge with a key gives the same yard as watching it. The rules for running, gates and the bull are proved of each step.
- That a map becomes the yard that it shows.
- That each key makes its own move, that a move made during a rush can be undone, that a restart goes back to the start, and the menu's scores and "in play". That a win counts if you leave during its last rush, and that the menu's ending waits for all ten yards.
- That Shift with an arrow strides in a yard, and does nothing on the menu or in a replay. That a stride arrives at once with its first step's news, and that a best win counts every one of its steps.
- The file: that it reads back as it was written, which lines are bad, and that a bad file is never overwritten. That a save comes in time, keeps another game's progress, and is whole after a simulated kill, power cut or disk fault.
- That a replay shows what play showed, and changes nothing that's kept. That "Not saved" hides nothing.
- That the bull's row marks just the noises that he would hear, and gives way before any animal's in a short terminal.
- That the rules under `?` give the numbers that the game plays by, and fit with everything else at 80 by 24 and 110 by 33.
- The screen: that every animal's trust is shown in any terminal from 28 by 7, that the ledger's marks are true, that no two things in the yard look alike without color, the earshot, the legend and the news. Of the colors, only that nothing in the yard has the color of its own background, that only the bull and his lane are on red, and that earshot changes them.

## What's checked at run time

As each yard is set up: that nobody starts inside a gate or a fence or on another's spot, though the cook may share one with an animal, and that the animals aren't all home already.
