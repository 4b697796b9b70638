# The Dinner Gong

A farmyard puzzle for the terminal. You're the new ranch cook, with a gong, a whistle, a rattling pail and a little feed. Teach the goats, geese and pigs what your noises mean, and stampede each kind into its own pen without ruining the hands' supper. There are ten yards, each with a par for the fewest noises.

    stet build
    tmp/main

It needs a terminal of 80 by 24, and draws the animals as pictures from 110 by 33. It saves nothing, and every yard is open from the start.

```
#############################################  Trust      gong whistle pail
### gs gs~~~ .  .  . %%% .  . ↓B↓ .  .  . ###  Gt1 goat  ♪ 0   ♪[3]? ♪ 0   *
### gs gs~~~ .  .  . %%% .  .  ↓  . Pg5 . ###  Gt2 goat  ♪ 0   ♪[3]? ♪ 0   *
############ .  .  . %%% .  .  ↓  .  . Pg6###  Gs3 goose ♪ 0   ♪ 0 ? ♪ 0   *
### . Gs3 @ Gt1Gt2 . %%% .  .  ↓  .  . \_/###  Gs4 goose ♪ 0   ♪ 0 ? ♪ 0
###Gs4 .  .  .  .  . =H= .  .  ↓ ############  Pg5 pig    [3]    0     0
############ . (O) . %%% .  .  ↓ [+] pg pg###  Pg6 pig    [3]    0     0
### gt gt|X| .  .  . %%% .  .  ↓ ### pg pg###  [n] follows it  ? expects food
#############################################  ♪ in earshot  * in reach of feed
```

## How to play

| Key | What it does |
|-|-|
| arrows | Walk. Walking into a gate opens it |
| `g` `w` `p` | Sound the gong, whistle or pail, which carry 9, 5 and 3 steps |
| `f` | Throw a scoop of feed, for the animals within 2 steps of you |
| `s` | Shut the gates beside you |
| `u` `r` | Undo, restart |
| `e` `h` `?` | Show a noise's earshot, a hint, the rules |
| Enter, Esc, `q` | Go on after a win, choose a yard, quit |

- **Learning.** An animal that hears a noise, and eats on your very next move, gains 3 trust in it, up to 9. If it doesn't eat, it loses 1.
- **Running.** An animal that hears the noise it trusts most runs at you. It closes its longer gap first, and never looks for a way round. Geese swim, and goats climb rocks.
- **Herds.** Three animals who touch are a herd, and a pig counts as two. A herd can flatten a hedge, turn a treadmill or block the bull.
- **The bull** charges down his lane when he hears a noise or you stand in it.

## What's proved

These hold for any yard and any moves:
- An animal hears just the noises that carry to it. Its trust changes only in the noise that it has just heard: up if it gets feed, and down if it doesn't. Feed never reaches it from over 2 steps away, or through a fence, a hedge or a shut gate.
- An animal moves only when it has just heard a noise that it trusts most, and only toward the cook.
- Animals and the bull move one step at a time, and are never in a shut gate. So none passes through one.
- A yard is only won with every animal in its own kind's pen, and play doesn't go on once a rush or a charge ends with them all there. Running into the supper loses the yard, and no move changes a yard that's lost.
- A refused move changes nothing, and only feeding uses feed, a scoop at a time.

## What's only tested

- That every yard can be won in par. Par is the best known, and you may beat it.
- That a called animal does run, which way it goes, that animals keep apart and that every rush ends. Likewise that an animal 2 steps away does get its feed.
- Herds, hedges, treadmills, ponds, rocks, and when the bull charges.
- Undo, the keys and the screen, including that every animal's trust is always shown.

That nobody starts inside a gate or a fence is checked at run time, as each yard is set up.
