# Notes

## Open questions about the spec
- **Does a herd have to be rushing to block the bull?** The spec says "a rushing herd", but here one that's only standing there blocks him too, and the ninth yard's hint relies on it. Counting only called animals, as a hedge does, would mean reworking that yard.
- **Should a bull who turns round to face the cook charge again at once?** He waits, so she has one move to leave his lane. Otherwise a noise made behind him could lose the yard.
- **Should an animal answer a second noise by the trust that it had before the first one faded?** It goes by the faded trust, so the ledger's brackets aren't always on just the highest numbers. The alternative would let a trust of 1 answer twice running, and could change the pars.
- **Should the keys work in a terminal that's too small to show the yard?** They do, so a player can move, win or lose unseen. The alternative is to pause until there's room.
- **What if two sounds tie for an animal's highest trust?** It follows either. An animal that trusts nothing follows nothing.
- **What is "just before food"?** Feeding has to be the cook's very next move. Any other move, even a step, means that the sound brought nothing.
- **Does a pen's gate have to be shut to win?** No. Every animal only has to stand in its own kind's pen once the dust settles.
- **Is progress kept between runs?** No. The spec asks for no files, so every yard is open from the start.

## Rules that must always hold
1. An animal learns only from a sound that it was close enough to hear, and food that it actually got. A sound that brings it nothing fades.
2. An animal runs only to the sound that it trusts most.
3. I can always see every animal's trust in every sound, as whole numbers.
4. No animal ever passes through a shut gate, not even the bull. Only I open an ordinary gate, and only a herd on a treadmill raises a mill gate.
5. I win just when every animal is in its own pen, and never with the supper ruined.
6. Every yard can be won with the feed that it gives me, and I can take back any move.
7. The supper, the fences and the pens stay where they are. Only gates and hedges ever change.
8. I walk a step at a time, on open ground or a stile, and only work the gates beside me.
9. The screen tells me the truth: each key does what it says, the ledger's marks match what each animal trusts, can hear and can reach, and an open gate never looks shut.

## Other rules
- The cook can share a spot with an animal, so a herd never traps her.
- Walking into a shut gate opens it, and takes the move. A gate can't be shut on an animal.
- A second noise first settles the one before it. The ledger's brackets allow for that: they show what each animal will follow next, counting a trust with a `?` as 1 less.
- A refused move, such as walking into a fence, isn't a move, so feed still counts after it.
- When an animal's two gaps to the cook are equal, it tries left or right first. The nearest animal steps first, and in a tie the one with the lower number.
- A pen doesn't hold an animal. It still comes when it's called, unless a gate or a fence stops it.
- A herd is a group whose members touch at a side or a corner, directly or through each other. Kinds can mix. At a hedge, only animals who answered the call count.
- A treadmill turns when a called animal is on it and in a herd of called animals, whether it steps onto it or starts there. Every mill gate then stays up for good.
- The bull charges after the rush has ended. He turns round at anything that isn't open ground, and stays put, still facing them, in front of a herd.
- The bull charges at most once for each move.
- The yard is lost if the bull reaches the supper, the cook or an animal that isn't in a herd, even on the move that pens the last animal.
- A key that's pressed during a rush or a charge skips to the end of it, and then counts as usual. But `e`, `h` and `?` only change what's shown, and let it run on.
- In a terminal smaller than 80 by 24, only the trust ledger is shown. Its numbers need 28 columns, and a row for the heading and for each animal, which is 7 at most.
- A restart can be undone. Choosing the yard in play from the menu carries on with it, unless it's won, and choosing another drops its moves.
