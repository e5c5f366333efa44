# Notes

## What must always hold
1. Uses that I've forgotten never come back, even when an old laptop reconnects.
2. When someone forgets a word, the uses that their device hadn't seen survive. After a restore, that takes a new name for any computer that loses its data.
3. The same changes leave everyone with the same habits and rankings, and all my devices with the same preferences, in any order and however often they're sent.
4. A change that was confirmed isn't lost, and a device that has caught up has missed nothing that it may see and has asked for, however it has mixed the two kinds of pull. When I ask for only my own, I get every count, mark and preference from all my devices, and no colleague's habit.
5. A word that I've marked private never reaches another typist's devices. Whatever the peer has lost, a colleague's push never makes a habit of mine shared.
6. My pins and blocks are mine alone. They never reach a colleague's device, or change a colleague's habits or rankings.
7. What a colleague's pull is sent never shows whose push had a hidden change, or where in it, beyond how many came between their pulls.
8. Neither a ranking nor a pull spends any time on my colleagues' private words or preferences.
9. The office can't drown out my own clear habit. Only my own pin or block can.
10. A word that I've blocked is never offered to me until I change that, whatever anyone types.
11. A peer that was running starts again on its data, with the same settings.

## Other rules
- A word is a reading with an exact spelling, so the same spelling under another reading needs its own mark, forget or preference. A compatibility kanji, such as U+FA19 for 神, makes another spelling, since names depend on it.
- A mark hides only its own typist's uses, so a colleague who types the same word still shares theirs.
- A word is shared until its mark reaches the peer, so a laptop that hasn't heard of the mark can share it if the mark is unsent, or lost in a restore. Repeating a forget that it has pulled is enough.
- A forget also cancels uses that the forgetter saw before their typist made the word private.
- A habit that's known only from colleagues' forgets reaches its typist's devices with `private` false, and counts toward their quotas. One that an earlier version of the peer shared is still shared.
- A preference that wins is a hidden change, and one that loses or is repeated is none. A colleague's forget of a hidden habit is one, even if it changes no count.
- No turn comes after a billion, so a block at that turn is for good.
- The office's share of a ranking goes by uses, so one device that reports a billion takes nearly all of it, until someone forgets them.
- In a pull for the whole office, the typist's own withdrawals take room in a page, though they aren't sent.
- Words and preferences are never removed, so neither a forget nor `none` frees any room in a quota, and a forgotten word is still sent, with its counts, to whoever may see it. After a restore, new preferences can fill their quota before the lost ones are pushed again, and those are then refused.
- After a restore, a colleague's forget can bring back a lost word even if that takes its typist past a quota, or the spare room is used up. A refusal would show whether the peer has the word.
- When the disk is full, pushes with uses are refused first, and small ones that only forget, mark or prefer go through for a while. The peer needn't start on a disk that it can't write to.
