# Notes

## What must always hold
1. Uses that I've forgotten never come back, even when an old laptop reconnects.
2. When someone forgets a word, the uses that their device hadn't seen survive. After a restore, that takes a new name for any computer that loses its data.
3. The same changes leave everyone with the same habits and rankings, and all my devices with the same preferences, in any order and however often they're sent.
4. A word that I've marked private never reaches another typist's devices.
5. A device that has caught up has missed nothing that it may see, and a change that was confirmed isn't lost. That holds for a pull of the whole office, whatever pulls for only its own came before.
6. The office can't drown out my own clear habit. Only my own pin or block can.
7. A colleague's push never makes a habit of mine shared, whatever the peer has lost.
8. A ranking spends no time on my colleagues' private words or preferences.
9. My pins and blocks are mine alone. They never reach a colleague's device, or change a colleague's habits or rankings.
10. A word that I've blocked is never offered to me until I change that, whatever anyone types.
11. When I ask for only my own, I'm sent no colleague's habit.
12. Asking for only my own still gets me every count, mark and preference of mine, from all my devices.
13. What a colleague's pull is sent never shows whose push had a hidden change, or where in it, beyond how many came between their pulls.
14. A pull spends no time on my colleagues' private words or preferences.
15. A peer that was running starts again on its data, with the same settings.

## Other rules
- A forget may cancel colleagues' uses, for the whole office.
- A mark hides only its own typist's uses, and can't be taken off. A colleague who types the same word still shares theirs.
- A word that's marked after it was shared is withdrawn. Dropping it is up to the devices.
- A backup that holds a word as shared shares it again, until the mark is pushed again. Devices go on repeating their marks.
- A word is a reading with an exact spelling, so the same spelling under another reading needs its own mark, forget or preference. A compatibility kanji, such as U+FA19 for 神, makes another spelling, since names depend on it.
- The office's share of a ranking goes by uses, so one device that reports a billion takes nearly all of it, until someone forgets them.
- A word is shared until its mark reaches the peer, so a laptop that hasn't heard of the mark can share it if the mark is unsent, or lost in a restore. Repeating a forget that it has pulled is enough.
- A word that's marked before it's shared, or in the push that would share it, leaves no withdrawal.
- A habit that's known only from colleagues' forgets reaches its typist's devices with `private` false, and counts toward their quotas.
- A habit that an earlier version of the peer shared stays shared, even if only a colleague's forget had told of it.
- A forget also cancels uses that the forgetter saw before their typist made the word private.
- A preference that wins is a hidden change, and one that loses or is repeated is none. A colleague's forget of a hidden habit is one, even if it changes no count.
- Colleagues see the id of each shared habit that's withdrawn, so one who held it can tell that it became private.
- A page has up to 500 habits, withdrawals and preferences. In a pull for the whole office, the typist's own withdrawals count toward that, though they aren't sent.
- Private words and preferences take room like any other words, so they can help to fill the peer.
- A restore from a backup loses later marks, forgets and preferences, until their devices reconnect and push them again. Until then, a word whose block was lost is offered.
- Words are never removed, so a forgotten one still counts toward its typist's quota, and is still sent in pulls, with its counts, to whoever may see it.
- Preferences are never removed either, so `none` frees no room in their quota. After a restore, new ones can fill it before the lost ones are pushed again, and those are then refused.
- No turn comes after a billion, so a block at that turn is for good.
- After a restore, a colleague's forget can bring back a lost word even if that takes its typist past a quota.
- When the disk is full, pushes with uses are refused first, and small ones that only forget, mark or prefer go through for a while.
- A forget of a colleague's uses isn't refused for lack of spare room, even if it brings back a lost word, since that would show whether the peer has the word.
- The peer needn't start on a disk that it can't write to.
- After RECEIPT_KEY is changed, a device has to pull from the start to get receipts that work.
- A connection is closed after five idle minutes, or if one request takes over a minute to arrive.
