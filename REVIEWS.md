# Reviews

## 2027-01-07, after own pulls
Everything here was seen in the built program at 3b43a3c, over loopback.

### Bug: by timing pulls, a colleague can tell which private words are still being typed
**Input.** Ann uses 20 spellings of やまい, and Bob pulls them. She marks them private, one to a push, and Bob pulls each withdrawal. Say that the cursor which came with one is `N@RUN`. Ann then uses 10 of the 20 again, chosen at random, and repeats their marks. For each word, Bob times 400 pipelined pulls after `N-1@RUN`, a cursor that he writes himself, and 400 after `N@RUN`. He takes the median difference over 100 rounds, which is 12 seconds for all 20 words.

**The right answer.** Bob does no better than chance. NOTES.md lets him know how many hidden changes there have been, "but not whose, or to what". README.md said that it and NOTES.md list what colleagues can still tell, and gave only a ranking's time. The owner has already called such a leak in rankings a fault.

**What it did.** The difference was at most 0.13 µs for a word that Ann had used again, and at least 0.17 µs for one that she hadn't. Bob's 10 smallest were exactly her 10, in five tries of five, and in a sixth with 21,000 other changes between the marks. When she used 10 other private words instead, all 20 were between 0.26 and 0.39 µs. So he learns that Ann has typed this word since she hid it. The replies themselves gave nothing away. It was only tried on an idle peer, and on words that had been shared first.

### For the owner to decide
These are gaps that README.md or NOTES.md names, or that follow from their rules. Each could hurt a user.
1. **After a restore, a reset computer's new uses can be forgotten unseen.** Back up with Ann's pc at 3 uses of 幹事. It reaches 10, and Bob forgets those. Restore, and reset the pc. It pulls 3, goes on from there as README.md says, and pushes 7. Bob reconnects and repeats his forget. The tally is now 10 of 10 forgotten, and her ranking is empty. She loses four uses that he never saw, and her next three won't count. SPEC.md says that such uses survive.
2. **A first own pull gets longer with all the typing that the office has ever done.** This bears on the open question in NOTES.md. With 50 typists of 5,000 words, the same 5,000 habits took 22 pages when each word had been pushed once, 135 at 10 times, and 510 at 40 times, of which 500 were empty. That's 0.12 s over loopback. Each page needs the cursor before it, so at 200 ms a round trip it would be 100 s on the phone connection that the ticket is for.
3. **A new RECEIPT_KEY can stop a device from recovering from a restore.** Bob forgets Ann's 3 uses, the key is changed, and an earlier backup is restored. His kept forget gets `bad_receipt`, which also refuses a mark in the same push, and Cho is offered the forgotten word again. The steps for `bad_cursor` don't say what to do then.
4. **When memory is full, only a very small push of new marks is taken.** With `STET_MEMORY=100M`, filled until uses were refused, 7 short new marks were saved and 8 got `unavailable`. So did one mark whose reading and spelling had 70 kana each, though 1,000 single short marks were saved afterward, so spare room was left. A device is told to push its marks first after a restore, and to try again later, but not to split the push. Single marks and forgets of saved words went through.
5. **When memory is full, a pull can fail on every try.** With the same limit, filled with 255-byte words, each pull for the office ended in a reset, as did one after a restart. With short words it worked.
6. **A private word can still be seen.** A backup from before Ann's mark gave 病 to Bob again. A device that makes only own pulls gets no withdrawal, and so keeps the word. And her mark on やまい/病 didn't hide her use of びょう/病.
7. **Some slips are for good, or reach everyone.** Bob's receipt from before Ann's mark let him forget all 3 uses of her private word. A block at turn 1,000,000,000 couldn't be taken off. Bob's count of a billion left Cho's 5,000 uses with a score of 0 in Ann's ranking.

### Tried, with nothing wrong
- 100 random offices of four devices that follow README.md, with both kinds of pull mixed page by page, kills, backups of a running peer, and restores. Every device's habits and preferences, and every ranking, ended as an independent model said.
- Four devices pushing at once through 12 kills and shutdowns. No confirmed push was lost or saved in part.
- Odd numbers, text and JSON, lines of up to 4 MB, malformed cursors, short and false receipts, strangers, bad `TOKENS`, and errors with large requests queued behind them.
- A log that was cut short (`bad_cursor` if changes were lost), emptied or corrupted (the peer won't start), reached by a link, replaced while in use (`unavailable`), or opened by a second peer (refused). Restarts with memory full, and after 10 million changes.

TLS and a full disk weren't tried.

## 2027-01-07, a second look
Everything here was seen in the built program at 12eb4d4, over loopback. The timing bug above wasn't tried again, and the code hasn't changed since.

### Bug 1: gaps in the ids show who has private words, and can narrow down their readings
**Input.** On an empty peer, Ann makes one push: a use of やさい/野菜, a mark and a use of やまい/病, and a use of やまなし/山梨. Cho then pushes uses of 野菜 and 山梨. Bob pulls once, from the start. Do it again on another empty peer, with 病 in the middle of Cho's push instead.

**The right answer.** Bob can't tell which of them has the private word. NOTES.md says that cursors and ids show how many hidden changes there have been, and when, "but not whose, or to what".

**What it did.** The gap is between the habits of whoever has the word.

| 病 is | Ids of Ann's habits | Ids of Cho's |
|-|-|-|
| Ann's | 1, 4 | 5, 6 |
| Cho's | 1, 2 | 3, 6 |

- **Whose.** Ten typists made 200 pushes of 20 new words, in random order, and three of them marked about one word in twenty. Bob pulled once at the end, and named each typist who had a gap between two of their own consecutive habits. He named exactly those three in 20 offices of 20, whether the marks came first in a push, last, or beside their uses.
- **To what.** Ann uploaded 5,000 readings in sorted order, as a keyboard may well hold them, and 20 were private. Bob saw 20 gaps, and each private reading lay between the two shared ones on either side of a gap. That cut a made-up vocabulary of about 50,000 to between 1 and 73 readings for each. It worked in five tries of five, including two in which she pushed all her marks first.

It takes no timing and no made-up cursor, and the words were never shared. It does take a push with both shared and private words, which README.md allows. Its proved rule on two peers leaves this case out, by "in the same places".

### Bug 2: a peer that has filled its memory may not start again
**Input.** Start an empty peer with `STET_MEMORY=100M`. For r = 0, 1, 2, …, typist number r mod 20 pushes a count of 1 for the 100 words `よみ{r}-{i}`/`字`, with i from 0 to 99. Go on until a push gets `unavailable`, which was after 234,300 words. Stop the peer with SIGTERM, or kill it, and start the same program with the same settings.

**The right answer.** It starts, and as before the stop, it answers pulls and rankings and takes small pushes of marks. NOTES.md says that those pushes still go through when the peer is short of room. It only excuses a start on a disk that can't be written to, and README.md only one after an upgrade.

**What it did.** It exits with 1 and `error: memory is full, so nothing was saved`, on every try. So after a reboot, the office has no peer until someone raises the limit. Nothing was lost, and 2 to 5% more memory was enough.

It depends on the limit and the words, which may be why the first review didn't see it. With these words it happened at 64M, 100M and 128M, and not at 200M, 256M, 512M or 1024M. Once single marks of new words had used up the spare room too, it also happened at 256M and 512M. With 255-byte words it didn't happen at 100M. With words that all 20 typists use, it only happened at 100M, after such marks.

### For the owner to decide
1. **A busy peer with TLS answers in plain text.** With every connection taken, a new one is sent the `unavailable` line before any handshake. A TLS client reports `WRONG_VERSION_NUMBER`, which looks like a wrong setting, and not like "try again later". Nothing secret is in the line.
2. **The memory limit also limits connections, and README.md doesn't say so.** It was 50 at `100M`, and 256 at `512M`. One device could take all that were free, and a colleague was then refused, though the connections were idle.

### Tried, with nothing wrong
- TLS: versions 1.2 and 1.3, a key update, full pushes and pages, errors with requests queued behind them, a half-close with `close_notify`, bad or mismatched certificate files, a killed TLS helper, and 2,000 connections.
- 400 strangers who sent nothing, or half a line, with and without TLS. A device got in at once, or on its next try 6 seconds later. The idle and request time limits, and a push that lacks its newline, which isn't saved.
- A full disk, simulated by failing writes with ENOSPC at 3 and 12 MiB. Uses were refused, single marks, forgets and blocks were saved, and reads went on. After a restart, every confirmed push was there, and no part of a refused one.
- Data from the builds before the index and before preferences, with memory full. It opened as it was, apart from bug 2, which the build before preferences has too. The build before the index refuses data with a preference, and leaves it unharmed.
- 400 pipelined rankings of a reading with 100,000 spellings, which held a colleague up for 0.13 s at most. A device that never reads its replies, and lines of up to 4 MB made to be slow to parse.
- Typists and readings whose names begin with each other's, at the quotas for one reading and for preferences. 151,000 spellings in NFC and 2,187 that aren't, checked against Python's Unicode tables.
