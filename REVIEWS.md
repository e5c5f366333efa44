# Reviews

## 2027-01-07, after own pulls
Everything here was seen in the built program at 3b43a3c, over loopback.

### Bug: by timing pulls, a colleague can tell which private words are still being typed
**Input.** Ann uses 20 spellings of やまい, and Bob pulls them. She marks them private, one to a push, and Bob pulls each withdrawal. Say that the cursor which came with one is `N@RUN`. Ann then uses 10 of the 20 again, chosen at random, and repeats their marks. For each word, Bob times 400 pipelined pulls after `N-1@RUN`, a cursor that he writes himself, and 400 after `N@RUN`. He takes the median difference over 100 rounds, which is 12 seconds for all 20 words.

**The right answer.** Bob does no better than chance. NOTES.md lets him know how many hidden changes there have been, "but not whose, or to what". README.md said that it and NOTES.md list what colleagues can still tell, and gave only a ranking's time. The owner has already called such a leak in rankings a fault.

**What it did.** The difference was at most 0.13 µs for a word that Ann had used again, and at least 0.17 µs for one that she hadn't. Bob's 10 smallest were exactly her 10, in five tries of five, and in a sixth with 21,000 other changes between the marks. When she used 10 other private words instead, all 20 were between 0.26 and 0.39 µs. So he learns that Ann has typed this word since she hid it. The replies themselves gave nothing away. It was only tried on an idle peer, and on words that had been shared first.

### For the owner to decide
These are gaps that README.md or NOTES.md names, or that follow from their rules. Each could hurt a user.
1. **After a restore, a reset computer's new uses can be forgotten unseen.** Back up with Ann's pc at 3 uses of 幹事. It reaches 10, and Bob forgets those. Restore, and reset the pc. It pulls 3, goes on from there as README.md says, and pushes 7. Bob reconnects and repeats his forget. The tally is now 10 of 10 forgotten, and her ranking is empty. She loses four uses that he never saw, and her next three won't count. SPEC.md says that such uses survive.
2. **A first own pull gets longer with all the typing that the office has ever done.** This bears on the open question in NOTES.md. With 50 typists of 5,000 words, the same 5,000 habits took 22 pages when each word had been pushed once, 135 at 10 times, and 510 at 40 times, of which 500 were empty. That's 0.12 s over loopback. Each page needs the cursor before it, so at 200 ms a round trip it would be 100 s on the phone connection that the ticket is for.
3. **A new RECEIPT_KEY can stop a device from recovering from a restore.** Bob forgets Ann's 3 uses, the key is changed, and an earlier backup is restored. His kept forget gets `bad_receipt`, which also refuses a mark in the same push, and Cho is offered the forgotten word again. The steps for `bad_cursor` don't say what to do then.
4. **When memory is full, only a very small push of new marks is taken.** With `STET_MEMORY=100M`, filled until uses were refused, 7 short new marks were saved and 8 got `unavailable`. So did one mark whose reading and spelling had 70 kana each, though 1,000 single short marks were saved afterward, so spare room was left. A device is told to push its marks first after a restore, and to try again later, but not to split the push. Single marks and forgets of saved words went through.
5. **When memory is full, a pull can fail on every try.** With the same limit, filled with 255-byte words, each pull for the office ended in a reset, as did one after a restart. With short words it worked.
6. **A private word can still be seen.** A backup from before Ann's mark gave 病 to Bob again. A device that makes only own pulls gets no withdrawal, and so keeps the word. And her mark on やまい/病 didn't hide her use of びょう/病.
7. **Some slips are for good, or reach everyone.** Bob's receipt from before Ann's mark let him forget all 3 uses of her private word. A block at turn 1,000,000,000 couldn't be taken off. Bob's count of a billion left Cho's 5,000 uses with a score of 0 in Ann's ranking.

### Tried, with nothing wrong
- 100 random offices of four devices that follow README.md, with both kinds of pull mixed page by page, kills, backups of a running peer, and restores. Every device's habits and preferences, and every ranking, ended as an independent model said.
- Four devices pushing at once through 12 kills and shutdowns. No confirmed push was lost or saved in part.
- Odd numbers, text and JSON, lines of up to 4 MB, malformed cursors, short and false receipts, strangers, bad `TOKENS`, and errors with large requests queued behind them.
- A log that was cut short (`bad_cursor` if changes were lost), emptied or corrupted (the peer won't start), reached by a link, replaced while in use (`unavailable`), or opened by a second peer (refused). Restarts with memory full, and after 10 million changes.

TLS and a full disk weren't tried.
