# Reviews

## 2027-01-08, after "Approve several ranges at once"
One small bug, in the queue's tick boxes. I found no wrong release year, lost data or panic, and nobody saw or changed what isn't theirs.

I tried the built server, its page in Chromium, and scenes:
- Ticking and confirming while colleagues edit, approve, send back, import, change the term or demote the officer. Also offline, on a slow network, with a double click and through a restart.
- Eight approvals of the same 50 ranges at once, a visitor's and a cataloger's approval, and 50 ranges with the longest names and sources.
- Files with stray quotes, old Mac line ends, UTF-16, namesakes, odd years, a repeated header or a last row cut short. A file of 20,000 rows and 5 MB took 3 s to preview in Chromium and 1 s to save.
- Forms that are out of date, extreme page numbers, inviting someone who has an account, and a clock that's set back.

### Bug: a tick that has gone comes back by itself, and its range is approved
**Input,** with the ticket's catalog:
1. The officer ticks Cor and Fien.
2. A cataloger changes Cor's description from "etcher" to "painter". Cor's box clears, and she reads "No longer ticked, since the range has changed or left this page: Cor."
3. She ticks Eva.
4. The cataloger changes the description back.
5. She chooses "Approve ticked", and confirms.

**Right answer:** Cor stays unticked until she ticks it again. Eva and Fien are approved, and no work becomes free. NOTES.md says that a tick "goes, with a notice, if the range or its maker's name or description changes, or if the range leaves the page", and that "a range that isn't ticked is never approved".

**What it did:** at step 4 the notice vanished and Cor was ticked again, with no word. The confirmation gave three ranges and two works, Cor's range was approved under her name, and "Ice" and "Mill" entered the gallery. The years were those that she had first ticked.

It also happens when a range leaves the page and returns. With 51 waiting, she ticks the last, on page 2. A colleague approves one from page 1, a new range arrives, and she's told that hers is no longer ticked. The colleague approves another, and hers is ticked again.

### For the owner to decide
README.md or NOTES.md allows each of these. I saw each happen, and each could hurt someone. The worst come first.
1. **One cataloger can publish a protected work.** Remove "Harbor", by Anna (1900–1910) and Ben (1990), and enter it again under the same number with Anna alone: it's in the gallery at once. Or rename Anna to "Karel Appel", and visitors see free works by him, "died 1900–1910". Only the history shows it.
2. **An import can publish one too.** A new work by a different Anna, in a row with no maker description, goes to the only Anna in the catalog and is free on her years. So is a new work by Anna whose second row leaves Maker empty, which you have settled. The preview lists what would enter the gallery, but no officer sees it.
3. **An old file undoes decisions.** It proposes again a later death that was sent back, which hides the works again. After Anna is corrected to 1960–1965, it proposes 1900–1910 again, and "Tick the whole page" would approve that among 49 others. The queue shows both ranges, but not that the proposed one was rejected or replaced before.
4. **The confirmation's count isn't binding.** The officer's count was 1 work, a cataloger imported 100 more by that maker, and her approval freed 101. An open dialog follows such a change, so this needs one just before she confirms. Likewise, an import whose preview hid two works hid three.
5. **An admin alone can send back a later death that they proposed,** which puts the works back in the gallery.
6. **Visitors get a picture's bytes as they were uploaded,** with any location in them.
7. **Visitors can work out a waiting range's latest year.** With 1950–1956 waiting for Anna, "Meadow" is called newly free in 2027, beside "Died 1900–1910".
