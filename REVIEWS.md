# Reviews
The four bugs below have since been fixed, and an invitation no longer outlives the admin who sent it.

## 2027-01-08, after "Approve several ranges at once"
One small bug, in the queue's tick boxes. I found no wrong release year, lost data or panic, and nobody saw or changed what isn't theirs.

I tried the built server, its page in Chromium, and scenes:
- Ticking and confirming while colleagues edit, approve, send back, import, change the term or demote the officer. Also offline, on a slow network, with a double click and through a restart.
- Eight approvals of the same 50 ranges at once, a visitor's and a cataloger's approval, and 50 ranges with the longest names and sources.
- Files with stray quotes, old Mac line ends, UTF-16, namesakes, odd years, a repeated header or a last row cut short. A file of 20,000 rows and 5 MB took 3 s to preview in Chromium and 1 s to save.
- Forms that are out of date, extreme page numbers, inviting someone who has an account, and a clock that's set back.

### Bug: a tick that has gone comes back by itself, and its range is approved
**Input,** with the ticket's catalog:
1. The officer ticks Cor and Fien.
2. A cataloger changes Cor's description from "etcher" to "painter". Cor's box clears, and she reads "No longer ticked, since the range has changed or left this page: Cor."
3. She ticks Eva.
4. The cataloger changes the description back.
5. She chooses "Approve ticked", and confirms.

**Right answer:** Cor stays unticked until she ticks it again. Eva and Fien are approved, and no work becomes free. NOTES.md says that a tick "goes, with a notice, if the range or its maker's name or description changes, or if the range leaves the page", and that "a range that isn't ticked is never approved".

**What it did:** at step 4 the notice vanished and Cor was ticked again, with no word. The confirmation gave three ranges and two works, Cor's range was approved under her name, and "Ice" and "Mill" entered the gallery. The years were those that she had first ticked.

It also happens when a range leaves the page and returns. With 51 waiting, she ticks the last, on page 2. A colleague approves one from page 1, a new range arrives, and she's told that hers is no longer ticked. The colleague approves another, and hers is ticked again.

### For the owner to decide
README.md or NOTES.md allows each of these. I saw each happen, and each could hurt someone. The worst come first.
1. **One cataloger can publish a protected work.** Remove "Harbor", by Anna (1900–1910) and Ben (1990), and enter it again under the same number with Anna alone: it's in the gallery at once. Or rename Anna to "Karel Appel", and visitors see free works by him, "died 1900–1910". Only the history shows it.
2. **An import can publish one too.** A new work by a different Anna, in a row with no maker description, goes to the only Anna in the catalog and is free on her years. So is a new work by Anna whose second row leaves Maker empty, which you have settled. The preview lists what would enter the gallery, but no officer sees it.
3. **An old file undoes decisions.** It proposes again a later death that was sent back, which hides the works again. After Anna is corrected to 1960–1965, it proposes 1900–1910 again, and "Tick the whole page" would approve that among 49 others. The queue shows both ranges, but not that the proposed one was rejected or replaced before.
4. **The confirmation's count isn't binding.** The officer's count was 1 work, a cataloger imported 100 more by that maker, and her approval freed 101. An open dialog follows such a change, so this needs one just before she confirms. Likewise, an import whose preview hid two works hid three.
5. **An admin alone can send back a later death that they proposed,** which puts the works back in the gallery.
6. **Visitors get a picture's bytes as they were uploaded,** with any location in them.
7. **Visitors can work out a waiting range's latest year.** With 1950–1956 waiting for Anna, "Meadow" is called newly free in 2027, beside "Died 1900–1910".

## 2027-01-08, a second look at the same code
Three bugs: one in very large catalogs, and two small ones in a work's form. I found no wrong release year, and nobody saw or changed what isn't theirs. I left the tick boxes and odd import files to the review above, whose bug is still open.

I tried the built server, and its page in Chromium:
- Catalogs that grow by one import after another, to 280,000 works. Also 20,000 waiting ranges, 3,000 makers of one name, and every page of 60,000 history entries.
- The forms for a work, a range and the term, and the screens that decide on one range or request, while a colleague edits, approves, renames or removes. Also drafts after a reload or a change of account, and Back with a dialog open.
- Pictures at and over 3 MB, empty, cut short, misnamed or of other kinds, and uploads that are slow, offline or replaced meanwhile.
- Inviting twice, disabling, changing a role or a password, and a session that ends over a form.
- Formulas in the download, accents and odd spaces in a search, odd addresses, and a data file cut short.

### Bug 1: imports are accepted until the calendar, the list of works and the gallery stop working
**Input:** a cataloger imports ten files of 20,000 new works each. The header is `Number,Title,Maker,Earliest death,Latest death,Source`, and row N is `SK-N,View of the Old Church in Delft N,Maker M,1900,1950,RKD`, where M is N modulo 2,000. The officer approves the ranges after the first file. Staff then open Calendar or Works.

**Right answer:** they see the calendar and the first 25 works. If the catalog has a largest size, the import that would pass it is refused, and says so. No document gives such a limit, a file that's too large is answered with "Split it, and import each part", and a large museum has this many works.

**What it did:** every import was accepted with no warning. At 180,000 works all was well. At 200,000, Calendar, where staff arrive, and Works showed only "Something went wrong." A search for one number and the download failed too. The server answered 507, "this needs more than a request's memory limit of 268435456 bytes: ask for less at a time". At 280,000 the visitors' gallery failed as well. A restart didn't help, and an import has no undo.

More text brings it on sooner. With descriptions of 110 characters, Calendar and Works had failed by 160,000 works. With 1,980 characters, the gallery had failed by 60,000, those two by 80,000, and Research and the count for "Approve ticked" by 110,000.

### Bug 2: editing an imported title that has a line break joins two of its words
**Input:** import a work by Anna whose Title cell is "Mill", a line break and "at dusk", as a spreadsheet allows. Choose Edit, type " II" at the end of the title, and save.

**Right answer:** "Mill at dusk II". The work's heading read "Mill at dusk", and the cataloger only added to it. Refusing the cell at the import would be fair too.

**What it did:** the form showed "Millat dusk", and the gallery then had "Millat dusk II". The forms show a date, a maker's name and a maker's description joined in the same way. A field that isn't touched is saved unharmed.

### Bug 3: a reason that's no longer asked for stops a work from being saved
**Input:** edit "Harbor", by Anna and Ben. Take Ben out, and paste 2,001 characters under "Why should they come off?". Put Ben back, change the title, and save.

**Right answer:** the title is saved. NOTES.md asks for a reason only when a save leaves a maker out.

**What it did:** it refused with "Reason: Explain this, in up to 2,000 characters.", though the form no longer had that field. It did the same after a reload.

### More for the owner to decide
I saw each of these happen. README.md or NOTES.md allows the first two, and they say nothing of the others. The worst come first.
1. **An admin alone can free any work.** The admin invited a second address as an officer, proposed 1900 for Ben (1990), and approved it from there. "Harbor" entered the gallery. Invitations and changes of role aren't in the history, so it reads as the work of two people.
2. **An old file overwrites later work for good.** A cataloger rewrote the description of "Meadow", and renamed Anna to "Anna Roos". Importing the first file again put the old description back, and added a second Anna with no years, which hid the work. The preview shows that, but afterwards the history says only "edited", and doesn't have the lost text.
3. **An invitation outlives the admin who sent it.** An admin invited a new admin, and was then disabled. The link still worked, and gave that role. The People screen doesn't say who sent an invitation.
4. **A picture that's cut short replaces a good one.** The first 40 bytes of a PNG were accepted with no warning, and visitors got a broken image. The earlier picture can't be brought back.
