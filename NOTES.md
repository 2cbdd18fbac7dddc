# Notes

## Open questions
There are none.

## Rules that always hold
### Who may see and do what
- A **visitor** has no account, and sees only the works that are free, with their pictures, their makers and those makers' approved years. Visitors never see other works, sources, history or colleagues.
- All that visitors learn of a waiting range is what its latest year does: it may hide a work, or put its "free since" year later.
- A **reader** is a colleague who sees the whole catalog and changes nothing.
- Only a **cataloger** enters or imports works and makers, previews an import, proposes or withdraws a range of death years, and makes or withdraws a request to take makers off a work.
- Only a **rights officer** approves a range or a request, sends one back, or sets the term.
- An **admin** may do both of those jobs, and alone invites people and gives them roles. Nobody joins uninvited.
- Nobody joins on the invitation of someone who's no longer an active admin, unless it was sent before the app recorded senders. When an admin is disabled or loses that role, their invitations that nobody has accepted end as if withdrawn, and restoring the admin doesn't bring them back.

### Copyright
- A work is called free only from the New Year after the full term has passed for every maker's latest possible death year.
- Narrowing a range never widens a work's release years.
- A work is never free on a range that no officer has approved.
- While a range waits, both it and the approved one count. So a later death takes a work out of the gallery at once, and an earlier one frees nothing.
- When a waiting range's latest year is later than the approved one, nobody can withdraw it, or replace it with one that ends earlier than it does. The officer has to send it back first. An unknown latest year is later than any year.
- The officer can't approve a range that has changed since she opened it, even if it was changed back. What she approves is exactly what was proposed.
- Nobody approves a range that they proposed, or proposes one in another's name.
- Nothing that a cataloger does makes a saved work's latest release year earlier.

### Approving ranges together
- A range is approved from the queue only on a tick that the officer gave, and that hasn't gone since. One that has gone stays gone until she ticks that range again, and if it goes while she's confirming, none is approved.
- The ranges that the officer confirms, up to a page's 50, are all approved, or none is and she's told why.
- Approving ranges together gives every work the same release years as approving them one by one. Each approval has its own entry in its maker's history, under her name.
- Every rule above holds for each of them, and to tick a range is to open it. So none is approved if one is her own, is no longer waiting, or has changed since she ticked it, even if it was changed back.

### Taking a maker off a work
- A maker comes off a saved work only when an officer or admin who didn't ask for it approves exactly the request that they opened. Until then they're on the work for every purpose, and visitors learn nothing of the request.
- A save that leaves a maker out, also in a swap, needs a reason and has to leave at least one. It becomes the work's only request, replacing any other, and the rest of the edit is saved at once. A reason that comes with any other save is ignored, and isn't saved.
- The officer approves a whole request, or sends it back with a reason. A decision is refused if the request, the work's makers or any of their years have changed since she opened it, even if they were changed back.
- Each step is in the work's history, with any reason, and the names and years of the makers that it's about.
- Any cataloger may withdraw a request. Other edits leave it waiting, and removing the work ends it.

### The catalog
- However large a catalog the app has accepted, its screens and the download still work. So no save or import takes it past the limit in README.md: that's refused with the reason, and saves nothing. A catalog that's already larger still starts, and can change in any way that doesn't make it larger.
- Every work has at least one maker, and a maker who has works can't be removed.
- No work is given an object number that another has.
- A range never ends before it begins, and each year that's saved for a maker has four digits.
- Every change to a work, a maker or the term is in the history, under the name of whoever made it. The history is never rewritten.
- When a work is added or its makers change, its entry names them, as they were and as they are, each with the death years that counted then.

### Importing
- Choosing a file saves nothing. An import saves exactly the changes that its preview showed, or nothing, and any error blocks all of it.
- Importing the same file again straight away changes nothing, not even the history.
- An import never approves a range, takes a maker off a work, or makes a saved work's latest release year earlier. Its ranges are the importer's proposals, and every rule above holds for it.

## Other rules that a user would notice
- An invitation that's sent again belongs to whoever sent it last. Giving the invited person another role, or their asking for a new link, doesn't change whose it is.
- The term is 70 years until an officer sets another, from 1 to 200.
- The New Year begins at midnight in the Netherlands.
- Either end of a range may be unknown. A new maker has neither, and a living one has no latest year, so their works aren't free.
- Years have four digits, which catches a dropped one. For someone who died before 1000, give 1000 as the latest year. The earliest year can't be in the future.
- A proposal needs a source, and replaces any that was waiting. Sending one back needs a reason. Any cataloger may withdraw one, unless it's a later death.
- A maker who is waiting to come off a work keeps their place among its makers. Taking off one who was only just added is a request too.
- A request has to be opened again if its work's makers are put in another order, and a decision is also refused if one has been given another name or description. A change to the work's other details, its picture or the term doesn't stop one.
- An admin may withdraw or send back their own request.
- The queue has the ranges and then the requests, each in pages of 50, with the oldest first. All staff see each range's whole source there, and its maker's description.
- An officer or admin has a tick box for each range that someone else proposed, and one for all of those on the page. Nothing starts ticked, and turning the page of ranges clears the ticks. Sending back, and every decision on a request, is done one at a time.
- A tick is for the range as it was shown. It goes, with a notice, if the range or its maker's name or description changes, or if the range leaves the page. No colleague's change takes the notice away: it stays until she ticks that range again, uses the box for the whole page, approves others or leaves the page. A description that's changed and changed back before her page has heard of it leaves the tick. A range that arrives later isn't ticked.
- "Approve ticked" asks her to confirm, with the number of ranges, and of works that aren't free today and then would be, each counted once. Canceling keeps the ticks. After approving she's told how many, and is on the same page, or the last if that has gone, with nothing ticked.
- A maker holds back a work if it isn't free, its release year is uncertain, and their latest possible death is what sets its latest year. If makers tie, it counts for each.
- Object numbers are compared without regard to case, invisible characters, the spaces around them, how wide a gap is or how an accent was typed. If two saved works already share one in that way, an edit of either's details has to change its number.
- The calendar counts each work under its latest release year, and the gallery calls it newly free in that year.
- The "free since" year that visitors see allows for a waiting range too. It's followed by "at the latest" unless the approved ranges rule out an earlier year.
- A work's history doesn't tell two makers apart if they have both the same name and the same years.
- A change of term needs a reason, and applies to every work at once.
- A work has at most one picture, of up to 3 MB. Its bytes are sent just as they were uploaded. Visitors get it under the work's id, and never learn the file's own name.
- When a cataloger types a maker's name, the form offers everyone who has just that name, and then up to 20 others whose name or description matches.
- What's entered in a work's form stays on that device, for that account, until it's saved or canceled. A dialog with a form ignores a click beside it, and Escape cancels it.
- If a title, a number, a date, or a maker's name or description was saved with a line break, its form shows a space there, and an edit of that field saves one.
- A search reads only its first 200 bytes.

### An import's file
- It's UTF-8 CSV, with or without a byte-order mark, separated by commas or semicolons. It has up to 5,000,000 bytes, and 20,000 rows besides the header and blank ones.
- The header has Number, Title and Maker, and may have Kind, Date, Description, Maker description, Earliest death, Latest death and Source, each once, in any order and case. The preview names the other columns, which are ignored.
- Cells are trimmed, and one with nothing visible in it is empty. A row with nothing in the columns that are read is skipped, but counts in the row numbers, as in a spreadsheet. A row may stop short, but a filled cell past the header's end is an error.
- Description and Source keep their line breaks. In the other columns, each run of them, with the spaces around it, is read as one space, before rows are compared or a limit is applied.
- A row is one maker of one work. Rows that share a number are one work, with its makers in row order, each once.
- A row may leave Maker empty, unless it describes a maker or gives years or a source. A new work needs a maker in one of its rows.
- An empty cell says nothing, except that one death year alone leaves the other end unknown. Rows have to agree, letter for letter, on a work's details, and on both ends of a maker's years. A disagreement is the later row's error.
- The first source that's given for a maker counts, even in a row with no years. Only years that become a proposal need one.
- The forms' limits apply. Kinds go by their names on screen, in any case. A new work needs a title, and is of the kind Other unless a row says.

### How an import meets the catalog
- Numbers, makers' names and makers' descriptions are all compared as object numbers are. One that fits several is an error.
- A row with a maker description means the maker with that name and description. A row without means the only maker of that name, counting those that the file adds. If nobody fits, the maker is new. New works and makers are spelled as the file first has them.
- A saved work takes the filled cells, but keeps its number as spelled. Makers that it lacks go after its own, and those that the file omits stay, with no request. A waiting request still waits. Saved makers keep their names and descriptions.
- Years that equal the maker's approved or waiting range change nothing. Others become a proposal, and one that the usual rules refuse is an error.
- An import's ranges join the queue in the file's order, with those for saved makers first. In a changed work's history, its old makers have the years that counted before the import.
- The preview shows how many errors there are, and the first 100 by row. If there are none and the file doesn't fit in the catalog, it says only that.
- Confirming is refused if the file would now make different changes, or replace different values. For a range, those are the approved and the waiting years. Adding a maker to a work replaces nothing, so a change to its other makers doesn't stop that.
