# Notes

## Open questions
- **May an admin send back a later death that they proposed?** Nobody can withdraw one, but whoever may decide can send any range back, even their own. So an admin alone can put those works back in the gallery, with a reason in the history, on the years that were last approved. The alternative is that sending back takes a second person, as approving does.

## Rules that always hold
### Who may see and do what
- A **visitor** has no account, and sees only the works that are free, with their pictures, their makers and those makers' approved years. Visitors never see other works, sources, history or colleagues.
- All that visitors learn of a waiting range is what its latest year does: it may hide a work, or put its "free since" year later.
- A **reader** is a colleague who sees the whole catalog and changes nothing.
- Only a **cataloger** enters works and makers, proposes or withdraws a range of death years, and makes or withdraws a request to take makers off a work.
- Only a **rights officer** approves a range or a request, sends one back, or sets the term.
- An **admin** may do both of those jobs, and alone invites people and gives them roles. Nobody joins uninvited.

### Copyright
- A work is called free only from the New Year after the full term has passed for every maker's latest possible death year.
- Narrowing a range never widens a work's release years.
- A work is never free on a range that no officer has approved.
- While a range waits, both it and the approved one count. So a later death takes a work out of the gallery at once, and an earlier one frees nothing.
- When a waiting range's latest year is later than the approved one, nobody can withdraw it, or replace it with one that ends earlier than it does. The officer has to send it back first. An unknown latest year is later than any year.
- The officer can't approve a range that has changed since she opened it, even if it was changed back. What she approves is exactly what was proposed.
- Nobody approves a range that they proposed, or proposes one in another's name.
- Nothing that a cataloger does makes a saved work's latest release year earlier.

### Taking a maker off a work
- A maker comes off a saved work only when an officer or admin who didn't ask for it approves exactly the request that they opened. Until then they're on the work for every purpose, and visitors learn nothing of the request.
- A save that leaves a maker out, also in a swap, needs a reason and has to leave at least one. It becomes the work's only request, replacing any other, and the rest of the edit is saved at once.
- The officer approves a whole request, or sends it back with a reason. A decision is refused if the request, the work's makers or any of their years have changed since she opened it, even if they were changed back.
- Each step is in the work's history, with any reason, and the names and years of the makers that it's about.
- Any cataloger may withdraw a request. Other edits leave it waiting, and removing the work ends it.

### The catalog
- Every work has at least one maker, and a maker who has works can't be removed.
- No work is given an object number that another has.
- A range never ends before it begins, and each year that's saved for a maker has four digits.
- Every change to a work, a maker or the term is in the history, under the name of whoever made it. The history is never rewritten.
- When a work is added or its makers change, its entry names them, as they were and as they are, each with the death years that counted then.

## Other rules that a user would notice
- The term is 70 years until an officer sets another, from 1 to 200.
- The New Year begins at midnight in the Netherlands.
- Either end of a range may be unknown. A new maker has neither, and a living one has no latest year, so their works aren't free.
- Years have four digits, which catches a dropped one. For someone who died before 1000, give 1000 as the latest year. The earliest year can't be in the future.
- A proposal needs a source, and replaces any that was waiting. Sending one back needs a reason. Any cataloger may withdraw one, unless it's a later death.
- A maker who is waiting to come off a work keeps their place among its makers. Taking off one who was only just added is a request too.
- A request has to be opened again if its work's makers are put in another order, and a decision is also refused if one has been given another name or description. A change to the work's other details, its picture or the term doesn't stop one.
- An admin may withdraw or send back their own request.
- The queue has the ranges and then the requests, each with the oldest first.
- A maker holds back a work if it isn't free, its release year is uncertain, and their latest possible death is what sets its latest year. If makers tie, it counts for each.
- Object numbers are compared without regard to case, invisible characters, the spaces around them, how wide a gap is or how an accent was typed. If two saved works already share one in that way, an edit of either's details has to change its number.
- The calendar counts each work under its latest release year, and the gallery calls it newly free in that year.
- The "free since" year that visitors see allows for a waiting range too. It's followed by "at the latest" unless the approved ranges rule out an earlier year.
- A work's history doesn't tell two makers apart if they have both the same name and the same years.
- A change of term needs a reason, and applies to every work at once.
- A work has at most one picture, of up to 3 MB. Its bytes are sent just as they were uploaded. Visitors get it under the work's id, and never learn the file's own name.
- When a cataloger types a maker's name, the form offers everyone who has just that name, and then up to 20 others whose name or description matches.
- What's entered in a work's form stays on that device, for that account, until it's saved or canceled. A dialog with a form ignores a click beside it, and Escape cancels it.
- A search reads only its first 200 bytes.
