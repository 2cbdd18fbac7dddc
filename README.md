# When Artworks Become Free

A museum's copyright calendar. Catalogers enter works and makers, or import them from a spreadsheet, and propose a range of years for each death. A rights officer approves those ranges, and any request to take a maker off a work, and sets the term. Staff see each work's earliest and latest release year, what each New Year frees, and which uncertain makers hold back the most works. Visitors browse the works that are free. NOTES.md has the rules and the open questions.

    stet build
    SMTP=log ADMIN_EMAIL=you@example.com ADMIN_PASSWORD=… tmp/main

Open http://127.0.0.1:8080, choose "For staff", and invite a cataloger and a rights officer under People. `SMTP=log` prints their links instead of mailing them. You'll need a second account to free a work, since nobody approves their own range. Admins can demote or disable each other. With no settings, the server starts with an empty gallery and no accounts.

To import a collection, choose Import under Works. That screen has a sample file, and shows what yours would change before anything is saved.

To approve several ranges at once, tick them under Review, up to a page of 50, and choose "Approve ticked". It says how many works that would free today before anything is saved.

## Limits
- **The catalog holds up to 100 MB,** which is 100,000,000 bytes. That counts the UTF-8 text of works (number, title, date and description) and of makers (name and description), plus 300 bytes for each maker, and 300 for each maker of each work. So it has room for about 285,000 works that have one maker and a short title, or 42,000 that also have a description of 2,000 characters. A save or an import that would pass it is refused, and an import's preview says so. In a catalog that's already larger, works can be removed, and anything else goes through that doesn't make it larger.
- Pictures, ranges, requests and the history don't count towards that, so a full catalog never stops a later death from being proposed. A work's or a maker's page has the whole of its history, and a work's has all its makers, so one with tens of thousands of either is slow.
- A new work's makers are taken as entered, even if it was removed and entered again, and a cataloger may rename a maker. The officer approves neither, and the history shows both.
- "Free since" and "Newly free" allow for a waiting range. So visitors may work out its latest year, and an old work may be called newly free.
- Pictures keep their camera data. Visitors get the file as it is, with any location in it, and the page says so where one is uploaded.
- An admin is trusted to be one person, and not to approve their own range or request from a second account.
- An admin may send back a later death that they proposed. So one person can put those works back in the gallery, on the years that were last approved, with a reason in the history.
- Living makers have no latest year, so they count as uncertain and may top the research ranking.
- Anonymous and corporate works need a stand-in maker with a range, such as "Unknown Delft potter".
- An import can't clear a field, rename a maker, renumber a work or take a maker off, and there's no undo. A maker who has been renamed or taken off here comes back if a later file still has them as they were, and a range that was sent back is proposed again. The preview shows each of those.
- Confirming an import isn't refused when only its effect on the gallery has changed since the preview. So if a colleague gives a maker another work meanwhile, the file's later death hides that one too.
- Other saves wait while an import is saved, which takes about half a second for 20,000 works.
- The officer's preview of a range leaves out any work that's credited to that maker just as she approves it. Likewise, the count of works that ticked ranges would free follows colleagues' changes while she's confirming, and confirming isn't refused when only that count has changed.

## What's proved
Each proof is about calls that don't panic, and takes Stet's store and server library on trust. Nothing about the page is proved: what it shows, and that it sends just what someone opened or ticked, are only tested.

Below, "unchanged" means that what's saved is still what the page sent. A range or a request that was changed and changed back counts as changed. A maker's name or description that was changed back doesn't.

**Release years**
- A work is judged free exactly when the term has passed for every maker's approved latest year, and for any range that's waiting. The year turns at midnight in the Netherlands, which is taken to be UTC+1.
- The earliest and latest release years are exactly those that the makers' saved ranges allow, and a work is "in copyright" exactly when some maker's term runs however early they died. That covers a work's page, its row in a list, and what a request to take makers off would make of it.
- In whichever year of their range a maker died, their heirs get the whole term.
- Narrowing a range never widens the release years. Nor does approving a range, sending it back, withdrawing it, or proposing one within the years that already counted.
- A maker's saved years have four digits, and working out release years from them can't overflow.
- A work is held back by exactly those of its makers who may have died last, unless it's free or its year is certain. So a maker whose year is known never holds one back, and a work that's delayed by doubt always has a maker who does.
- Only tested: which rows the staff's lists and queues have, that they go by this year, the calendar's counts, the research ranking, the download, and the officer's previews of a single range or a new term.

**Visitors**
- The gallery shows only works that are free at that moment, with their saved details and a "free since" year that allows for approved and waiting ranges. It counts them all, and a visitor who turns the pages comes to each one. What a search or a filter finds, the order, and the count of new works are only tested.
- A visitor can open a work exactly when it's free.
- A visitor is sent only the picture of the work that they asked for, only while that's free, and without the name that its file had. They're sent no other upload. That the picture does arrive, and that a hidden one is refused like a missing one, are only tested.
- Browsing and opening a work tell a visitor nothing of hidden works, requests to take makers off, the history or the staff. Of a waiting range, they tell only what it does to which works are free, and since when. That says nothing of timing or of how ids are made, and the visitors' other routes are only tested.

**Who can free a work**
- Nothing that a cataloger does makes a saved work's latest release year earlier. Nor does an admin's edit of a work, proposal or withdrawal. This doesn't stop a cataloger from removing a work and entering it again with fewer makers, or from renaming a maker (see Limits).
- A maker's latest year gets earlier only when an officer or an admin approves a range or sends one back.
- A maker comes off a work only when an officer or an admin approves someone else's request, and then just the makers that it names come off.
- Approving a request, sending it back and withdrawing it each succeed exactly when the caller has the role, and the request, the work's makers and their years are unchanged. To be approved it has to be someone else's. Sending back and withdrawing change no work.

**Changes**
- Only a cataloger or an admin enters, edits or removes works and makers, proposes a range or makes a request. Only an officer or an admin approves a range or a request, or sets the term. Nobody approves their own.
- Approving a range, sending it back and withdrawing it each succeed exactly when the caller has the role, the range is waiting, and it and its maker are unchanged. To be approved it has to be someone else's, and just the years that were sent are saved.
- Proposing a range succeeds exactly when the caller has the role, the maker and their years are unchanged, and the range is in order, differs from the approved one and doesn't begin in the future.
- There's one exception to those two. A waiting range that ends later than the approved one can't be withdrawn, or replaced by one that ends earlier than it does. None of these four steps changes another maker.
- Adding or editing a work saves just the details and makers that were sent, and changes no other work. But an edit that leaves makers out keeps them on, needs a reason of up to 2,000 characters, and makes a request for just those. Other edits leave a request waiting, and removing the work ends it. Editing a maker's details leaves their years alone. Only tested: that a valid addition or edit is accepted, that any other edit's reason is ignored, and that an edit keeps the work's picture and the places of makers who were left out.
- Setting the term succeeds exactly when an officer or an admin changes the one that they saw, and saves just what they sent.
- Every change to a work, a request, a maker or the term adds to its history under its author's name, and no entry is ever changed. When a work is added or its makers change, the entry names the new makers and any old ones, with their death years. What other entries say is only tested, and so is that the source shown with a range is its own.
- A work is never given a maker who doesn't exist, and a maker who has works is never removed. Typing a maker's full name in a work's form always finds them, however many others match.

**Approving ranges together**
- It succeeds exactly when an officer or an admin sends 1 to 50 ranges, each once, that are all waiting, someone else's and unchanged. Each is then approved with just those years, and its maker's history gains one entry. Every other maker, the works, the requests and the term are as they were.
- Every work gets the same release years as if those ranges had been approved one by one, in any order, and none are widened.
- The confirmation's count is exactly the number of works that aren't free today, and would be once those ranges were approved. That's as of when it's counted (see Limits).
- What a refusal says is only tested. That a refusal or a crash saves none of the ranges rests on the store, and is tested.

**Imports**
- Only a cataloger or an admin can confirm an import, and only if no errors are found in the file at that moment. It then adds just the makers and works, proposes just the years, and edits just the details that were worked out from the file. The proposals are in the importer's name, every other maker and work is as it was, and the same requests wait.
- Whatever the file, and even for an admin, an import approves no range, takes no maker off a work, and makes no saved work's latest release year earlier. The rules above about roles and the history hold for it too.
- That it saves what the preview showed is only partly proved. The changes have to have the fingerprint that the page sent. That different changes have different fingerprints, and that the preview lists those changes and their effect on the gallery, are only tested.
- Also only tested: reading the file, finding its errors, matching its rows with the catalog, keeping each range's source, that a valid import is accepted, and that the same file then changes nothing.

## What's checked or tested
- Every save checks that a work has a maker, that a request names some of its work's makers and leaves one, that a new number is its own, that a range doesn't end before it begins, that the catalog doesn't grow past its limit, that each recorded sender of an invitation is an active admin, and that only an admin sets another person's name. It checks the proved rules in `State.rules` again too.
- Scenes use each screen as each kind of person, and read its figures and drawings back against a museum that was worked out by hand (src/museum.tests and src/small_museum.tests). They include screens that are out of date, races, lost replies, crashes and midnight on New Year's Eve.
- src/model.tests runs generated proposals, requests, decisions, approvals of several ranges, changes of makers and changes of term. After each, it compares the works, the gallery, the calendar, the ranking, the officer's previews and the history with a plain model.
- src/imports.tests has worked examples of imports, with colleagues' changes, a race and crashes. src/import_model.tests compares generated files with a plain model, in their errors, their counts, the gallery and what's saved, and imports each one twice.
- src/ticking.tests has worked examples of approving ranges together, with ranges that change while they're ticked, a race, crashes and a lost reply. It compares the ticks and their notice with a plain model, while colleagues make generated changes.
- src/invitations.tests compares generated invitations, acceptances and changes to accounts with a plain model. src/line_breaks.tests tries each kind of gap between words in the columns of an import and in the one-line fields, and src/works.tests each kind of reason while a maker is taken out and put back.
- Every route is tried with every role, and tests cover who may join. Others compare all that a visitor is sent, with and without a hidden work, a source, a waiting range or a request.
- The one-line definitions in share/years.stet, such as what four digits or an exact year is, are used by both the code and the claims, and are only tested.
- test/large_collection.py compares the built server with a plain model, on 10,000 works. Each list reads the whole catalog, which takes 5 to 40 ms at that size. It also blows up each text and list that a query takes, apart from a file to import, and sees that none then costs three times what listing every work does. Then it makes some 6,600 requests, and a page of their queue takes about 20 ms.
- test/large_import.py imports 20,000 rows and 5 MB into the built server, and then a file that changes every work. It also tries 40,000 makers on one work, and files that are all errors, columns or blank rows. Each preview or save has to take under 10 seconds, and takes about a second at most. It kills the server while it saves, and finds all of the import or none.
- test/large_approval.py approves a full page among 20,000 works and 2,000 waiting ranges. The count and the approval each have to take under 2 seconds, and take about 20 ms and 5 ms. It kills the server while it saves, and finds all 50 approved or none.
- test/large_catalog.py imports 200,000 works, and each main screen's query and the download have to take under 3 seconds, also after a restart. They take about half a second at most. test/full_catalog.py fills the catalog to its last byte, with and without long descriptions, and asks each query that reads it. slow/catalog_shapes.py, which `stet test` doesn't run, does that for twelve shapes that cost some query most, where the slowest answer takes under 2 seconds. That the screens work up to the limit rests on those tests. A larger catalog's rule is tested, and 400,000 works from an older release were tried by hand.
- test/old_data.py starts the built server on data that was saved before there were requests, and before invitations had senders. A release from before requests won't start on data in which one has been made.

Run `stet prove` and `stet test --scripts`. They need Node 22.15 or later and Chromium, and the scripts need Python 3.

## Finding your way
Start with share/copyright.stet for the arithmetic, src/state.stet and src/rules.stet for what's saved and how it may change, and src/access.stet for who sees what. src/capacity.stet has the catalog's limit. src/privacy.stet proves that the gallery hides the rest, and src/approval_spec.stet that approving ranges together is like approving them one by one. An import starts in src/imports.stet, and goes through import_file, import_cells, import_makers and import_plan to import_preview or import_save. The other files in src/ export what the screens in site/src/ call.

The page uses Stet's look, data tables, pagination, dialogs, toasts, menus, tooltips, multi-select, uploads and zooming. It leaves out the range slider, since a range may have an unknown end, and tabs and shortcuts, since each screen is short. The review queue, the people and a work's makers are plain lists, since they have nothing to sort. The queue keeps its ticks in the data table's `selection`. An import's old and new values are table cells, since the diff view is for whole documents and code. Stet has no part for charts, so those are drawn here.

## Putting it online
For a hosting service, run `stet release --verify --target x86_64-linux-gnu` and then `stet deploy docker`, which adds a Dockerfile and out/backup. Ship everything in out/, and give it these settings. `stet doc DEPLOY BACKUPS` has the rest.
- HOST=0.0.0.0 serves other machines, and PORT is 8080 by default. HOSTS lists the names that people call it by, separated by commas, such as notes.example.com or a router's nas.lan or nas.fritz.box. The server refuses any other, apart from an address or a local name such as localhost.
- STET_BEHIND_PROXY=https says that a proxy in front of it handles TLS. With no proxy, as on a local network, set it to `none`. Passwords and cookies then travel unencrypted.
- DATA is the folder that it saves in, which has to be on a disk that lasts. After the first start, set DATA_THERE=1, so that it won't start empty if that disk is missing. Back it up with `out/backup --from FOLDER --to NEW_FOLDER`, and never with cp.
- The catalog and its history are held in memory, so give the server 2 GB for a full one, and more if dozens of people will be browsing it at the same moment.
- ADMIN_EMAIL and ADMIN_PASSWORD add an admin. Use an address that's yours, since its mail can reset the password. If no admin can sign in, a new address adds another.
- SMTP is the mail relay's HOST:PORT, and SMTP_LOGIN is user:password@HOST if it needs a login. MAIL_FROM is the sender's address, and SITE_URL is where a mail's links lead.
