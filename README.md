# When Artworks Become Free

A museum's copyright calendar. Catalogers enter works and makers, and propose a range of years for each death. A rights officer approves those ranges and sets the term. Staff see each work's earliest and latest release year, what each New Year frees, and which uncertain makers hold back the most works. Visitors browse the works that are free. NOTES.md has the rules and the open questions.

    stet build
    SMTP=log ADMIN_EMAIL=you@example.com ADMIN_PASSWORD=… tmp/main

Open http://127.0.0.1:8080, choose "For staff", and invite a cataloger and a rights officer under People. `SMTP=log` prints their links instead of mailing them. You'll need a second account to free a work, since nobody approves their own range. Admins can demote or disable each other. With no settings, the server starts with an empty gallery and no accounts.

## What's proved
- A work is judged free exactly when the term has passed for every maker's approved latest year, and for any range that's waiting. The functions that fetch works for visitors return no others. Working out the Dutch year from the clock is only tested.
- The earliest and latest release years are exactly those that the makers' ranges allow. In whichever year of their range a maker died, their heirs get the whole term.
- Narrowing a range never widens the release years.
- An approval succeeds only for the revision that the officer's page sent, and saves just the years in it. Every change to a range makes a new revision. That the page sends the revision that she opened is only tested.
- In every mutation, only a cataloger or an admin changes works or makers or proposes a range, and only an officer or an admin approves one or sets the term. Nobody approves their own.
- Every change to a maker's years or to the term adds to the history under its author's name, and no entry is ever changed. What an entry says is only tested.
- A maker whose year is known never holds a work back, and a work that's delayed by doubt always has a maker who does. Counting and ranking those works is only tested.

## What's checked or tested
- Every save checks that a work has makers, that they exist, and that its number is its own.
- Scenes use each screen as each kind of person, and read its figures and drawings back against a museum that was worked out by hand (src/museum.tests). They include screens that are out of date, races, lost replies, crashes and midnight on New Year's Eve. Nothing about the page is proved.
- Every route is tried with every role. Other tests compare all that a visitor is sent, with and without a hidden work or source.
- test/large_collection.py compares the built server with a plain model, on 10,000 works. Each list reads the whole catalog, which takes some 20 ms at that size.

Run `stet prove` and `stet test --scripts`. They need Node 22.15 or later, and the scripts need Python 3 and Chromium.

## Finding your way
Start with share/copyright.stet for the arithmetic, src/state.stet and src/rules.stet for what's saved and how it may change, and src/access.stet for who sees what. The other files in src/ export what the screens in site/src/ call.

The page uses Stet's look, data tables, dialogs, toasts, menus, tooltips, multi-select, uploads and zooming. It leaves out the range slider, since a range may have an unknown end, and tabs and shortcuts, since each screen is short. The review queue, the people and a work's makers are plain lists, since they have nothing to sort. Stet has no part for charts, so those are drawn here.

## Putting it online
For a hosting service, run `stet release --verify --target x86_64-linux-gnu` and then `stet deploy docker`, which adds a Dockerfile and out/backup. Ship everything in out/, and give it these settings. `stet doc DEPLOY BACKUPS` has the rest.
- HOST=0.0.0.0 serves other machines, and PORT is 8080 by default. HOSTS lists the names that people call it by, separated by commas, such as notes.example.com or a router's nas.lan or nas.fritz.box. The server refuses any other, apart from an address or a local name such as localhost.
- STET_BEHIND_PROXY=https says that a proxy in front of it handles TLS. With no proxy, as on a local network, set it to `none`. Passwords and cookies then travel unencrypted.
- DATA is the folder that it saves in, which has to be on a disk that lasts. After the first start, set DATA_THERE=1, so that it won't start empty if that disk is missing. Back it up with `out/backup --from FOLDER --to NEW_FOLDER`, and never with cp.
- ADMIN_EMAIL and ADMIN_PASSWORD add an admin. Use an address that's yours, since its mail can reset the password. If no admin can sign in, a new address adds another.
- SMTP is the mail relay's HOST:PORT, and SMTP_LOGIN is user:password@HOST if it needs a login. MAIL_FROM is the sender's address, and SITE_URL is where a mail's links lead.
