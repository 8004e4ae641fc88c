# Permission Along the Line

A permission form for an earthquake imaging survey in Chile, which shows where refusals would leave too wide a gap between sensors. It's in Spanish and English, and works on a phone.

- **Researchers** list the spots along a line, one at a time or pasted from a spreadsheet, which invites their owners by email. The app draws the usable line, and flags the fewest unanswered spots that would close each gap. They can try other dates, suppose that an owner refuses, have better dates suggested, email those who haven't answered, and download a sheet for the field crew.
- **Landowners** see only their own spots. They refuse each one, or allow it for the dates that suit them, and can change their minds.

NOTES.md has the rules, and the questions that the brief leaves open.

## Starting it
It's written in Stet. Its tests and `stet run --watch` need Node 22.15 or later, and some tests need Chromium and Python 3.

    ADMIN_EMAIL=you@example.com ADMIN_PASSWORD=… stet run --watch

Open http://127.0.0.1:8081, sign in, and start a survey. Invite other researchers under People. With no mail settings, each email is printed instead, so you can follow an owner's invitation in a private window. Admins can demote or disable each other.

    stet prove --thorough
    stet test --thorough --scripts
    stet accept         # records the saved types, after they change
    stet release        # writes the server, with the page in it, to out/

## What's proved
For every survey, list of spots and set of answers (share/):
- A spot is usable exactly when its owner has allowed every day of the period.
- The line is ready exactly when every gap between usable spots, including those at both ends, is within the limit. Every gap that's too wide is reported, and no other.
- The spots that are suggested for a gap are unanswered and would close it, and no fewer would. A gap is blocked only if all the unanswered spots together wouldn't close it.

For every change that the server can make (src/state.stet):
- Nobody but a spot's owner can answer for it.
- A spot that changes is unanswered again, and no answer is erased unless its spot changes or is removed.
- Only researchers and admins change surveys and spots.

A saved answer can only be opened by one function, and that opens it just for its owner, a researcher or an admin (src/access.stet).

## What's only tested
- Fetching the right spots and answers for those proved functions, saving the answer that was typed, and all that the page shows. Page tests compare the drawing, the lists and the figures with a valley that was worked out by hand.
- That a landowner learns nothing of other people's spots, answers or email addresses. Tests compare what they're sent with a secret and without it.
- Where the holes in a blocked gap are, which spots have no stand-in, and the suggested dates.
- Pasting, the field sheet, mail, accounts, screens that are out of date, races, lost replies and restarts.

That every spot is on its survey's line and has an owner is checked on every change. The Spanish hasn't been read by a native speaker.

## Finding your way
Start with share/plan.stet, which both the server and the page use to work out how a line stands. In src/, state.stet has the saved data and its rules, access.stet says who sees what, and most other files export what the screens in site/src/ call. Each screen's words are in a table at the top of its file, and their Spanish is in site/catalogs/es.json.

The page uses Stet's look, data table, dialogs, tabs, menus, toasts, tooltips and comboboxes. It leaves out extra/zoomable, which would enlarge the pins along with the line, so that crowded ones would still overlap. The drawing's slider stretches only the distances.

## Putting it online
Stet's pages are experimental.

For a hosting service, run `stet release --verify --target x86_64-linux-gnu` and then `stet deploy docker`, which adds a Dockerfile and out/backup. Ship everything in out/, and give it these settings. `stet doc DEPLOY BACKUPS` has the rest.
- HOST=0.0.0.0 serves other machines, and PORT is 8080 by default. HOSTS lists the names that people call it by, separated by commas, such as notes.example.com or a router's nas.lan or nas.fritz.box. The server refuses any other, apart from an address or a local name such as localhost.
- STET_BEHIND_PROXY=https says that a proxy in front of it handles TLS. With no proxy, as on a local network, set it to `none`. Passwords and cookies then travel unencrypted.
- DATA is the folder that it saves in, which has to be on a disk that lasts. After the first start, set DATA_THERE=1, so that it won't start empty if that disk is missing. Back it up with `out/backup --from FOLDER --to NEW_FOLDER`, and never with cp.
- ADMIN_EMAIL and ADMIN_PASSWORD add an admin. Use an address that's yours, since its mail can reset the password. If no admin can sign in, a new address adds another.
- SMTP is the mail relay's HOST:PORT, and SMTP_LOGIN is user:password@HOST if it needs a login. MAIL_FROM is the sender's address, and SITE_URL is where a mail's links lead.
