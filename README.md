# Permission Along the Line

A permission form for an earthquake imaging survey in Chile, which shows where refusals would leave too wide a gap between sensors. It's in Spanish and English, and works on a phone.

- **Researchers** list the spots along a line, one at a time or pasted from a spreadsheet, which invites their owners by email. The app draws the usable line, and flags the fewest unanswered spots that would close each gap. They can try other dates, suppose that an owner refuses, have better dates suggested, email those who haven't answered, and download a sheet for the field crew.
- **In the field,** the Sensors tab says what to collect, by when, and where to lay. Researchers record each sensor there as laid and as collected, are emailed if an owner refuses it or cuts its time short, and can download a log of every laying. Any to collect now are counted beside the verdict.
- **Landowners** see only their own spots, whether a sensor is on one, and the days of those that have been collected. They refuse each one, or allow it for the dates that suit them, and can change their minds.

NOTES.md has the rules.

## What it can't tell
- **The app can't check who owns land.** A spot's owner is whoever a researcher says it is, so a refused spot can be given to another account, and allowed from there. Its details and the field sheet then say who refused it.
- **A wrong address that's new here can't be caught.** A paste is refused if a row's name isn't the one that its address has, from an account or an earlier row. But a new address is invited under whatever name is beside it.
- **A spot one meter away is a different spot.** A refusal at 600 m says nothing about 601 m, where its owner, or anyone else, can be asked afresh.
- **An email that bounces after the relay has taken it isn't noticed.** An owner's row says "Email not delivered" while the latest try at handing their invitation or request to the relay has failed. Such an email is given up at once if the relay rejects the address or the message, and otherwise after three days of tries. A researcher then has to send it again. Failures from before the app recorded them aren't shown.
- **It only knows of the sensors that are recorded.** Recording needs a connection, and is always for today. A mistyped serial is mended by collecting the sensor and laying it again, and both stay in the log.

## Starting it
It's written in Stet. Its tests and `stet run --watch` need Node 22.15 or later, and some tests need Chromium and Python 3.

    ADMIN_EMAIL=you@example.com ADMIN_PASSWORD=… stet run --watch

Open http://127.0.0.1:8081, sign in, and start a survey. Invite other researchers under People. With no mail settings, each email is printed instead, so you can follow an owner's invitation in a private window. Admins can demote or disable each other.

    stet prove --thorough
    stet test --thorough --scripts
    stet accept         # records the saved types, after they change
    stet release        # writes the server, with the page in it, to out/

## What's proved
**The line,** for every survey, list of spots and set of answers (share/):
- A spot is usable exactly when its owner isn't disabled and has allowed every day of the period. A disabled owner's spot never counts as unanswered, so it's never suggested.
- The line is ready exactly when every gap between usable spots, including those at both ends, is within the limit. Every gap that's too wide is reported, once and in order, and no other.
- The line is blocked exactly when it wouldn't be ready even if every unanswered spot were allowed. The gaps that would still be too wide are its *holes*, which the page draws in red. Each is reported once, and nothing else is. Every hole is in a blocked gap, and every blocked gap has one.
- The spots that are suggested for a gap are unanswered and would close it, and no fewer would. A gap is blocked only if all the unanswered spots together wouldn't close it.
- If a line "needs N more approvals", the suggestions are N different unanswered spots that would leave no gap too wide, and no fewer would.
- The place that's suggested for a new spot in a hole has no spot yet, and is within the limit of the hole's start. If one new spot could close the hole, that one does.

**The sensors,** for every survey, list of spots and sensors, and day (share/sensor.stet and share/laying.stet):
- Every sensor at one of the spots is given a time to collect it. That's "Collect now" exactly when today is outside the survey period, its spot's answer doesn't allow today, or its owner is disabled, and the reason that's given is true. Otherwise its date is the last of the unbroken run of permitted days from today.
- The spots marked Lay are empty and usable. Laying them, with the sensors already on usable spots, leaves the same too-wide gaps as laying every usable spot would. No fewer would cover as much of the line, and in a tie each is as far along as it can be. Once the survey is over, none is Lay.

**Recording a sensor** (src/sensors.stet):
- A sensor is only recorded as laid if its spot is usable and today is in the survey period, or the researcher has confirmed the reason that there's no permission. They're only asked to confirm when there's none.
- It's recorded for today, at a spot that was empty and is still at the distance that the researcher saw. If it isn't recorded, nothing changes.
- Collecting works exactly when the laying that was shown is still in the ground, and takes no other.
- It's only tested that a valid laying isn't turned down, that the reason given is the right one, and that the serial, place and names are saved correctly.

**Which spots the team is emailed about,** after an owner's answer (src/alerts.stet):
- A spot is picked exactly when it has a sensor, and the answer is a new refusal or shortens the sensor's stay. That's the unbroken run of allowed days in the survey period, from today, or from the first day if that's later. Sending the email is only tested.

**What owners are sent and can save,** on the My land screen (src/land.stet and src/privacy.stet):
- An owner is sent all of their own spots, as those are saved, and no others. Of a survey in which they have a spot, they're sent the id, name, starting place, description, contact and dates, and of any other survey, nothing. Of a sensor in the ground, they're sent only which of their spots it's on and the day that it was laid.
- For each of their spots, they're sent every sensor that the log has as collected from them at that survey and distance, and no other. They get only the days of laying and collecting, as the log has them.
- What they're sent tells them nothing of other owners or their land, even by a count, an order or an error message. Nor does it tell them a sensor's serial, its time of day or who recorded it. The exception is a spot that's given to them with a sensor in the ground: they're sent the day that it was laid, though the spot was someone else's then.
- An answer is accepted exactly when all of these hold:
  - Its spots are the sender's, and none is named twice.
  - Those spots, and their survey's starting place and description, are still as the sender saw them.
  - It's a refusal, or it allows a day that hasn't passed.
- An accepted answer is saved as given, for those spots, in place of any refusal of theirs there. No other spot, answer, refusal or survey changes, and no sensor does.

**What researchers are sent** (src/surveys.stet and src/access.stet):
- A survey's screen gets all of its spots and no others, each with whether its owner is disabled, and with its own saved answer, or else its owner's remembered refusal of that distance. The list of surveys works out each verdict from the same spots and answers.
- Looking up a survey's buried sensors finds every one. That they all reach the screen, with the right serials and days, is only tested.
- A saved answer is only read for its owner, a researcher or an admin, or by the server itself, to check a change or whether an email is still needed.

**Every change** that the server can make keeps these rules (src/state.stet). That the changes which they permit do go through is only tested, unless it's listed above.
- Nobody but a spot's owner can answer for it.
- A spot that changes loses its own answer, unless it's refused and only its description changes.
- A change to a survey's starting place or description leaves it with no permissions.
- An answer is only erased if its spot changes or is removed, or its survey's starting place or description changes. A refusal isn't erased while its spot has the same distance and owner.
- When a refused spot is moved, removed or given away, its refusal is remembered as it was given. Nothing else is remembered as one, and it only ends when its owner answers there or the survey is deleted.
- Nobody puts a spot under their own name at a distance that someone else has refused.
- Only researchers and admins change surveys, spots, sensors and the log.
- A sensor's record only changes by moving, as it is, into the log. Nothing else is logged, and a logged row stays as it is until its survey is deleted.
- A collected sensor is logged once, for whoever owns its spot when it's collected. No laying is in the log and in the ground at once, so none is sent as collected while it's on record as buried. That rests in part on each new laying having an unused id, which is checked on every call.
- While a sensor is in the ground, its spot isn't moved or removed, and its survey isn't deleted or given another starting place.
- A spot is only added or moved to a point on its survey's line.

### Where the proofs stop
- They take Stet's word for who is calling, for their role, for which accounts are disabled, and for how rows are stored. The two queries for the researchers' screens read the rows and the accounts one after the other, and pass them to the functions that are proved. They don't cover a call that panics, how long a reply takes, or what the page does with one.
- The privacy proofs let an owner see their own spots, answers and surveys, and the days of their own sensors. So they'd miss a secret that's saved into those, such as an id that counts the neighbors, or a name that a researcher types in a description. A call that's added for owners needs a proof of its own.
- The proofs cover the changes that this version makes, one at a time, and not data that an earlier version saved. So a permission still counts if that version let its survey be reworded, a refusal that it erased is gone, and a collected sensor that it logged without its owner's account is shown to no owner.

## What's only checked as the server runs
On every change: that a survey isn't removed or shortened from under its spots, that each spot's owner has an account, that each sensor is at a spot, that no serial is in the ground twice, and that only researchers set other people's names.

## What's only tested
- All that the page shows and sends. Page tests compare the drawing, the lists and the figures with a valley that was worked out by hand.
- That the researchers' calls refuse everyone else, and that no other call tells a landowner of other people's spots, answers, sensors or email addresses. Tests compare what's sent with a secret and without it, to a visitor, a neighbor, a spot's former and new owners, and a demoted researcher.
- That spots and surveys are listed once each and in order, and that the researchers' list has every survey. One test compares the whole server with a plain list of spots, on generated actions.
- That a researcher is told how many permissions a change would end, and has to confirm it. That a spot's details and the field sheet name the others who refused its distance.
- Which spots have no stand-in, how many new spots a hole needs, the suggested dates, and what day it is in Chile.
- Mail. The check before an email that asks for answers is proved to need a spot that's unanswered or allowed for other dates, and 24 hours since the last. Finding that owner's spots and last email is only tested, and so are checking again when an email has had to wait, and "Email not delivered".
- That the email about collecting sooner is sent for the spots that were picked, who gets it and what it says. The compiler checks that only an owner's answer can queue it.
- Which spots are Spare, the order of the Sensors tab, the counts in the list of surveys and beside the verdict, that an owner is shown each sensor that's still buried on their land, that the day until which it may stay is the crew's, that a collection is logged for today, that the latest comes first, and that a refused change names the sensors to collect.
- Pasting, the field sheet, the sensor log, accounts, races, lost replies, crashes and power cuts.

The Spanish hasn't been read by a native speaker.

## Finding your way
Start with share/plan.stet, which both the server and the page use to work out how a line stands. share/plan_proofs.stet says what its verdicts mean. share/sensor.stet says when to collect, and share/laying.stet where to lay. In src/, state.stet has the saved data and its rules, access.stet says who sees what, and most other files export what the screens in site/src/ call. Each screen's words are in a table at the top of its file, and their Spanish is in site/catalogs/es.json.

The page uses Stet's look, data table, dialogs, tabs, menus, toasts, tooltips and comboboxes. It leaves out extra/zoomable, which would enlarge the pins along with the line, so that crowded ones would still overlap. The drawing's slider stretches only the distances.

## Putting it online
Stet's pages are experimental.

For a hosting service, run `stet release --verify --target x86_64-linux-gnu` and then `stet deploy docker`, which adds a Dockerfile and out/backup. Ship everything in out/, and give it these settings. `stet doc DEPLOY BACKUPS` has the rest.
- HOST=0.0.0.0 serves other machines, and PORT is 8080 by default. HOSTS lists the names that people call it by, separated by commas, such as notes.example.com or a router's nas.lan or nas.fritz.box. The server refuses any other, apart from an address or a local name such as localhost.
- STET_BEHIND_PROXY=https says that a proxy in front of it handles TLS. With no proxy, as on a local network, set it to `none`. Passwords and cookies then travel unencrypted.
- DATA is the folder that it saves in, which has to be on a disk that lasts. After the first start, set DATA_THERE=1, so that it won't start empty if that disk is missing. Back it up with `out/backup --from FOLDER --to NEW_FOLDER`, and never with cp.
- ADMIN_EMAIL and ADMIN_PASSWORD add an admin. Use an address that's yours, since its mail can reset the password. If no admin can sign in, a new address adds another.
- SMTP is the mail relay's HOST:PORT, and SMTP_LOGIN is user:password@HOST if it needs a login. MAIL_FROM is the sender's address, and SITE_URL is where a mail's links lead.
