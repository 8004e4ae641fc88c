# Permission Along the Line

This web app is for a team that wants to lay earthquake sensors along a straight line in Chile, across other people's land. It asks each landowner for permission, and shows where refusals would leave too wide a gap between sensors. It's in Spanish and English, and works on a phone.

- **Researchers** list the possible spots along the line, which invites their owners by email. The app draws the usable line, and flags the fewest unanswered spots that would close each gap. Researchers can try other dates, suppose that an owner refuses, have better dates suggested, and email those who haven't answered.
- **Landowners** see only their own spots, and the days that a sensor has been on them. They refuse each spot, or allow it for the dates that suit them, and can change their minds.
- **The field crew** uses the Sensors tab, which says where to lay, what to collect and by when. Any sensors to collect now are also counted beside the verdict. The crew can record each sensor as laid and as collected, and download a field sheet and a log. The team is emailed if an owner refuses a sensor or cuts its time short.

## Try it
The app is written in Stet. Start the server from this folder:

    ADMIN_EMAIL=admin@example.com ADMIN_PASSWORD=just-trying-it-out stet run

It saves its data in the folder data/, which you can delete to start afresh. With no mail settings, it prints each email in the terminal instead of sending it.

1. Open http://127.0.0.1:8080, and sign in as `admin@example.com` with the password `just-trying-it-out`. If the page is in Spanish, press **English** to get the labels that are used here.
2. Press **New survey**, fill in these fields, and press **Create survey**.

   | Field | What to enter |
   |-|-|
   | Name | First line |
   | The line starts at | West |
   | The line ends at | East |
   | Length (m) | 1000 |
   | Widest gap (m) | 400 |
   | First day | today's date |
   | Last day | the date a week from today |

3. Press **Paste spots**, paste these rows, and press **Add spots**.

       300, Walnut grove, Ann, ann@example.com
       600, Alfalfa field, Bo, bo@example.com
       750, Beehives, Cy, cy@example.com

   The verdict is "Needs 2 more approvals", and Ann's and Bo's spots are flagged. Cy's isn't needed.
4. Now answer as Ann. Find the invitation to `ann@example.com` in the terminal, and open its link, without the quotation marks, in a private window. Enter `just-trying-it-out`, and press **Set password** and then **Sign in with it**. Sign in with her address, and press **Allow** and then **Give permission**. In the first window, the verdict changes to "Needs 1 more approval".
5. Close the private window, and do the same for `bo@example.com` in a new one. The verdict becomes "Ready", since the gaps are now 300, 300 and 400 m.

The Sensors tab then marks those two spots "Lay". To add another researcher, invite them under People. Any admin can demote or disable any other.

## What it can't tell
- **The app can't check who owns land.** A spot's owner is whoever a researcher says it is, so a refused spot can be given to another account, and allowed from there. Its details and the field sheet then say who refused it.
- **A wrong address that's new here can't be caught.** A paste is refused if a row's name isn't the one that its address has, from an account or an earlier row. But a new address is invited under whatever name is beside it.
- **A spot one meter away is a different spot.** A refusal at 600 m says nothing about 601 m, where its owner, or anyone else, can be asked afresh.
- **A new "The line ends at" keeps every permission.** Only a new starting place or description ("What owners should know") ends them. So if the line now runs another way, "650 m from West" may be other ground, and nobody is asked again.
- **An email that bounces after the mail relay has taken it isn't noticed.** An owner's row says "Email not delivered" while the latest try at handing their invitation or request to the relay has failed. Such an email is given up at once if the relay rejects the address or the message, and otherwise after three days of tries. A researcher then has to send it again. Failures from before the app recorded them aren't shown.
- **It only knows of the sensors that are recorded.** Recording needs a connection, and is always for today. A mistyped serial is mended by collecting the sensor and laying it again, and both stay in the log.

The Spanish hasn't been read by a native speaker.

## What's proved and what's tested
Stet's compiler has proved some of the app's rules, so they hold for every possible input. The rest have been tested on examples. In short, these are **proved**:
- A spot only counts if its owner has allowed every day of the survey, and the line is only ready if every gap is within the limit.
- The spots to ask for and the spots to lay are the fewest that would do, and no sensor is given a day to collect it that's past its permission.
- Only a spot's owner can answer for it, and their refusal there lasts until they answer differently or the survey is deleted.
- What an owner is sent for their My land screen tells them nothing of their neighbors' land.

These are **only tested**: all that the screens show, sending mail, pasting, the downloads, accounts, the suggested dates, and recovering from a crash. "The proofs in full", at the end, has the exact promises and their limits.

## Putting it online
Stet's support for web pages is experimental.

For a hosting service, run `stet release --verify --target x86_64-linux-gnu` and then `stet deploy docker`, which adds a Dockerfile and out/backup. Ship everything in out/, and give it these settings. `stet doc DEPLOY BACKUPS` has the rest.
- HOST=0.0.0.0 serves other machines, and PORT is 8080 by default. HOSTS lists the names that people call it by, separated by commas, such as notes.example.com or a router's nas.lan or nas.fritz.box. The server refuses any other, apart from an address or a local name such as localhost.
- STET_BEHIND_PROXY=https says that a proxy in front of it handles TLS. With no proxy, as on a local network, set it to `none`. Passwords and cookies then travel unencrypted.
- DATA is the folder that it saves in, which has to be on a disk that lasts. After the first start, set DATA_THERE=1, so that it won't start empty if that disk is missing. Back it up with `out/backup --from FOLDER --to NEW_FOLDER`, and never with cp.
- ADMIN_EMAIL and ADMIN_PASSWORD add an admin. Use an address that's yours, since its mail can reset the password. If no admin can sign in, a new address adds another.
- SMTP is the mail relay's HOST:PORT, and SMTP_LOGIN is user:password@HOST if it needs a login. MAIL_FROM is the sender's address, and SITE_URL is where a mail's links lead.

If the mail settings are incomplete, the server still starts, and logs one warning that names the first one to mend. It then sends no mail. Joining, inviting, asking for a password link, emailing an owner, and adding, pasting or editing spots are all refused with "This site can't send email yet." Owners can still sign in and answer, and the team's emails about sensors wait until it's restarted with all the settings. Only `stet run` prints mail when there are no settings at all.

## Finding your way
NOTES.md has the app's rules. The tests and `stet run --watch`, which serves at port 8081, need Node 22.15 or later, and some tests need Chromium and Python 3.

    stet prove --thorough
    stet test --thorough --scripts
    stet accept         # records the saved types, after they change
    stet release        # writes the server, with the page in it, to out/

- **share/** has what both the server and the page use. Start with plan.stet, which works out how a line stands, and plan_proofs.stet, which says what its verdicts mean. sensor.stet says when to collect, and laying.stet where to lay.
- **src/** is the server. state.stet has the saved data, state_rules.stet has the rules that every change keeps, and access.stet says who sees what. All mail goes through mail_settings.stet. Most other files export what the screens call.
- **site/src/** has the screens. Each file's words are in a table at its top, and their Spanish is in site/catalogs/es.json.
- **The tests** are in .tests files, by subject. They share a half-answered valley from src/samples.tests, and a short line from src/field_work.tests.

The page uses Stet's look, data table, dialogs, tabs, menus, toasts, tooltips and comboboxes. It leaves out extra/zoomable, which would enlarge the pins along with the line, so that crowded ones would still overlap. The drawing's slider stretches only the distances.

## The proofs in full
### The line
- A spot is usable exactly when its owner isn't disabled and has allowed every day of the survey. A disabled owner's spot is never counted as unanswered, or suggested.
- The line is ready exactly when every gap between usable spots, including those at both ends, is within the limit. Just the gaps that are too wide are reported, once each and in order.
- It's blocked exactly when it wouldn't be ready even if every unanswered spot were allowed, and the same goes for each gap. Just the stretches that would still be too wide are reported as *holes*, once each. Every hole is in a blocked gap, and every blocked gap has one.
- The spots that are suggested for a gap are unanswered and would close it, and no fewer would. The same goes for the whole line's number of approvals.
- The place that's suggested for a new spot in a hole is free, and within the limit of the hole's start. If one new spot could close the hole, that one does.

### Sensors
- Every sensor at a spot is given a time to collect it. That's "Collect now", with a true reason, exactly when today is outside the survey, the answer doesn't allow today, or the owner is disabled. Otherwise it's the last day of the unbroken run of permitted days from today.
- The spots marked Lay are empty and usable. With the sensors already on usable spots, they leave the same too-wide gaps as laying every usable spot would. No fewer would, and in a tie each is as far along as it can be. Once the survey is over, none is Lay.
- A sensor is only recorded if its spot is usable and the survey is under way, or the researcher has confirmed why there's no permission. They're only asked when there's none. It's recorded for today, at an empty spot that's still at the distance that they saw, or else nothing changes.
- Collecting works exactly when the sensor that was shown has been in the ground ever since, and takes no other.
- A spot with a sensor is picked for the team's email exactly when an answer newly refuses it or shortens the sensor's stay. That's the unbroken run of allowed days in the survey, from today, or from its first day if that's later.

### Owners
- An owner is sent all of their own spots, as saved, and no others. Of the surveys that those are in, they get only the id, name, starting place, description, contact and dates. Of a sensor in the ground, they get only its spot and the day that it was laid.
- For each of their spots, they're sent the days of laying and collecting of just those sensors that the log has as collected from them there.
- They learn nothing of other owners or their land, even from a count, an order or an error message. Nor do they learn a sensor's serial, its time of day or who recorded it. The exception is a spot that's given to them with a sensor in it: they're sent the day that it was laid, though the spot was someone else's then.
- An answer is accepted exactly when its spots are the sender's and are named once each, those spots and the survey's starting place and description are as the sender saw them, and it refuses or allows a day that hasn't passed. It's saved as given, in place of any refusal of theirs there, and no other spot, answer, refusal, survey or sensor changes.

### Researchers
- A survey's screen is sent just its own spots, each with whether its owner is disabled, and with its answer or its owner's remembered refusal. The list of surveys works out its verdicts from the same data. Looking up a survey's buried sensors finds every one.
- A saved answer is only read for its owner, a researcher or an admin, or by the server itself, to check a change or whether an email is still needed.

### Every change that the server can make
- Nobody but a spot's owner answers for it, and only researchers and admins change surveys, spots, sensors and the log. A spot is only added or moved to a point on its survey's line.
- A spot that changes loses its answer, unless it's refused and only its description changes. A new starting place or description leaves a survey with no permissions. Nothing else erases an answer, apart from removing its spot.
- A refusal stays while its spot has the same distance and owner, and is then remembered as it was given, until its owner answers there or the survey is deleted. Nothing else is remembered as one. Nobody puts a spot under their own name where someone else has refused.
- While a sensor is in the ground, its spot isn't moved or removed, and its survey isn't deleted or given another starting place.
- A sensor's record only changes by moving into the log, once, under whoever owns its spot then. Nothing else is logged, and the row stays as it is until its survey is deleted. No laying is both logged and in the ground, which rests in part on each new laying's id being unused. That's checked on every call.

### Where the proofs stop
- They take Stet's word for who is calling, their role, which accounts are disabled, and how data is stored. The researchers' screens read the data and the accounts one after the other, and the proofs begin after that. They don't cover a call that stops at a bug, how long a reply takes, or what the page does with it.
- The privacy proofs let an owner see their own spots, answers and surveys, and their own sensors' days. So they'd miss a secret that's saved into those, such as an id that counts the neighbors, or a name that's typed in a description. A new call for owners needs a proof of its own.
- They cover this version's changes, one at a time, and not data that an earlier version saved. So a permission still counts if that version let its survey be reworded, a refusal that it erased is gone, and a collected sensor that it logged without its owner's account is shown to no owner.

### What's only checked as the server runs
On every change, the server checks that a survey isn't removed or shortened from under its spots, that each spot's owner has an account, that each sensor is at a spot, that no serial is in the ground twice, and that only researchers set other people's names.

### What's only tested
- **The screens.** Tests compare the drawing, the lists and the figures with a valley that was worked out by hand. They also cover the order of the lists, the counts of sensors, which spots are Spare or have no stand-in, how many new spots a hole needs, the suggested dates, and what day it is in Chile.
- **Allowed changes.** Unless it's listed above, it's only tested that a change which keeps the rules goes through, that each spot and survey is listed once, and that researchers get every survey. One test compares the whole server with a plain list of spots, on generated actions.
- **The rest of privacy.** Tests check that the researchers' calls refuse everyone else, and that no other call tells a landowner of other people's spots, answers, sensors or addresses. They compare what's sent with a secret and without it, to a visitor, a neighbor, a spot's former and new owners, and a demoted researcher.
- **Warnings.** Tests check that a researcher is told how many permissions a change would end and has to confirm it, that a spot's details and the field sheet name the others who refused it, and that a refused change names the sensors to collect.
- **Sensor records.** Tests check that a valid laying isn't turned down, that the right reason is given, that the serial, place and names are saved, and that a collection is logged for today. They check that every buried sensor reaches the researchers' screen with its serial and day, and its owner's with the crew's last day, and that the latest collected one comes first.
- **Mail.** The check before asking an owner is proved to need a spot that's unanswered or allowed for other dates, and 24 hours since the last email. Finding those spots and that email is only tested, as are checking again after a wait and "Email not delivered". So is sending the email about collecting sooner, with its readers and words, though the compiler checks that only an owner's answer can cause it.
- **Everything else.** That's pasting, the field sheet, the sensor log, accounts, people acting at the same time, lost replies, crashes and power cuts.
