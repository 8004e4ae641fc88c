# Reviews

## 2027-01-08, at 212d7e4
**No bug was found.**

### What was tried
With the built server, Chromium and a stand-in mail relay, and with scenes where days had to pass:
- 90 random surveys, comparing the page's verdict, Sensors tab, count to collect and suggested dates with a brute-force search. They all agreed.
- A stranger and a neighbor making others' calls, eight layings at once, a lost reply, restarts, double clicks, a shared phone, and forms left open while someone else changed the spot or the survey.
- The count's link on four screen sizes, a second time and from the email's address. Midnight in Chile on the survey's last day.
- Odd pastes, serials and notes, and the years 0 and 9999.
- A relay that refuses some of the team, 1,500 invitations across a crash, and expired invitations.
- 2,000 spots with 200 owners. The survey opened within 2 s, and each tab within 0.3 s.

### For the owner to decide
Each of these was seen, and could be meant. The ones that could hurt most come first.
1. **Moving a refused spot by one meter gets around the refusal.** Bo refuses 600 m. Raul, a researcher, moves the spot to 601 m under his own name and allows it. A sensor is recorded there with no question, and nothing at that spot says that Bo refused. A refused spot that's moved a meter also lets its owner be emailed again. README.md names this gap. Should a nearby refusal be shown?
2. **A new "The line ends at" keeps every permission.** With a sensor in the ground at 650 m, East was changed to North. Nothing was asked, Cy's spot stayed allowed, and Cy's page didn't change. "650 m from West" may now be other ground. A new start does end permissions (NOTES.md, rule 3). Should a new end?
3. **If a spot changes hands with its sensor buried, the wrong person may be told.** This is NOTES.md's open question, and it cuts both ways:
   - Bo hosts a sensor at 600 m and refuses. The spot goes to Di, the sensor is collected, and the spot comes back to Bo. He's shown only "You refused this spot.", and nothing says that the sensor has gone.
   - Di allows 300 m, and a sensor is laid there on April 8. The spot goes to Ann, and the sensor is collected. Ann is shown "A sensor was here from Apr 8 to Apr 9", which tells her that one was laid while the spot was Di's.
4. **Invitations and requests for answers are lost in a long mail outage.** After the relay had been down for four days, neither was ever sent, though the owner still had a spot to answer. The owner's row kept its "Last emailed" time, so the team would take it as sent. They can send both again. NOTES.md doesn't list this among the reasons to drop an email.
5. **A recording mistake is shown to the owner as a real sensor.** A wrong serial at 300 m was mended as README.md says, by collecting it and laying it again. Ann, who has had one sensor, is shown both "A sensor has been here since Jan 8" and "A sensor was here on Jan 8, 2027, and has been collected." That line can't be taken back.
6. **Deleting a survey takes away its owners' record of having hosted a sensor.** The researcher is warned that the log goes, but not that owners lose their lines.
7. **In a browser set to Chilean Spanish (es-CL), a range mixes two styles of date,** as in "Usted autorizó: 1 ene – 31-01-2027". The days are right, but most owners will see it that way.
8. **Serials such as MAR12 and SEP-01 have no ' before them** in the sensor log, nor does MAR12 in the field sheet. Stet's csv guide says that a spreadsheet reads MAR12 as a date. No spreadsheet was at hand to try it.

## 2027-01-08, second review, at b45a4b0
**No bug was found.** This one looked where the first didn't, and doesn't repeat its eight points.

### What was tried
With the built server, Chromium and a stand-in mail relay:
- Data saved by two earlier builds, from before refusals were remembered and before the log had owners' accounts. Also going back to the older build, a second server on one folder, and each data file cut short, damaged, emptied or missing. The server either kept every answer or refused to start.
- Typing dates a key at a time, removing rows of dates around a half-typed one, distances such as 1.200 and 1,300 in both languages, and two researchers' edits that clash only when they're merged.
- A reload or Back with a form open, 40 seconds offline while refusing, and a session that ends mid-answer, followed by the same owner or another signing in.
- Two admins demoting each other at once, being invited halfway through joining, disabling someone who's invited, and addresses as they're copied from a mail program.
- A relay that's over its quota, wants a login or knows no such user. The email about collecting sooner always arrived in the end. Also control characters in a survey's name, 300 sensors in one email, and missing mail settings.
- Formulas, quotes and line breaks in both downloads, the tables' searches, and long words on a 360-pixel screen.
- 5,000 spots with 300 owners, about 120 of whom gave their own dates. The survey opened within 4 s, and suggested dates took 1.2 s.
- `stet release`, which passed. Its `--verify`, `stet deploy docker` and so out/backup couldn't be tried, since they need tools that weren't installed.

### For the owner to decide
Each of these was seen, and could be meant. The ones that could hurt most come first.
1. **An owner can be told that a spot "won't be used" while its sensor stays to the end.** The survey is January 5 to 18. On January 8, with a sensor at 600 m, Bo changes his first day to January 8. His page says "That doesn't cover the whole survey, so this spot won't be used unless the dates change", just above "A sensor has been here since Jan 8". The crew is told "Collect by Jan 18", and isn't emailed. Those are days that he allowed, but he may take it that the sensor is going. Should that sentence differ while a sensor is there?
2. **A pasted row with one person's name and another's address goes to the second, with no warning.** Two rows named Ann and Bo, both with Ann's address as after a slip in a spreadsheet, gave "Added 2 spots." Ann allowed both, and the line was Ready without Bo being asked. The screen does name Ann as the owner. NOTES.md says that a name only counts at the first invitation. Should a name that doesn't match be questioned?
3. **"Adopt these dates" doesn't warn that it ends the buried sensors' permission.** With two in the ground on January 8, a trial that started on January 10 said Ready. Adopting it asked nothing, and both became "Collect now", since the survey hadn't started.
4. **A refusal under a sensor that's waiting for the survey to start sends no email.** After point 3, Bo refused. His sensor was "Collect now" already, so nobody was mailed and the count stayed at 2. Only the reason in its row changed. NOTES.md allows that, but a team that's leaving its sensors in until the first day could miss it.
5. **Researchers aren't shown that an owner's address was rejected.** The relay answered "550 5.1.1 No such user" to an invitation and to a request for answers, and neither was tried again. The rows said "Invited" and "Last emailed: now", as if both had gone, and the request couldn't be sent again for 24 hours. Only the server's log says so.
6. **Two owners with the same name can't be told apart in a trial.** "and these owners refuse" lists José González twice, with no address, and the Spots tab's filter counts them as one.
7. **Small things:**
   - Searching the Spots or Sensors tab for "600 m", as it's shown, finds nothing. "600" works.
   - On a phone, with a 3,000 m line that isn't zoomed, pressing the middle of the pin at 300 m opens the spot at 350 m.
   - Disabling someone who's invited ends their link, and enabling them doesn't bring it back.
   - NOTES.md says that nothing is saved if the number of permissions to end changes after the researcher is asked. If it falls to none, as when the only owner refuses meanwhile, the edit is saved. No permission is lost by that.
