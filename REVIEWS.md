# Reviews

## 2027-01-08, at 212d7e4
**No bug was found.**

### What was tried
With the built server, Chromium and a stand-in mail relay, and with scenes where days had to pass:
- 90 random surveys, comparing the page's verdict, Sensors tab, count to collect and suggested dates with a brute-force search. They all agreed.
- A stranger and a neighbor making others' calls, eight layings at once, a lost reply, restarts, double clicks, a shared phone, and forms left open while someone else changed the spot or the survey.
- The count's link on four screen sizes, a second time and from the email's address. Midnight in Chile on the survey's last day.
- Odd pastes, serials and notes, and the years 0 and 9999.
- A relay that refuses some of the team, 1,500 invitations across a crash, and expired invitations.
- 2,000 spots with 200 owners. The survey opened within 2 s, and each tab within 0.3 s.

### For the owner to decide
Each of these was seen, and could be meant. The ones that could hurt most come first.
1. **Moving a refused spot by one meter gets around the refusal.** Bo refuses 600 m. Raul, a researcher, moves the spot to 601 m under his own name and allows it. A sensor is recorded there with no question, and nothing at that spot says that Bo refused. A refused spot that's moved a meter also lets its owner be emailed again. README.md names this gap. Should a nearby refusal be shown?
2. **A new "The line ends at" keeps every permission.** With a sensor in the ground at 650 m, East was changed to North. Nothing was asked, Cy's spot stayed allowed, and Cy's page didn't change. "650 m from West" may now be other ground. A new start does end permissions (NOTES.md, rule 3). Should a new end?
3. **If a spot changes hands with its sensor buried, the wrong person may be told.** This is NOTES.md's open question, and it cuts both ways:
   - Bo hosts a sensor at 600 m and refuses. The spot goes to Di, the sensor is collected, and the spot comes back to Bo. He's shown only "You refused this spot.", and nothing says that the sensor has gone.
   - Di allows 300 m, and a sensor is laid there on April 8. The spot goes to Ann, and the sensor is collected. Ann is shown "A sensor was here from Apr 8 to Apr 9", which tells her that one was laid while the spot was Di's.
4. **Invitations and requests for answers are lost in a long mail outage.** After the relay had been down for four days, neither was ever sent, though the owner still had a spot to answer. The owner's row kept its "Last emailed" time, so the team would take it as sent. They can send both again. NOTES.md doesn't list this among the reasons to drop an email.
5. **A recording mistake is shown to the owner as a real sensor.** A wrong serial at 300 m was mended as README.md says, by collecting it and laying it again. Ann, who has had one sensor, is shown both "A sensor has been here since Jan 8" and "A sensor was here on Jan 8, 2027, and has been collected." That line can't be taken back.
6. **Deleting a survey takes away its owners' record of having hosted a sensor.** The researcher is warned that the log goes, but not that owners lose their lines.
7. **In a browser set to Chilean Spanish (es-CL), a range mixes two styles of date,** as in "Usted autorizó: 1 ene – 31-01-2027". The days are right, but most owners will see it that way.
8. **Serials such as MAR12 and SEP-01 have no ' before them** in the sensor log, nor does MAR12 in the field sheet. Stet's csv guide says that a spreadsheet reads MAR12 as a date. No spreadsheet was at hand to try it.
