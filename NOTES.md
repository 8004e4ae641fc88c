# Notes

## Rules that always hold

### Who may see and do what
- A **visitor** can only sign in or join. Whoever joins is a landowner, with no land until a researcher lists some.
- A **landowner** sees their own spots and answers, since what day a sensor has been on one, the days that those collected from them there were laid and collected, and the name, starting place, description, contact and dates of the surveys that those are in. They never see another owner, another owner's spots, answers or sensors, how many of those there are, a serial, whether an email was delivered, where to lay, or the state of the line, so nobody is pressed by what a neighbor said.
- A **researcher** sets up surveys, lists spots, invites landowners, sees every answer, and records sensors as laid and collected. There's one research team, so every researcher works on every survey. A researcher who owns land answers for it like anyone else.
- An **admin** is a researcher who also gives out roles.

### Permission
1. Nobody but a spot's owner can allow or refuse it, not even an admin, and no answer is taken on paper. So every owner needs an email address, and land with several owners is answered for by one of them.
2. An answer is for the spot that its owner saw. A permission ends if the spot is moved, described differently or given to another owner. A refusal is remembered, with its note and date, by survey, distance and owner. Whenever that owner has a spot at that distance in that survey, it's refused, however it got there. That ends only when they answer differently there, or the survey is deleted, so nothing else that a researcher does ends it.
3. Any change to a survey's starting place or description ends all of its permissions, and no refusal. Nothing else erases an answer and leaves its spot as it was.
4. Only researchers change surveys and spots. A refused spot can go to another owner, for whom it's unanswered. But nobody, not even an admin, may put a spot under their own name at a distance that someone else has refused. Another researcher has to do that.
5. Every spot is on the line of a survey that exists, and has an owner with an account. No pasted row goes to an account with another name, even one that an earlier row has just invited.

### The line
6. A spot is usable only if its owner's account is enabled, and they've allowed every day of the survey period, under its present starting place and description.
7. The line is ready only when every gap, including those at both ends, is within the limit.
8. The spots that are suggested for a gap are unanswered, would close it if they were all allowed, and are as few as possible. A gap is only said to be blocked if no unanswered spots could close it.

### Sensors
9. A sensor stays on record, where it was laid, until a researcher collects it. Meanwhile its spot can't be moved or removed, its survey can't be deleted, and the line's starting place can't change. Its row in the log then lasts, unchanged, until the survey is deleted.
10. A spot holds one sensor, and a serial is in the ground only once, across all surveys. Collecting from an outdated page never collects a later laying.
11. A sensor is "Collect now" exactly when it has no permission to be there today. Otherwise it's "Collect by" the last day of the unbroken run, from today, that's in the survey period and allowed by its spot's present owner. A disabled owner allows no day.
12. Unless a spot is usable and today is in the survey period, a sensor is only recorded there once the researcher has been told why there's no permission, and has confirmed that it's already in the ground. That's judged when it's saved.
13. The spots marked Lay are the fewest empty usable ones that, with the sensors on usable spots, leave the same too-wide gaps as all the usable spots do. Once the survey is over, none is Lay.
14. Neither a sensor nor a mail failure ever stops an owner's answer.
15. The days that an owner is shown are those of a real laying, as the sensor log has them. No laying is shown as collected while its sensor is still in the ground.
16. The team is emailed whenever an owner refuses a spot that has a sensor and wasn't already refused, even if it's "Collect now" already.
17. No owner is told that a spot won't be used while a sensor is on it. If it's allowed for other dates, they're told that the sensor may stay until the crew's "Collect by" date, or that it's due to be collected now.

## Other rules
- Distances are whole meters from the start of the line. A gap that's exactly as wide as the limit is within it.
- The limit has to be shorter than the line, or a line with no sensors would count as ready.
- No two spots of a survey are at the same distance.
- A period includes its first and last days. An owner may give several, and those that touch or overlap count together.
- A spot that's allowed for other dates has been answered, so it's neither usable nor suggested.
- While an account is disabled, its spots are neither usable nor suggested, for any dates. Researchers see them as "Owner disabled", unless they're refused. The answers are kept, and count again once it's enabled. Meanwhile the chart of dates leaves them out, and those spots aren't counted as unanswered.
- An owner can change their answer at any time, even during the survey. One answer for several spots is saved for all of them or none, and is refused if it names any spot twice.
- Before a change to a survey ends any permissions, the researcher is told how many, and confirms or cancels. That counts those for other dates, and those of disabled owners. If the number changes meanwhile, nothing is saved. Changing the words back brings none back, and nobody is mailed.
- An answer from a page that showed another starting place or description isn't saved, even if it's a refusal. The form for an answer shows both, so the owner sees the new ones.
- Where a spot is at a distance that someone else has refused, its details and its row on the field sheet say who refused, and when. No landowner learns of that but the one who refused. A spot's former owner isn't mailed.
- A researcher whom another has given such a spot may still describe it differently.
- An owner's surveys are listed by their first day, with those that are over last. Of two that start on the same day, the one that was set up earlier is first.
- No spots are suggested for a blocked gap, until a new spot, a new answer or other dates unblock it.
- A new spot is suggested where it would space a hole's sensors evenly. If a spot is there already, it's at the furthest free point within the limit of the hole's start.
- "Today" is the date in mainland Chile. A survey can't be given dates that are over, and a permission needs at least one day that hasn't passed.
- Suggested dates keep the survey's length. They leave the fewest meters blocked, and if that's none, need the fewest approvals. They assume that whoever hasn't answered could allow any dates. A survey whose dates are over is always offered some.
- Listing a spot for a new email address, which has to be in ASCII, mails an invitation. Any other mail to an owner is sent when a researcher asks for it, so nobody is told by mail that a spot was added or the dates moved.
- A researcher can email an owner about a survey once in 24 hours, while it isn't over, and only if they have a spot that's unanswered or allowed for other dates. A refused spot is never a reason to email them.
- An owner who hasn't accepted their invitation gets a new one in place of that email, which ends their earlier link. If they were invited as a researcher or an admin, only an admin can send it.
- If an email that asks for answers has to wait, as when the mail relay is down, it's dropped once the owner has nothing left to answer, their account is disabled or the survey is over. A newer one replaces it.
- An owner's row on the Owners tab, in every survey of theirs, says "Email not delivered" while the latest try at mailing them an invitation or a request for answers has failed. That includes a try that the relay never confirmed. Of two tries that overlap, the latest is the one that began last.
- Only a later try at one of those emails ends that. Signing in or answering doesn't, and nor does dropping an email, or sending another kind. A failed request still counts toward the 24 hours.
- In a tie, each spot marked Lay is as far along the line as it can be. Every other empty usable spot is Spare, as all of them are once the survey is over. Trials change neither that nor when to collect, and sensors don't change the verdict or whom to ask.
- A serial has 1 to 40 characters, ignoring case and surrounding spaces. It's shown as it was typed, without those spaces.
- A confirmation that a sensor is already in the ground is for the reason that was given. If the reason has changed by then, the researcher is asked again. A sensor isn't recorded if its spot has been moved since the form was opened.
- If there are several reasons to collect a sensor now, the one that's given is the first of: refused, owner disabled, unanswered, the survey hasn't started or is over, and not allowed today.
- The Sensors tab lists "Collect now" by distance, the other sensors by date and distance, the spots to lay, and last the spares. A sensor on any other spot is recorded from that spot's details.
- While any sensors are "Collect now", their number is beside the verdict, whatever the trial. It's a link that brings the Sensors tab into view with those first, even if the list had been searched, sorted or paged.
- A collected sensor is remembered by survey, distance and the owner at its collection. Whenever that owner has a spot at that distance in that survey, it has a line for each such laying, the latest first, below the sensor that's there now. So a spot that's moved or given away leaves them behind, and no answer or edit of the survey hides them. Nobody is emailed about them.
- If a spot changes hands with its sensor in the ground, the collected sensor is shown only to its owner at collection, with the day that it was really laid. A former owner isn't shown it, even if they get the spot back.
- Sensors that were collected before the log recorded owners' accounts are shown to no owner, since a name doesn't say whose they were.
- A change that a sensor stands in the way of is refused with the serial and distance of each one to collect first.
- The field sheet has every spot that's usable or has a sensor. The sensor log has every laying, oldest first, with places and names as they were then, and times in mainland Chile. In both, a serial that a spreadsheet would change as a number, such as 007, has a ' before it.
- The email about collecting sooner is sent for a new refusal under a sensor, and for an answer that brings a sensor's date forward or turns it to "Collect now". Before a survey starts, an answer is judged as it would be on the first day. Every researcher and admin who can sign in gets one email, even if the answer is for several surveys. It names the surveys and distances, and never the note. Nothing else sends it.
- If that email has to wait, it's tried until it's sent, whatever has become of the sensor, unless its reader has been demoted or disabled meanwhile.
- A paste of several spots adds all of them or none. An owner is known by their email address. In the form for one spot, a name only counts when they're first invited.
- A pasted name may differ from its address's in case, accents, tildes and extra spaces, and may be blank if the address is known. The first row with any other name is refused with its number, its address and both names. One with a missing or malformed address is refused with its number. Rows are numbered as they were pasted, counting a heading and blank lines.
- A paste's first row is skipped as a heading if it has four cells of words, with no digit or @. No other row is skipped unless it's blank.
- In any Spanish, ranges and single days have the month by name, as in "1 abr – 30 abr 2027". That includes the times of answers, the field sheet, and the Spanish half of the email that asks for answers. Date fields, the sensor log and the names of downloads keep their digits.
- A click outside a dialog doesn't close it. Cancel and Escape do, and discard what was typed.
