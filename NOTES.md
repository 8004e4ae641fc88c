# Notes

## Rules that always hold

### Who may see and do what
- A **visitor** can only sign in or join. Whoever joins is a landowner, with no land until a researcher lists some.
- A **landowner** sees their own spots and answers, since what day a sensor has been on one, the days that those collected from them there were laid and collected, and the name, starting place, description, contact and dates of the surveys that those are in. They never see another owner, another owner's spots, answers or sensors, how many of those there are, a serial, whether an email was delivered, where to lay, or the state of the line, so nobody is pressed by what a neighbor said.
- A **researcher** sets up surveys, lists spots, invites landowners, sees every answer, and records sensors as laid and collected. There's one research team, so every researcher works on every survey. A researcher who owns land answers for it like anyone else.
- An **admin** is a researcher who also gives out roles.

### Permission
1. Nobody but a spot's owner can allow or refuse it, not even an admin, and no answer is taken on paper. So every owner needs an email address, and land with several owners is answered for by one of them.
2. An answer is for the spot that its owner saw. A permission ends if the spot is moved, described differently or given to another owner. A refusal is remembered, with its note and date, by survey, distance and owner. Whenever that owner has a spot at that distance in that survey, it's refused, however it got there. That ends only when they answer differently there, or the survey is deleted, so nothing else that a researcher does ends it.
3. Any change to a survey's starting place or description ends all of its permissions, and no refusal. Nothing else erases an answer and leaves its spot as it was.
4. Only researchers change surveys and spots. A refused spot can go to another owner, for whom it's unanswered. But nobody, not even an admin, may put a spot under their own name at a distance that someone else has refused. Another researcher has to do that.
5. Every spot is on the line of a survey that exists, and has an owner with an account. No pasted row goes to an account with another name, even one that an earlier row has just invited.

### The line
6. A spot is usable only if its owner's account is enabled, and they've allowed every day of the survey period, under its present starting place and description.
7. The line is ready only when every gap, including those at both ends, is within the limit.
8. The spots that are suggested for a gap are unanswered, would close it if they were all allowed, and are as few as possible. A gap is only said to be blocked if no unanswered spots could close it.

### Sensors
9. A sensor stays on record, where it was laid, until a researcher collects it. Meanwhile its spot can't be moved or removed, its survey can't be deleted, and the line's starting place can't change. Its row in the log then lasts, unchanged, until the survey is deleted.
10. A spot holds one sensor, and a serial is in the ground only once, across all surveys. Collecting from an outdated page never collects a later laying.
11. A sensor is "Collect now" exactly when it has no permission to be there today. Otherwise it's "Collect by" the last day of the unbroken run, from today, that's in the survey period and allowed by its spot's present owner. A disabled owner allows no day.
12. Unless a spot is usable and today is in the survey period, a sensor is only recorded there once the researcher has been told why there's no permission, and has confirmed that it's already in the ground. That's judged when it's saved.
13. The spots marked Lay are the fewest empty usable ones that, with the sensors on usable spots, leave the same too-wide gaps as all the usable spots do. Once the survey is over, none is Lay.
14. Neither a sensor nor a mail failure ever stops an owner's answer.
15. The days that an owner is shown are those of a real laying, as the sensor log has them. No laying is shown as collected while its sensor is still in the ground.
16. The team is emailed whenever an owner refuses a spot that has a sensor and wasn't already refused, even if it's "Collect now" already.
17. No owner is told that a spot won't be used while a sensor is on it. If it's allowed for other dates, they're told that the sensor may stay until the crew's "Collect by" date, or that it's due to be collected now.

## Other rules
SPEC.md and README.md give the rest.

### Distances and dates
- Distances are whole meters from the start of the line, and no two spots of a survey have the same one.
- A gap that's exactly as wide as the limit is within it. The limit has to be shorter than the line, or a line with no sensors would count as ready.
- A period includes its first and last days. An owner may give several, and those that touch or overlap count together.
- "Today" is the date in mainland Chile. A survey can't be given dates that are over.

### Answers and refusals
- An owner can change their answer at any time, even during the survey. One answer for several spots is saved for all of them or none. Its form shows the survey's present starting place and description.
- A spot that's allowed for other dates has been answered, so it isn't suggested.
- Researchers see a disabled owner's spots as "Owner disabled", unless they're refused, and the chart of dates leaves them out. The answers count again once the account is enabled.
- Before a change to a survey ends any permissions, the researcher is told how many, and confirms or cancels. That counts those for other dates, and those of disabled owners. If the number has changed by then, the edit is only saved if no permission is left to end. Changing the words back brings none back.
- A spot's details and its row on the field sheet give each other person who has refused its distance, and when, with the oldest first.

### Pasting
- A paste adds all of its rows or none. Rows are numbered as they were pasted, counting a heading and blank lines.
- Blank rows are skipped, and so is a first row that has four cells of words, with no digit or @.
- An owner is known by their email address, and a new one has to be in ASCII. A pasted name may differ from its address's in case, accents, tildes and extra spaces, and may be blank if the address is known. In the form for one spot, a name only counts for a new address.
- A row with any other name is refused with its number, its address and both names. One with a missing or malformed address is refused with its number.
- Of several faults, only the first is reported. Every row is first read, for a stray quotation mark, four cells, a distance and a place. Then each row in turn is checked for a bad address or another person's name, a distance that's past the end or taken, a new address with no name, and last a researcher's own spot where someone else has refused.

### Suggestions
- No spots are suggested for a blocked gap, until a new spot, a new answer or other dates unblock it.
- A new spot is suggested where it would space a hole's sensors evenly. If a spot is there already, it's at the furthest free point within the limit of the hole's start.
- Suggested dates keep the survey's length. They leave the fewest meters blocked, and if that's none, need the fewest approvals. They assume that whoever hasn't answered could allow any dates. A survey whose dates are over is always offered some.

### Laying and collecting
- A serial has 1 to 40 characters, ignoring case and surrounding spaces. It's shown as it was typed, without those spaces.
- A confirmation that a sensor is already in the ground is for the reason that was given. If the reason has changed by then, the researcher is asked again.
- If there are several reasons to collect a sensor now, the one that's given is the first of: refused, owner disabled, unanswered, the survey hasn't started or is over, and not allowed today.
- The Sensors tab lists "Collect now" by distance, the other sensors by date and distance, the spots to lay, and last the other empty usable spots, as Spare. A sensor on any other spot is recorded from that spot's details.
- The count beside the verdict is a link that brings the Sensors tab into view with "Collect now" first, even if the list had been searched, sorted or paged.
- What the crew goes by follows the saved dates and answers, and never a trial. That's the survey's heading, a spot's details, where to lay, when to collect, the count beside the verdict and the field sheet.
- A change that a sensor stands in the way of is refused with the serial and distance of each one to collect first.
- The field sheet has every spot that's usable or has a sensor. The sensor log has every laying, oldest first, with places and names as they were then, and times in mainland Chile. In both, a serial that a spreadsheet would change as a number, such as 007, has a ' before it.

### An owner's page
- An owner's surveys are listed by their first day, with those that are over last. Of two that start on the same day, the one that was set up earlier is first.
- A collected sensor is remembered by survey, distance and the owner at its collection, even if it was laid for another. Whenever that owner has a spot there, it has a line for each such laying, the latest first, below the sensor that's there now. No answer or edit of the survey hides them.

### Mail
- Apart from codes and links for accounts, an owner is only mailed when they're first listed, which invites them, and when a researcher asks for their answers. So nobody is told by mail that a spot was added or given away, that the dates moved, that a permission ended or that a sensor was collected.
- A researcher can ask an owner about a survey once in 24 hours, even if that email fails. The survey mustn't be over, and the owner has to be enabled and have a spot that's unanswered or allowed for other dates. If the email has to wait, it's dropped once any of that stops being true, and a newer one replaces it.
- An owner who hasn't accepted their invitation gets a new one in place of that email, which ends their earlier link. If they were invited as a researcher or an admin, only an admin can send it.
- "Email not delivered" is on an owner's row in every survey of theirs, and only a later try at an invitation or a request for answers ends it. A try that the relay never confirmed has failed. Of two tries that overlap, the latest is the one that began last.
- The email about collecting sooner goes once to every researcher and admin who can sign in, even if the answer is for several surveys. It names the surveys and distances, and never the note. If it has to wait, it's tried until it's sent, whatever has become of the sensor, unless its reader has been demoted or disabled meanwhile.

### Every screen
- In any Spanish, a date has its month by name, as in "1 abr – 30 abr 2027". That includes the times of answers, the field sheet, and the Spanish half of the email that asks for answers. Only date fields, the sensor log and the names of downloads use digits.
- A click outside a dialog doesn't close it. Cancel and Escape do, and discard what was typed.
