# Reviews
The bugs below have been fixed, and the owner has decided each case. NOTES.md has the rules that hold now.

## 2027-01-08, of d46e61a
Two bugs were seen. Nothing overfilled a quota, miscounted a survey or showed anyone another's answers.

**Tried,** on the built server, with Chromium for the page:
- "Finish now" after real holds ran out: in a quota that had filled, under a cap of 0, after a third hold, and from a page that was out of date.
- 35 late finishes and screenings at once for five places, then a kill and a restart.
- Answering offline, on a slow connection, across the deadline, from two devices, and after a reload or Back.
- A question's form at four screen sizes and as a phone, with dragged choices, a double click and someone else's edit.
- Odd and long text on the page and in the spreadsheet, and calls by visitors and by a respondent who may not make them.
- Up to 19,000 holds in one survey, running and then expired.

### Bugs
**1. If enough holds expire between two requests for a place, nobody can get into that survey again.**
- Input: take the example, raise each cap but that of Minors to 100,000, add 94 quotas for everyone with the same cap, and publish it. 10,000 people hold as 18–34 and South, which is 98 places each, and answer nothing more. All of their holds run out before anyone else asks for a place. A newcomer then screens.
- Right answer: they get a place. The survey is within its limits, Whole sample shows 0 completed, 0 held and 100,000 open, and only a full quota may keep someone out.
- What it did: after about 3 seconds it answered 413, "this needs more than a request's memory limit of 268435456 bytes: nothing was saved, so ask for less at once". So did each later screening, "Get a new place" and a change of cap. Neither a restart nor closing and reopening cleared it. Other surveys still worked.
- It takes a very large survey. It failed with 10,000, 12,000, 15,000 and 19,000 such holds, and worked with 8,000, in 3.6 s. It also worked with 19,000 holds of four places each.

**2. On a phone, one long choice puts Save and Cancel off the screen in a question's form.**
- Input: in the example's draft, change "Taste" to "Whether the growers were paid a fair price for their beans and their work", which is 73 of the 100 characters allowed. At 390 by 800, with Chromium's mobile emulation on, edit Matters or choose "Add a main question".
- Right answer: Save and Cancel are in view, "on a phone too", as the ticket and NOTES.md say.
- What it did: the choice ran off the side of the list of questions, and made the page 489 wide. The form opened with its right edge cut off, and with both buttons 930 to 962 down a screen of 800. A choice of 53 characters was fine. In a narrow desktop window, the list still scrolls sideways.
- Respondents meet it too. The screening answer "In the North of England, including Yorkshire, the North East and the North West" runs off the screen under "About you", and makes their page 486 wide.

### For the owner to decide
Each of these was seen, and may be what you want. NOTES.md names all but the first and the last.
1. **A last change that arrives late is dropped, and "Finish now" counts the earlier answer.** Bo changed Taste to Price two seconds before his deadline, on a connection that dropped for three, and his screen showed Price. He was then told "You've answered everything." and that his answers are saved, but not that Price wasn't. His row says Taste. Should the page say which answer was lost?
2. **"Finish now" counts answers that the page never showed.** Flo's page was offline and said North. On another device she changed to Midlands and Convenience, and ran out of time again. The old page's press counted those, where Finish would have been refused.
3. **A complete survey is lost when a third hold runs out.** Cy had answered everything, and was refused with "You have no tries left." The ticket makes no such exception.
4. **A late finisher whose quota is full loses the button.** Ann pressed it and was turned away. When the place opened again she had only "Check again", which uses a hold and needs Finish as well.
5. **Setting a cap to 0 for a moment bars a late finisher for good.** Di pressed "Finish now" meanwhile, on a page with no warning of that, and still didn't qualify once the cap was back at 20.
6. **A second email address gets round a screen-out.** Someone who was screened out as Under 18 joined again, said 18–34, and was counted.
7. **The live figures give away one person's answers** to a researcher who knows when they took the survey. Respondents are told only that researchers "aren't shown your name".
8. **The spreadsheet puts an apostrophe before some ordinary choices.** `18-34` with a hyphen is written as `'18-34`, and so are `1-2`, `5+`, `$10`, `10%` and `True`. That stops Excel from converting them, but the cells no longer match the survey's labels.

## 2027-01-08, a second look, of e2e7ae7
One small bug was seen, in the countdown. No code has changed since the review above, so its two bugs are still open, and weren't tried again.

**Tried,** on the built server, with Chromium for the page:
- Accounts: joining by a survey's link, invitations that were repeated, disabled or withdrawn, resets, a shared device, a session that ends mid-survey, a demoted author, and a mail relay that's down, slow or refusing.
- Setting up a survey: odd caps, two people editing one quota, publishing during an edit, Back with a dialog open, reordering by keyboard, and the quotas, results and lists on a phone.
- Answering: Back and reload after leaving or changing an answer, quick ticks, the keyboard, eight tabs, and a device whose clock is wrong.
- About 20,000 people, 32 at a time, in a survey of 30 questions with conditions and 52 quotas, of which 14 filled. Each quota's completed count, every tally and base, and all 18,219 rows of the spreadsheet matched a separate model. A release build then opened that data.
- The data folder behind a link, missing, damaged or in use by another server. The last three stop the server from starting, except that a log that's cut short is opened up to the cut, with a line in the server's log.

Backups weren't tried, since `stet deploy docker` needs a tool that this machine lacks.

### Bugs
**1. On a device whose clock is wrong, the countdown can promise minutes that the respondent doesn't have.**
- Input: publish the example with a time limit of 2 minutes. On a device whose clock is five minutes slow, hold as 18–34 and North, which rightly shows 1:58. Go to the list of surveys, lose the connection, press Back, and get the connection back about five seconds later.
- Right answer: about 1:45 once the page is online again, as a device with a good clock showed after the same steps. The countdown is their only warning before they lose their places and one of their three holds.
- What it did: it said "Your place is held for 6:45", with no warning, and never put itself right. It went from 5:00 straight to "Your time ran out".
- The same happens on a good connection if a clock that's five minutes fast is corrected during the hold: 1:58 became 6:52. Correcting a slow one took five minutes off the display. The server's deadline was right each time.

### For the owner to decide
Each of these was seen, and may be what you want. NOTES.md has the rules behind the last two.
1. **Retyping a choice leaves its quota under the old name.** A draft was split by "Where do you live?", and North, Midlands and South were then retyped as Scotland, North and Midlands, with South added. Results for "North" were then those of people who said Scotland, and South had no cap of its own. The quota table's "Who counts" shows this, but the menu in Results gives only the name.
2. **Enter on a tick box finishes the survey for good.** With everything answered, Enter on a box of "Choose all that apply" counted the survey at once. Browsers do that in any form, but someone who meant to tick the box can't take it back.
3. **Questions with the same wording can't be told apart.** Two that say "Why?" have the same heading in the spreadsheet. When 14 had the same wording, Finish said only "Choose an answer to “How satisfied are you?”", and marked none of them.
4. **Someone who is turned away can try other answers until some fit.** One account was turned away six times as it changed its region, and got a place on the seventh. Nothing shows the researcher that it did.
5. **Disabling an account doesn't give back its places.** A disabled person's hold stayed, and another's finished survey stayed counted. So a survey that's known to be false can't be taken out of a quota or the results.
