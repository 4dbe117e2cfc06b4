# Notes
SPEC.md and README.md give the main rules, and this has the rest.

## Rules that always hold
Places:
1. No quota is overfilled. Its finished surveys and unexpired holds never add up to more than its cap, even when two people want the last place at once, or the cap is lowered.
2. A respondent has a place in every quota that their screening answers match, or in none. Changing a screening answer releases the places that no longer fit.
3. Nobody is let in without exactly one answer to each screening question.
4. Nobody who was screened out ever gets a place in that survey.

Holds:

5. A new hold ends exactly the survey's time limit from now, and changing an answer doesn't extend it. There's one exception. When a crowd's holds expire, the server releases them by saving the last of their deadlines, as the survey's cutoff. If its clock is then set back to before that cutoff, a new hold is timed from the cutoff, and so lasts longer.
6. Nobody loses a place before their time is up, except by their own doing. Expired holds never keep anyone out, however many there are. Once a request for a place or a change of cap has released one, it stays expired even if the clock is set back.
7. Nobody starts a fourth hold in a survey, even by leaving, racing two tabs, or waiting for a restart.

Finishing:

8. Nobody is counted without an answer to every question that they're asked. They also have to press Finish during a hold, or "Finish now" after one has expired, while they could still get another. "Finish now" counts exactly the answers that they had saved.
9. Nobody is counted twice in a survey, and a finished survey is never changed or removed.
10. The page that made a change which came too late never offers "Finish now" as if it had been saved.

Questions and answers:

11. Once a survey is published, its questions, with their conditions and exclusive marks, and who counts in each quota are fixed.
12. Within a survey, no two choices, quotas or questions share an id, and a quota names only the choices of screening questions.
13. A screening question has no condition, and a main question's names only the choices of screening questions and of earlier main questions.
14. Nobody, finished or not, has a saved answer to a question that they aren't asked, or an exclusive choice along with another.
15. A question's base is exactly the counted surveys that were asked it.

People:

16. Nobody else is shown which quotas a person counts in, or that they were screened out.
17. A respondent is anyone who joins. They see the open surveys and their own answers. They never see a draft, a quota, a tally or anyone else's answers, and nobody else can answer for them.
18. A researcher also writes and runs surveys of their own, and sees their places and tallies. They aren't shown who gave which answers, and an unfinished survey shows only in their counts. They can take other people's surveys, but not their own.
19. An admin can also run every researcher's surveys, invite people, give roles and disable accounts. They may take a survey that someone else wrote, and are counted in it.

## Other rules
### Writing a survey
- **Limits.** A survey has up to 50 questions, of 2 to 20 different choices each, and up to 100 quotas. A cap is from 0 to 100,000, and a time limit from a minute to a day.
- **Publishing** takes a screening question and a main question. A published survey can't go back to being a draft, or be deleted. Its title, introduction, quota names, caps and time limit can still change, and a new limit applies only to new holds.
- **Copying** makes a new draft, which is how to change the rest. Its title ends in " (copy)", if that fits in 100 characters.
- **Closing** lets nobody start. Those who hold places may still change their answers and finish. A closed survey can be reopened.
- **Answers.** A main question takes one, or at least one if it says "Choose all that apply". Only that kind has exclusive choices, and changing its kind drops the marks. Ticking one clears the question's other ticks, and ticking another clears it.
- **Conditions and quotas** go by ticked choices. Someone meets the ticks if, for each question that has any, they gave one of those. So with no ticks, everyone does. A skipped or unanswered question meets none, and a condition that nobody can meet is allowed.
- **An edit, move or deletion** that would break a condition or a quota is refused. It names the first question whose condition it would break, or else the quota.
- **A form saves the ticks that it shows.** If a ticked choice is removed elsewhere, or moved below the question whose condition names it, the form drops that tick, which may leave everyone. If the survey is published meanwhile, a quota's form goes back to the published group.
- **Names needn't differ.** The results and the preview add who counts to quotas that share a name. Nothing tells apart questions with the same wording. A quota keeps its name when its choices are retyped, so one that's called "North" may count those who said Scotland.

### Taking a survey
- **The list** has every open survey, even if its quotas are full. It also shows where someone can't start again, even after they've left or it has closed.
- **Asking for a place** is pressing Continue, "Check again", "Get a new place" or "Finish now". Continue saves the screening answers, so a reload before then clears them, and the others go by the saved answers. Someone who matches no quota is let in. A request that's refused changes nothing, and so screens nobody out.
- **A full quota** turns someone away, without saying which it was. That includes a holder who changes a screening answer, who is warned first, and loses all of their places. There's no waiting list. While they have a hold left, they can check again or give other answers as often as they like, without the researcher being shown that.
- **Screening out** is for good. It happens to whoever asks for a place with answers that match a cap of 0, even if they held places, another quota is full too, or the cap is later raised. They're told that they don't qualify, but not why. The screening form and the quota form warn of it.
- **Three holds** are all that a person gets in each survey, however each one ends. Changing an answer within a hold uses none, and nor does being turned away. The page says when a hold is their last, and if that ends unfinished, that they have no tries left. In data from before holds were counted, a running or expired hold counts as one, and someone turned away has used none and isn't screened out.
- **A hold expires** at its deadline, even if there's room. The answers are kept, and a new hold has the full time.
- **Skipped questions** aren't shown or counted on the page or in the preview, and an answer to one is refused, even an empty one. When a changed answer, main or screening, stops a question being asked, its answer is erased, and so on down the chain, even if the change costs them their places. If the question comes back, it's unanswered. It isn't a secret, since a holder's browser is sent every main question and condition, and the list of surveys counts them all.
- **Finish** has to be pressed even if no main question is asked. It's refused if the saved answers aren't the ones on the screen, as after a change on another device.
- **"Finish now"** is offered to someone whose time ran out with every asked question answered, however long ago, if the survey is open and they have a hold left. So there's none after a third hold. It uses no hold, and counts the saved answers, even if its page never showed them. It's offered whether or not there's room, so with no warning it may turn them away or screen them out, with their answers kept. Once turned away, they check again and press Finish, as anyone else does. From a page that's out of date, it's refused if it wouldn't be offered now, or shows "Thank you!" if they've already finished.
- **A change that comes too late** isn't saved, and the earlier answer stands. "Your time ran out" names each question whose last change on that page wasn't saved, above its buttons, until they leave or reload the page, or take their next step. That includes a change that was lost earlier in the hold, and not one whose reply alone was lost.
- **Leaving** an unfinished survey releases its places and erases its answers, which may stay in the server's files for a day, and in backups. It keeps only how many holds the person used, and whether they were screened out.
- **A person is an account.** So someone who is screened out, or has used their holds, can start again under another email address. Disabling an account gives back none of its places, and its finished surveys stay in the results.

### Reading the figures
- **The five totals** count each respondent once, by where they stand now. Someone with no tries left counts by how their last hold ended. Someone who has left isn't counted, unless they were screened out.
- **The figures are live.** So a researcher who knows when one person takes the survey can work out from what changes how they answered, or that they were screened out. Respondents are told only that their names aren't shown.
- **Percentages** are of the finished surveys that were asked the question, within the chosen quota, or of everyone's again if that quota is deleted. They're rounded, so they needn't add up to 100. A question with a condition shows it and that base, or "Nobody was asked" and no percentages.
- **The spreadsheet's** rows are sorted by their answers, so their order doesn't say who joined or finished first. A skipped question's cell is empty. Several choices in a cell are separated by semicolons, even if a choice has one of its own. A choice that Excel would convert, such as `18-34`, `5+`, `$10`, `10%` or `True`, gets an apostrophe before it. One person can have four downloads running at once.

### On every page
- Enter on a respondent's choice does nothing. Space ticks it, and Enter on Finish or Continue presses that.
- No text that the limits allow, even one unbroken word, widens a page or a form, and choices wrap so that they can be read in full.
- A question's form keeps its buttons in view while it scrolls. A dialog's Cancel or Escape discards what was typed in it.
