# Notes

## Open questions
There are none.

## Rules that always hold
Places:
1. No quota is overfilled. Its finished surveys and unexpired holds never add up to more than its cap, even when two people want the last place at once, or the cap is lowered.
2. A respondent has a place in every quota that their screening answers match, or in none.
3. Changing a screening answer releases the places that no longer fit.
4. Nobody loses a place before their time is up, except by their own doing. Holds that have run out never keep anyone out, however many there are.
5. A hold lasts for the survey's time limit. Changing an answer doesn't extend it, though someone who loses their places that way can ask for a new one, if they have one left.
6. Nobody finishes without an answer to every question that they're asked. They also need an unexpired hold, or else to press "Finish now" after one has run out, while they could still get another.
7. Nobody is counted twice in a survey, and a finished survey is never changed or removed.
8. Once a survey is published, its questions, with their conditions and exclusive marks, and who counts in each quota are fixed.
9. Nobody is let in without exactly one answer to each screening question.
10. Within a survey, no two choices, quotas or questions share an id, and a quota names only the choices of screening questions.
11. Nobody who was screened out ever gets a place in that survey.
12. Nobody starts a fourth hold in a survey, even by leaving, racing two tabs, or waiting for a restart.
13. Nobody else is shown which quotas a person counts in, or that they were screened out.

Routing:

14. Nobody, finished or not, has a saved answer to a question that they aren't asked.
15. No saved answer has an exclusive choice along with another.
16. A question's base is exactly the counted surveys that were asked it.
17. A screening question has no condition, and a main question's names only the choices of screening questions and of earlier main questions.

Finishing late:

18. "Finish now" counts a person once, with exactly the answers that they had saved. Nobody is counted without pressing Finish during a hold, or "Finish now" after one.
19. The page that made a change which came too late never offers "Finish now" as if it had been saved.

People:
- **A respondent** is anyone who joins. They see the open surveys and their own answers. They never see a draft, a quota, a tally or anyone else's answers, and nobody else can answer for them.
- **A researcher** also writes and runs surveys of their own, and sees their places and tallies. They aren't shown who gave which answers, and an unfinished survey shows only in their counts. They can take other people's surveys, but not their own.
- **An admin** can also run every researcher's surveys, so that none is stranded when its author leaves. Admins invite people, give roles and disable accounts. They may take a survey that someone else wrote, and are counted in it.

## Other rules
- A person is an account, and anyone may join. So someone who is screened out, or has used their holds, can start again under another email address.
- Disabling an account gives back none of its places. Its hold runs on, and its finished surveys stay in the quotas and the results, even if they're known to be false.
- A survey needs a screening question and a main question before it's published. It can't go back to being a draft, and only a draft can be deleted. To change a published one, copy it to a new draft.
- A published survey's title, introduction, time limit, quota names and caps can still change. A new time limit applies only to new holds.
- Every open survey is listed for everyone who is signed in, even if its quotas are full.
- Closing a survey lets nobody start. Those who hold places may still change their answers and finish. It can be reopened.
- A screening question takes one answer. A main question takes one, or at least one if it says "Choose all that apply".
- A main question is asked if, for each question that its condition names, the person gave one of the ticked choices. A skipped or unanswered question meets no condition. With no ticks, everyone is asked it.
- When a changed answer, main or screening, stops a question being asked, its answer is erased, and so on down the chain, even if the change costs them their places. If the question comes back, it's unanswered. An answer to a question that isn't asked is refused, even an empty one.
- The page and the preview show and count just the questions that are asked. If no main question is, the respondent still presses Finish, or "Finish now" if their time runs out.
- A skipped question isn't a secret. A holder's browser is sent all of the main questions and their conditions, and the list of surveys counts them all.
- Only a "Choose all that apply" question has exclusive choices, and changing its kind drops the marks. Ticking one clears the question's other ticks, and ticking another clears it. A request that gives both is refused.
- An edit, move or deletion that would break rule 17 is refused, and names the first question whose condition it would break, even if a quota stands in its way too. A condition that nobody can meet is allowed.
- A question's form keeps its buttons in view while it scrolls.
- No text that the limits allow, even one unbroken word, widens a page or a form. Choices wrap, so that they can be read in full.
- A question's form saves the condition that it shows. If a ticked choice is removed elsewhere, or moved below the question, the form drops that tick, which may leave everyone asked.
- Someone matches a quota if, for each question that it names answers to, they gave one of those.
- Someone who matches no quota is let in. To limit the total, add a quota for everyone.
- A changed screening answer that meets a full quota is accepted, and the respondent loses all of their places. The page warns them first.
- Whoever asks for a place with answers that match a cap of 0 is screened out for good, even if another quota is full too, or the cap is later raised. That includes a holder who changes to such answers, who loses all places, and someone who checks again after a cap was lowered to 0. They're told that they don't qualify, but not why. The screening form and the quota form both warn of this.
- A person gets three holds in each survey, however each one ends. Changing an answer within a running hold uses none, nor does being turned away. The page says when a hold is their last, and if that ends unfinished, that they have no tries left.
- A request for a place from someone who is screened out or has no tries left is refused, and changes nothing. So it can't screen anyone out, and nor can one that's refused because the survey has closed.
- A hold is over at its deadline, even if there's room. The answers are kept, and a respondent who has a hold left can ask for it. It has the full time.
- Once a request for a place or a change of cap has released a hold, it stays over even if the server's clock is set back. If a crowd's holds had just run out then, a new hold may be timed from the last of their deadlines, and so last longer.
- Someone whose time ran out with every asked question answered is told so, and is offered "Finish now", however long ago that was, if the survey is open and they have a hold left. They're then like anyone else who finished.
- The countdown goes by the server's clock, within the limit that README.md gives. It has no figure until the page has learned the time, or from when the device sleeps or has its clock changed until it has learned it again.
- A change that comes too late isn't saved, and the earlier answer stands. For each question whose last change on that page wasn't saved, "Your time ran out" says so above its buttons, until they leave or reload the page, or take their next step. That includes a change that was lost earlier in the hold, and not one whose reply alone was lost.
- "Finish now" is a request for a place, though it uses no hold. It's offered whether or not there's room. A full quota turns them away and a cap of 0 screens them out for good, with their answers kept, though that page doesn't warn of it. Once turned away, they check again and press Finish, as anyone else does.
- There's no "Finish now" after a third hold, even with everything answered.
- "Finish now" from a page that's out of date is refused, and changes nothing, if it wouldn't be offered now, as when they've left or have a new hold. If they've already finished, it just shows "Thank you!".
- There's no waiting list. Someone who was turned away isn't told which quota was full. If they have a hold left, they can check again or give other answers, as often as they like and without the researcher being shown that, and an open place goes to whoever asks first.
- Finish is refused if the saved answers aren't the ones on the screen, as after a change on another device. Asking again for a place goes by the saved answers, and so does "Finish now", even if its page never showed them.
- Leaving an unfinished survey releases its places and erases its answers. They may stay in the server's files for a day, and in backups. The screened out can leave too. Leaving keeps only how many holds the person used, and whether they were screened out.
- A person's list of surveys shows where they can't start again, even after they've left or it has closed.
- In data from before holds were counted, a running or expired hold counts as one, and someone turned away has used none and isn't screened out.
- Enter on a choice, main or screening, does nothing. Space ticks it, and Enter on Finish or Continue presses that. In a researcher's form, Enter on a box saves the form.
- Screening answers are only saved by Continue, so a reload before then clears them. A dialog's Cancel or Escape discards what was typed in it.
- The researcher's five totals count each respondent once, by where they stand now. Someone who was turned away and later got in, or was screened out, isn't counted as turned away. Someone with no tries left counts by how their last hold ended. Someone who has left isn't counted, unless they were screened out.
- The figures are live, and don't wait until several people have answered. So a researcher who knows when one person takes the survey can work out from what changes how they answered, or that they were screened out. Respondents are told only that their names aren't shown.
- A choice or a question that a quota depends on can't be removed until the quota is changed.
- A quota's form saves the group that it shows. If a ticked choice is removed elsewhere, the form drops that tick, which may leave "Everyone". If the survey is published meanwhile, an edit goes back to the published group.
- Results that are set to a quota go back to everyone who finished if it's deleted.
- A quota follows its choices and keeps its name when they're retyped. So one that's called "North" may count those who said Scotland, which "Who counts" shows and the menu in Results doesn't.
- Questions may have the same wording. The spreadsheet's headings, and a message that quotes one, then don't tell them apart.
- Quotas may share a name. The results and the preview then add who counts in each.
- A question's percentages are of the finished surveys that were asked it, within the chosen quota. They're rounded, so they needn't add up to 100. A question with a condition shows it and that base, or "Nobody was asked" and no percentages.
- The spreadsheet's rows are sorted by their answers, so their order doesn't say who joined or finished first. Several choices in a cell are separated by semicolons, even if a choice has one of its own, and a skipped question's cell is empty. One person can have four downloads running at once.
- The spreadsheet puts an apostrophe before a choice that Excel would convert, such as `18-34`, `5+`, `$10`, `10%` or `True`, so that cell differs from its label.
- A researcher may have any number of surveys.
- A survey has up to 50 questions, of 2 to 20 different choices each, and up to 100 quotas. A cap is from 0 to 100,000, and a time limit from a minute to a day.
