# Notes

## Open questions
The brief leaves these open. Each says what the app does today.

- **What if a changed screening answer lands in a full quota?** The change is accepted, and the respondent loses all of their places. Refusing it would keep them counted under an answer that they've said is wrong. The page warns them first.
- **What if someone matches no quota?** They're let in, since no cap applies to them. To limit the total, add a quota for everyone. To keep a group out, give it a cap of 0.
- **May someone who was turned away try other answers?** Yes, since the brief lets people change them. They aren't told which quota was full, but a determined person could find answers that fit. So a cap of 0 doesn't keep out a minor who says so and then picks another age. The alternative is to make a refusal by a cap of 0 final.
- **Should results wait until several people have finished?** They don't, since the brief asks for the figures as they stand. So a researcher who knows when one person takes the survey can work out their answers from what changes. The held places show their screening answers even if they never finish. The alternative is to show figures only in batches.
- **May one person hold a place again and again?** Yes. Each new hold has the full time, whether the last one ran out, they left, or they changed an answer to a full quota and back. The place is open in between, but a quick person or a script can keep it for ever without finishing. The alternative is a limit on each person's holds, or a wait between them.
- **May an admin take a survey that someone else wrote?** Yes, and they're counted, though they can see its quotas and results, and change its caps. The alternative is to bar everyone who can run it.
- **How many surveys may a researcher have?** Any number, and the largest takes over a megabyte. So one who makes thousands of copies could fill the server's memory, which stops everyone from saving. The alternative is a limit for each researcher.

## Rules that always hold
Places:
1. No quota is overfilled. Its finished surveys and unexpired holds never add up to more than its cap, even when two people want the last place at once, or the cap is lowered.
2. A respondent has a place in every quota that their screening answers match, or in none.
3. Changing a screening answer releases the places that no longer fit.
4. Nobody loses a place before their time is up, except by their own doing.
5. A hold lasts for the survey's time limit. Changing an answer doesn't extend it, though someone who loses their places that way can ask for a new one.
6. Nobody finishes without an unexpired hold and an answer to every question.
7. Nobody is counted twice in a survey, and a finished survey is never changed or removed.
8. Once a survey is published, its questions and who counts in each quota are fixed.
9. Nobody is let in without exactly one answer to each screening question.
10. Within a survey, no two choices, quotas or questions share an id, and a quota names only the choices of screening questions.

People:
- **A respondent** is anyone who joins. They see the open surveys and their own answers. They never see a draft, a quota, a tally or anyone else's answers, and nobody else can answer for them.
- **A researcher** also writes and runs surveys of their own, and sees their places and tallies. They aren't shown who gave which answers, and an unfinished survey shows only in their counts. They can take other people's surveys, but not their own.
- **An admin** can also run every researcher's surveys, so that none is stranded when its author leaves. Admins invite people, give roles and disable accounts.

## Other rules
- A survey needs a screening question and a main question before it's published. It can't go back to being a draft, and only a draft can be deleted. To change a published one, copy it to a new draft.
- A published survey's title, introduction, time limit, quota names and caps can still change. A new time limit applies only to new holds.
- Every open survey is listed for everyone who is signed in, even if its quotas are full.
- Closing a survey lets nobody start. Those who hold places may still change their answers and finish. It can be reopened.
- A screening question takes one answer. A main question takes one, or at least one if it says "Choose all that apply".
- Someone matches a quota if, for each question that it names answers to, they gave one of those.
- A hold is over at its deadline, even if there's room. The answers are kept, and the respondent can ask for a new hold, which has the full time.
- There's no waiting list. Someone who was turned away can check again, and an open place goes to whoever asks first.
- Finish is refused if the saved answers aren't the ones on the screen, as after a change on another device. Asking again for a place goes by the saved answers.
- Leaving an unfinished survey releases its places and erases its answers. They may stay in the server's files for a day, and in backups.
- Screening answers are only saved by Continue, so a reload before then clears them. A dialog's Cancel or Escape discards what was typed in it.
- The researcher's totals count each respondent once, by where they stand now. Someone who was turned away and later got in isn't counted as turned away.
- A choice or a question that a quota depends on can't be removed until the quota is changed.
- Quotas may share a name. The results and the preview then add who counts in each.
- A tally's percentages are of the finished surveys, and are rounded, so they needn't add up to 100.
- The spreadsheet's rows are sorted by their answers, so their order doesn't say who joined or finished first. Several choices in a cell are separated by semicolons, even if a choice has one of its own. One person can have four downloads running at once.
- A survey has up to 50 questions, of 2 to 20 different choices each, and up to 100 quotas. A cap is from 0 to 100,000, and a time limit from a minute to a day.
