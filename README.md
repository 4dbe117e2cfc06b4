# Quorum

A survey app that screens people into overlapping quotas, and holds their places while they answer.

A **researcher** writes multiple-choice questions, caps the groups that the screening answers define, and watches each quota's completed, held and open places change. A main question can be asked only if certain answers were given, and a choice can be exclusive. The finished surveys are tallied, for everyone or for one quota, with each question's percentages taken of those who were asked it. They can be downloaded as a spreadsheet. A **respondent** answers the screening questions, and then finishes those that apply to them against a countdown. If it runs out with everything answered, "Finish now" counts them in one press, so long as there's still room. They get three holds in each survey, and a cap of 0 screens them out for good. NOTES.md has the rules.

After 15 seconds online with the device's clock left alone, the countdown is within three seconds of the truth, whatever happened before, even if the device slept. A page that hasn't yet learned the true time says "Your place is held" with no figure. So does one whose connection never gets a reply within four seconds, as that can't tell the time closely enough.

## Starting it

    ADMIN_EMAIL=you@example.com ADMIN_PASSWORD=a-long-password stet run --watch

Open http://127.0.0.1:8081 and sign in. Under Research, choose "Start from an example" and publish it. To take it, create an account in a private window, with the code that `stet run` prints in place of mailing it. Admins make people researchers under People, and any admin can demote or disable another. This and the tests need Node 22.15 or later.

    stet prove --thorough
    stet test --thorough --scripts    # also needs Chromium and Python 3

The gate leaves out three slow scripts. One downloads a very large spreadsheet, and two wait for real holds to run out, in the largest survey and for 10,000 people. That last takes a quarter of an hour:

    stet build
    for script in slow/*.py; do
      (app=$PWD; cd "$(mktemp -d)"; PROGRAM=$app/tmp/main PORT=8099 URL=http://127.0.0.1:8099 "$app/$script")
    done

Start reading at src/state.stet and src/rules.stet, which have the data and its rules. src/access.stet says who may do what, and src/taking.stet and src/places.stet give out the places. A request rewrites at most 50 expired holds, and releases the rest by saving a cutoff for their survey. share/routing.stet decides who is asked what. The page is in site/, and share/ has what both sides use.

## What's proved
The proofs are about the server, and not the page. They take each survey as it was saved: that its questions, conditions, quotas and time limit are saved as the researcher entered them is only tested. They take the store and the sign-in on trust, and say nothing of a call that panics or runs out of memory, or of a server that was started with `skip-invariants`.

**Of all the saved data.** These follow from the checks that run on each change and when a new release starts. src/promises.stet states them.
- The finished surveys and unexpired holds whose screening answers match a quota never outnumber its cap.
- A respondent has a place in exactly the quotas that their saved screening answers match, or in none. So a changed answer leaves no place behind.
- Everyone who is let in gave exactly one answer to each screening question. So if each answer has a quota, nobody slips between them.
- A finished survey answers every question that it was asked. Nobody, finished or not, has a saved answer to a question that they aren't asked.
- No saved answer to a main question has an exclusive choice along with another.

**Of every change.** These are also checked as each change is saved.
- No change tries to overfill a quota, lower a published cap below the places that are taken, give someone the wrong places, count an incomplete survey or save an answer to a skipped question.
- Nobody else can change your response, except to end a hold that has expired. A cutoff ends no hold early, and a hold that it has ended stays so.
- A hold starts only in an open survey that someone else wrote, and is given that survey's time limit, from now or from its cutoff if the clock is behind that. Its deadline doesn't move while it runs.
- Whoever is screened out stays so, and never gets a place in that survey.
- Nobody starts a fourth hold in a survey. Each hold that starts is counted, and nothing gives one back.
- Finishing takes an unexpired hold, and only "Finish now" counts someone late. It takes a hold that has run out, an open survey and a hold left, and their saved answers must be counted unchanged.
- A finished survey is never changed or removed.
- Only its researcher or an admin changes a survey, and its author never changes. Once it's published, its questions, conditions, exclusive choices and who counts in each quota are fixed.

**Of a respondent's requests.** These say what a request does if it's accepted. That a fair request is accepted is only tested.
- Screening releases all of the survey's expired holds, and screens out just those whose answers match a cap of 0.
- Screening and "Finish now" turn someone away only if finished surveys and unexpired holds fill a quota that they match.
- Only a question that's asked takes an answer, and just the choices that were given for it are saved. Answering keeps the hold.
- A changed answer, main or screening, erases just the main answers whose questions are then skipped, even if it costs the person their places.
- Finish takes an unexpired hold. It counts just the answers that the page says it showed, and changes none.
- "Finish now" counts the saved answers, which may not be the last ones that the person saw. It changes none, counts nobody twice, and never counts someone who has an asked question unanswered.
- Leaving erases an unfinished response's answers and releases its places.
- No request touches a running hold in another survey.
- Screening, checking again and "Finish now" change nothing for someone who is screened out or whose third hold has ended. The first two are always refused.

**Of what a researcher is sent.**
- Each quota's completed and held figures count the finished surveys and unexpired holds whose answers match it. Its open places are the rest of its cap, and never negative.
- The five totals count each respondent once, by where they stand now. Someone who has left is in none, unless they were screened out. The reply with these figures names nobody.
- A tally adds up the saved choices of just the finished surveys, or of those that match the chosen quota. A question's base is exactly those of them that were asked it. The percentages, and that no choice is saved twice in one answer, are only tested.
- The results read only finished surveys, and only for an admin, or for the survey's author while they're a researcher. No other code can read answers, except to check the rules or to give you your own. That no reply shows which quotas a person is in, or that they were screened out, is only tested.

## What's checked at run time
A change that breaks one of these isn't saved, and the proofs about the saved data rely on that. That no change tries to break one is only tested.
- Within a survey, no two choices, quotas or questions share an id, and a quota names only screening choices.
- Only a main question has a condition, and it names only the choices of screening questions and of earlier main ones.
- No answer has an exclusive choice along with another, and no main answer is saved among the screening answers.
- Only an admin sets someone else's name.
- No change rewrites more than 100 responses.
- The checks miss no row that has changed (src/changes.stet).

## What's only tested
- That a fair request is accepted, and that nobody's pick is saved twice. src/model_comparison.tests compares the server with a plain model, on two surveys whose quotas combine answers, one of which has conditions and an exclusive choice, as they're closed, reopened, retimed and restarted. It compares who is accepted, what each person is told, their saved answers, and every figure, tally and base.
- That Finish asks for no answer to a skipped question, that a refused edit names the question whose condition it would break, and that a change of kind drops the exclusive marks.
- That checking again goes by the saved screening answers.
- Who is offered "Finish now", that it's refused during a hold, and whether someone who finds no room is turned away or screened out.
- Races for the last place among newcomers, changed answers, lowered caps and late finishes, and between one person's tabs, over a hold or over which questions are asked. Also lost replies, crashes and screens that are out of date.
- The countdown's limit, in Chromium with a clock that's wrong, corrected or asleep (test/countdown.py).
- That the page names just the changes that were lost, whatever the network did (src/lost_changes.tests).
- That no reply gives away a draft, a quota or someone's answers, and that swapping two people's finished answers changes no later reply to the researcher or an admin. NOTES.md says what someone who watches can still work out.
- That no reply tells a researcher, an admin or another respondent who has a place in which quota, or who was screened out. src/anonymity.tests has people trade parts, and compares what each route then sends, including any route that's added. It can't make up every write, and `stet test` lists those that it left out.
- That older data opens, with its holds counted as NOTES.md says and with no conditions and the same results (test/upgrade.py).
- That a crowd whose holds have run out makes no difference to what a request does, or to whether it has the memory (src/crowds.tests, src/sizes.tests and slow/crowd.py). A request for a place still reads each of the survey's holds that hasn't been rewritten, which takes about 0.2 s for 10,000 with 98 places each, and 2 s for 100,000.
- That the largest draft can be published, that the longest chain of conditions is followed, and that the lists, tallies and spreadsheet work on more data than a request has memory for (src/sizes.tests). The results still keep a few hundred bytes for each finished survey, and have been tried with 100,000.
- The spreadsheet, accounts, and all of the page, whose tests read back the questions shown, the tables, bars and tallies, what fits on a phone with every text at its limit, that Enter on a choice does nothing, and that a question's Save and Cancel stay in view.

## Stet's parts
The page uses the starter's look, data_table, sortable, dialog, tabs, menus, toasts, tooltips, avatar and icons. A quota's or a condition's answers are picked with checkboxes and not combobox's MultiSelect, since grouping them under their questions shows which are alternatives. The bars are drawn by hand, as there's no part for charts.

## Putting it online
For a hosting service, run `stet release --verify --target x86_64-linux-gnu` and then `stet deploy docker`, which adds a Dockerfile and out/backup. Ship everything in out/, and give it these settings. `stet doc DEPLOY BACKUPS` has the rest.
- HOST=0.0.0.0 serves other machines, and PORT is 8080 by default. HOSTS lists the names that people call it by, separated by commas, such as notes.example.com or a router's nas.lan or nas.fritz.box. The server refuses any other, apart from an address or a local name such as localhost.
- STET_BEHIND_PROXY=https says that a proxy in front of it handles TLS. With no proxy, as on a local network, set it to `none`. Passwords and cookies then travel unencrypted.
- DATA is the folder that it saves in, which has to be on a disk that lasts. After the first start, set DATA_THERE=1, so that it won't start empty if that disk is missing. Back it up with `out/backup --from FOLDER --to NEW_FOLDER`, and never with cp. Going back to a release that didn't count holds takes a backup from before the upgrade. One that had no conditions won't start on data that has a condition or an exclusive choice, so use a backup there too. Nor will one without cutoffs start while a survey has one.
- ADMIN_EMAIL and ADMIN_PASSWORD add an admin. Use an address that's yours, since its mail can reset the password. If no admin can sign in, a new address adds another.
- SMTP is the mail relay's HOST:PORT, and SMTP_LOGIN is user:password@HOST if it needs a login. MAIL_FROM is the sender's address, and SITE_URL is where a mail's links lead.
