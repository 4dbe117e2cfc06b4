# Quorum

Quorum runs surveys for a market researcher who needs a set number of answers from each kind of person, and no more.

The researcher writes multiple-choice questions, and sets quotas such as "at most 5 young southerners". Quotas may overlap. A respondent first answers a few screening questions, such as their age and region. If every quota that they match has room, Quorum holds a place for them in each one while they answer the rest. The researcher watches the quotas fill, reads the tallies of the finished surveys, and can download them as a spreadsheet. A question can be asked only of those who gave certain answers.

A hold has a time limit, and each person gets three holds in a survey. If their time runs out with everything answered, "Finish now" still counts them, so long as there's room and they have a hold left. A quota with a cap of 0 screens people out for good. NOTES.md has the rest of the rules.

## Running a first survey
You need Stet, and Node 22.15 or later.

1. Start the server from this folder. It saves its data in data/.

       ADMIN_EMAIL=you@example.com ADMIN_PASSWORD=a-long-password stet run --watch

2. Once it prints "Open http://127.0.0.1:8081", open that address, and sign in with the email address and password above.
3. Choose **Research**, and then **Start from an example**, which makes a draft called "Coffee habits". Press **Publish**, and then **Publish it**.
4. Nobody can take their own survey, so open the same address in a private window, and choose **Create an account**. Enter ann@example.com, the name Ann and the password a-long-password, and press **Join**.
5. The server prints Ann's code in place of mailing it, on the line after "Your code to join". Enter that, and press **Join** again.
6. As Ann, press **Start** under "Coffee habits". Choose **18–34** and **South**, and press **Continue**. Her places are now held for ten minutes, and in your first window, four quotas each show 1 under Held.
7. Choose **One**, **Café** and **Taste**, and press **Finish**. Ann sees "Thank you!".

In your first window, **Quotas** now shows 1 under Finished, and 0 under Answering now, Ran out of time, Turned away and Screened out. Ann counts in the four quotas that she matches:

| Quota | Who counts | Completed | Held | Open | Cap |
|-|-|-|-|-|-|
| Whole sample | Everyone | 1 | 0 | 39 | 40 |
| Minors | Under 18 | 0 | 0 | 0 | 0 |
| Younger adults | 18–34 | 1 | 0 | 19 | 20 |
| Older adults | 35–54 or 55+ | 0 | 0 | 20 | 20 |
| Southerners | South | 1 | 0 | 11 | 12 |
| Young southerners | 18–34 and South | 1 | 0 | 4 | 5 |

**Results** says "From 1 finished survey." One, Café, Taste, 18–34 and South each show 1 and 100%, and every other choice shows 0 and 0%.

You signed in as an admin. To let someone else write surveys, make them a researcher under **People**. Any admin can demote or disable another.

## What's proved
The compiler has proved these of the server, for every input. Nothing is proved of the page.

**These are true of all the saved data.** They rest on checks that run as each change is saved, and when a new release starts.
- No quota is overfilled. The finished surveys and unexpired holds that match it never outnumber its cap.
- A respondent has a place in exactly the quotas that their screening answers match, or in none. So a changed answer leaves no place behind.
- Everyone who is let in gave exactly one answer to each screening question. So if each answer has a quota, nobody slips between them.
- A finished survey answers every question that it was asked, and nobody has a saved answer to a question that they aren't asked.
- No answer to a main question has an exclusive choice along with another.

**No request can break these.** They're checked as each change is saved, too.
- Nothing overfills a quota, lowers a published cap below the places that are taken, gives someone the wrong places, counts an incomplete survey or saves an answer to a skipped question.
- A hold starts only in an open survey that someone else wrote. It ends exactly the survey's time limit from then, and its deadline doesn't move. The one exception is that a new hold can last longer after the server's clock has been set back, by as much as rule 5 in NOTES.md says.
- Nobody else can change your response, or end your hold before its time is up. Once an expired hold's places have been freed, it stays over, even if the clock is set back.
- Each hold is counted, none is given back, and nobody starts a fourth in a survey.
- Whoever is screened out stays so, and never gets a place in that survey.
- Only "Finish now" counts someone who has no unexpired hold. Their time must have run out, the survey must be open, they must have a hold left, and their saved answers are counted unchanged.
- A finished survey is never changed or removed.
- Only its researcher or an admin changes a survey, and its author never changes. Once it's published, its questions and who counts in each quota are fixed.

**If a respondent's request is accepted, it does this.** That a fair request is accepted is only tested.
- Screening saves the answers that were given, and frees the places of all the survey's expired holds.
- Screening and "Finish now" screen out just those whose answers match a cap of 0. They turn someone away only if finished surveys and unexpired holds fill a quota that they match.
- Answering saves just the choices that were given, for a question that's asked, and keeps the hold.
- A changed answer, main or screening, erases just the main answers whose questions are then skipped, even if it costs the person their places.
- Finish counts just the answers that the page says it showed, and changes none.
- "Finish now" counts the saved answers, which may not be the last ones that the person saw. It counts nobody twice, and nobody who has an asked question unanswered.
- Leaving erases the answers of an unfinished survey, and frees its places.
- Screening, checking again and "Finish now" change nothing for someone who is screened out, or whose third hold has ended.
- It leaves alone everyone else's unexpired holds, and their own in other surveys.

**A researcher is sent the right figures.**
- Each quota's completed and held figures count the finished surveys and unexpired holds that match it. Its open places are the rest of its cap, and never negative.
- The five totals count each respondent once, by where they stand now. Someone who has left is in none, unless they were screened out. The reply with these figures names nobody.
- A tally adds up the saved choices of just the finished surveys, or of those that match the chosen quota. The number who were asked each question is exact.
- The results read only finished surveys, and only for an admin, or for the survey's author while they're a researcher. No other code can read answers, except to check the rules or to give you your own.

The proofs take Stet's store and sign-in on trust. They say nothing of a call that panics or runs out of memory, or of a server that was started with `skip-invariants`.

## What's checked as each change is saved
A change that breaks one of these isn't saved, and the proofs about the saved data rely on that. That no request tries to break one is only tested.
- Within a survey, no two choices, quotas or questions share an id, and a quota names only screening choices.
- Only a main question has a condition, and it names only the choices of screening questions and of earlier main ones.
- No answer has an exclusive choice along with another, and no main answer is saved among the screening answers.
- Only an admin sets someone else's name.
- No change rewrites more than 100 responses.
- The checks miss no row that has changed.

## What's only tested
- **A fair request is accepted,** and a refused one is told the right reason. The server is compared with a plain model, on two surveys, as they're closed, reopened, retimed and restarted. That covers who is let in, what each person is told, who is offered "Finish now", their saved answers, and every figure and tally.
- **A survey is saved as its researcher entered it.** The proofs take its questions, conditions, quotas and time limit as they find them. A refused edit names the question whose condition it would break, and a change of kind drops the exclusive marks.
- **The percentages are right,** and nobody's choice is saved twice in one answer. Finish asks for no answer to a skipped question, and checking again goes by the saved screening answers.
- **Races have one winner.** Newcomers, changed answers, lowered caps and late finishes race for the last place, and one person's tabs race each other. Other tests lose replies, crash the server and press buttons on screens that are out of date.
- **No reply gives away a draft, a quota or someone's answers,** or who has a place in which quota, or who was screened out. The tests have people trade parts, and compare what each route then sends. They can't make up every write, and `stet test` lists those that they left out. NOTES.md says what someone who watches the figures can still work out.
- **Data that earlier releases saved still opens,** with the same results.
- **The largest surveys work.** The largest draft can be published, and the longest chain of conditions is followed. The lists, tallies and spreadsheet work on more data than a request has memory for. The results still keep a few hundred bytes for each finished survey, and have been tried with 100,000.
- **A crowd of expired holds keeps nobody out.** It does slow each request for a place until it's cleared, by about 0.2 s for 10,000 holds of 98 places each, and 2 s for 100,000.
- **The page, the spreadsheet and accounts work.** The tests read back the questions, tables, bars and tallies, including those of the example above. They check that the longest texts fit on a phone, and that the page names just the changes that were lost, whatever the network did.
- **The countdown keeps to the limit below,** in Chromium with a clock that's wrong, corrected or asleep.

### The countdown's limit
The countdown goes by the server's clock. After 15 seconds online with the device's clock left alone, it's within three seconds of the truth, whatever happened before, even if the device slept. A page says "Your place is held" with no figure until it has learned the true time, which it has to do again after the device sleeps or has its clock changed. A connection that never gets a reply within four seconds can't tell the time closely enough, so it gets no figure.

## Working on it
A change has to pass these two commands. The second also needs Chromium and Python 3.

    stet prove --thorough
    stet test --thorough --scripts

They leave out three slow scripts. One downloads a very large spreadsheet, and two wait for real holds to run out, in the largest survey and for 10,000 people. That last takes a quarter of an hour:

    stet build
    for script in slow/*.py; do
      (app=$PWD; cd "$(mktemp -d)"; PROGRAM=$app/tmp/main PORT=8099 URL=http://127.0.0.1:8099 "$app/$script")
    done

The server is in src/ and the page is in site/, and share/ has what both use. Start with these:

| To learn | Read |
|-|-|
| What's saved | src/state.stet |
| What a respondent can do, and why they may be refused | src/taking.stet and src/refusals.stet |
| How places are given out | src/places.stet |
| When a hold is over, and what becomes of it | src/holds.stet |
| Who is asked what | share/routing.stet |
| Who may see and do what | src/access.stet |
| What every change has to pass | src/change_rules.stet and src/invariants.stet, and then src/rules.stet |
| What's proved of all the saved data | src/promises.stet |

## Stet's parts
The page uses the starter's look, data_table, sortable, dialog, tabs, menus, toasts, tooltips, avatar and icons. A quota's or a condition's answers are picked with checkboxes and not combobox's MultiSelect, since grouping them under their questions shows which are alternatives. The bars are drawn by hand, as there's no part for charts.

## Putting it online
For a hosting service, run `stet release --verify --target x86_64-linux-gnu` and then `stet deploy docker`, which adds a Dockerfile and out/backup. Ship everything in out/, and give it these settings. `stet doc DEPLOY BACKUPS` has the rest.
- HOST=0.0.0.0 serves other machines, and PORT is 8080 by default. HOSTS lists the names that people call it by, separated by commas, such as notes.example.com or a router's nas.lan or nas.fritz.box. The server refuses any other, apart from an address or a local name such as localhost.
- STET_BEHIND_PROXY=https says that a proxy in front of it handles TLS. With no proxy, as on a local network, set it to `none`. Passwords and cookies then travel unencrypted.
- DATA is the folder that it saves in, which has to be on a disk that lasts. After the first start, set DATA_THERE=1, so that it won't start empty if that disk is missing. Back it up with `out/backup --from FOLDER --to NEW_FOLDER`, and never with cp. Going back to a release that didn't count holds takes a backup from before the upgrade. One that had no conditions won't start on data that has a condition or an exclusive choice, so use a backup there too. Nor will one without cutoffs (NOTES.md, rule 5) start while a survey has one.
- ADMIN_EMAIL and ADMIN_PASSWORD add an admin. Use an address that's yours, since its mail can reset the password. If no admin can sign in, a new address adds another.
- SMTP is the mail relay's HOST:PORT, and SMTP_LOGIN is user:password@HOST if it needs a login. MAIL_FROM is the sender's address, and SITE_URL is where a mail's links lead.
