# Quorum

A survey app that screens people into overlapping quotas, and holds their places while they answer.

A **researcher** writes multiple-choice questions, caps the groups that the screening answers define, and watches each quota's completed, held and open places change. The finished surveys are tallied, for everyone or for one quota, and can be downloaded as a spreadsheet. A **respondent** answers the screening questions, and then finishes the rest against a countdown. NOTES.md has the rules, and the questions that SPEC.md leaves open.

## Starting it

    ADMIN_EMAIL=you@example.com ADMIN_PASSWORD=a-long-password stet run --watch

Open http://127.0.0.1:8081 and sign in. Under Research, choose "Start from an example" and publish it. To take it, create an account in a private window, with the code that `stet run` prints in place of mailing it. Admins make people researchers under People, and any admin can demote or disable another. This and the tests need Node 22.15 or later.

    stet prove --thorough
    stet test --thorough --scripts    # also needs Chromium and Python 3

Start reading at src/state.stet and src/rules.stet, which have the data and its rules. src/access.stet says who may do what, and src/taking.stet and src/places.stet give out the places. The page is in site/, and share/ has what both sides use.

## What's proved
These are proved for every mutation, and are also checked as each change is saved.
- Nobody gets a place in a full quota, and no published cap is set below the places that are completed or held. src/never_overfilled.stet proves from those two that no quota is ever overfilled, supposing that the store's index misses no row.
- A respondent has a place in exactly the quotas that their saved screening answers match, or in none. So a changed answer leaves no place behind.
- Nobody else can change your response, except to end a hold that has expired.
- A hold starts only in someone else's open survey, and ends at that survey's time limit. Its deadline doesn't move while it runs.
- Finishing takes an unexpired hold and an answer to every main question. A finished survey is never changed or removed.
- Only its researcher or an admin changes a survey. Once it's published, its questions and who counts in each quota are fixed.

It's also proved that someone is only turned away if a quota that they need has all its places taken, and that the finished answers are only read out for a survey's author or an admin. The compiler checks that the only other ways to read answers are the rules and the function that gives you your own. The proofs take the store and the sign-in on trust.

## What's only tested
- That expired holds are released before anyone is turned away, and that the answers saved are the ones given.
- The figures that a researcher sees. Places are compared with a plain model on generated histories, and page tests read back the tables, bars and tallies. Adding up a tally is proved, but choosing its surveys is only tested.
- Races for the last place, lost replies, crashes and screens that are out of date.
- That no reply gives away a draft, a quota or someone's answers.
- Accounts, and all of the page.

## Stet's parts
The page uses the starter's look, data_table, sortable, dialog, tabs, menus, toasts, tooltips, avatar and icons. A quota's answers are picked with checkboxes and not combobox's MultiSelect, since grouping them under their questions shows which are alternatives. The bars are drawn by hand, as there's no part for charts.

## Putting it online
For a hosting service, run `stet release --verify --target x86_64-linux-gnu` and then `stet deploy docker`, which adds a Dockerfile and out/backup. Ship everything in out/, and give it these settings. `stet doc DEPLOY BACKUPS` has the rest.
- HOST=0.0.0.0 serves other machines, and PORT is 8080 by default. HOSTS lists the names that people call it by, separated by commas, such as notes.example.com or a router's nas.lan or nas.fritz.box. The server refuses any other, apart from an address or a local name such as localhost.
- STET_BEHIND_PROXY=https says that a proxy in front of it handles TLS. With no proxy, as on a local network, set it to `none`. Passwords and cookies then travel unencrypted.
- DATA is the folder that it saves in, which has to be on a disk that lasts. After the first start, set DATA_THERE=1, so that it won't start empty if that disk is missing. Back it up with `out/backup --from FOLDER --to NEW_FOLDER`, and never with cp.
- ADMIN_EMAIL and ADMIN_PASSWORD add an admin. Use an address that's yours, since its mail can reset the password. If no admin can sign in, a new address adds another.
- SMTP is the mail relay's HOST:PORT, and SMTP_LOGIN is user:password@HOST if it needs a login. MAIL_FROM is the sender's address, and SITE_URL is where a mail's links lead.
