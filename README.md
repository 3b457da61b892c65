# High Water Dike Patrol

A flood patrol log that shows which stretches of a dike have gone unseen, and which leaks are due for another look.

A duty officer enters the dike's sections, and how often trouble of each severity is rechecked. Volunteers claim a section on their phones, record the meters that they walked, and report leaks and cracks, with photos. Nearby reports join into one numbered spot. Everyone sees the dike as a live strip, with its unseen stretches hatched and its overdue and worsening spots marked. The officer can phone whoever holds a section, and closes the spots that are fixed. It all goes in a log, which can be searched and downloaded.

It needs a connection to save anything, and alerts nobody, so it doesn't replace the radio. NOTES.md has the rules and the open questions.

## Starting it

    ADMIN_EMAIL=you@example.com ADMIN_PASSWORD=a-long-password stet run --watch

Open http://127.0.0.1:8081, sign in with those, and enter the sections under Setup. You're the first duty officer. Others create an account and wait for you to let them in, or you invite them under People. `stet run` prints the mail that it would send, and needs Node 22.15 or later.

    stet prove              # proves the claims
    stet test --scripts     # runs the tests, and then the built server
    stet accept             # records the stored types, after they change

## What's proved

For every change that the server can save, including any that's added later (src/change_rules.stet):
- A section is claimed only for oneself, is never taken over while it's held, and is released only by its holder or an officer.
- A walk is recorded only by its section's holder, within that section.
- A change that makes a spot worse never delays its recheck.
- Only an officer closes or reopens a spot, or changes the plan or the sections. No spot is deleted.
- No meter is in two sections.
- No entry in the log is changed or removed, or added under someone else's account.

For the functions that work things out, with any input (src/coverage.stet and src/spot.stet):
- Walked and unseen meters add up to the section's length, however the walks overlap, and a meter is walked just if a recent enough walk covers it. Fetching the right walks, and the time from which they count, is only tested.
- Of two sightings that someone could make of a spot, the worse never leaves it with the later recheck. A report never makes a spot milder or puts off its recheck.
- The spot that's found for a report is the nearest open one within reach, if there is one. That the report is then saved to it is only tested.
- Sorting the spots loses none, and puts the overdue ones first. When a spot counts as overdue is only tested.

One function alone can read a saved phone number, and it gives it only to its owner or an officer.

## What's only tested

- That those who may do something can, and that it's logged.
- That visitors, newcomers and people who have left see nothing of the dike, and that no reply gives away an email address or a phone number.
- Races, screens that are out of date, lost replies, crashes and restarts.
- Everything that the page shows, including its figures and the strip.
- A 60 km dike with 3,000 walks and 600 reports, on the built server (test/long_flood.py).

## Reading the code

Start with src/records.stet and src/spot.stet for the data, and src/access.stet for who may see what. The other files in src/ export what the screens in site/src/ call, and share/ has what both sides use.

The page uses Stet's look and its tables, dialogs, menus, toasts, tooltips, uploads and photo viewer. It leaves these:
- widgets/range_slider, since a walk's ends are read off marker posts, and a thumb can't pick one meter in a thousand.
- extra/zoomable for the strip, since it would enlarge the pins and labels too. A long dike has several rows instead, and each section has a strip of its own.
- extra/data_table and extra/sortable for the sections and the rechecks, whose order comes from the dike and the clock, and isn't for anyone to change.

## Putting it online
Stet's pages are experimental, and `stet doc KNOWN.pages` lists their known bugs.

For a hosting service, run `stet release --verify --target x86_64-linux-gnu` and then `stet deploy docker`, which adds a Dockerfile and out/backup. Ship everything in out/, and give it these settings. `stet doc DEPLOY BACKUPS` has the rest.
- HOST=0.0.0.0 serves other machines, and PORT is 8080 by default. HOSTS lists the names that people call it by, separated by commas, such as notes.example.com or a router's nas.lan or nas.fritz.box. The server refuses any other, apart from an address or a local name such as localhost.
- STET_BEHIND_PROXY=https says that a proxy in front of it handles TLS. With no proxy, as on a local network, set it to `none`. Passwords and cookies then travel unencrypted.
- DATA is the folder that it saves in, which has to be on a disk that lasts. After the first start, set DATA_THERE=1, so that it won't start empty if that disk is missing. Back it up with `out/backup --from FOLDER --to NEW_FOLDER`, and never with cp.
- ADMIN_EMAIL and ADMIN_PASSWORD add a duty officer. Use an address that's yours, since its mail can reset the password. If no officer can sign in, a new address adds another. Any officer can demote or disable the others.
- SMTP is the mail relay's HOST:PORT, and SMTP_LOGIN is user:password@HOST if it needs a login. MAIL_FROM is the sender's address, and SITE_URL is where a mail's links lead. Without these, nobody can join or be invited.
