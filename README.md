# High Water Dike Patrol

This is a flood patrol log. It shows which stretches of a dike have gone unseen, and which leaks are due for another look.

A duty officer enters the dike's sections, and how often trouble of each severity is rechecked. Volunteers claim a section on their phones, record the meters that they walked, and report leaks and cracks, with photos. Nearby reports join into one numbered spot. Everyone sees the dike as a live strip, with its unseen stretches hatched and its overdue and worsening spots marked. The officer closes the spots that are fixed. It all goes in a log, which can be searched and downloaded.

News can come late or by radio, so each walk, report and recheck says how many minutes ago it was seen, and an officer can enter it for someone else. An officer can also give someone a section, phone whoever holds one, and have one spot rechecked more often than the plan asks. The dike's screen warns of any holder who hasn't been heard from in time. NOTES.md has the rules in full.

## A first patrol

Start the server in this folder. It needs Stet, and Node 22.15 or later.

    ADMIN_EMAIL=you@example.com ADMIN_PASSWORD=a-long-password stet run --watch

1. Open http://127.0.0.1:8081, and sign in with that address and password. You're the first duty officer, and the screen says "The dike has no sections yet."
2. Open **Setup**. Enter a section with the name Mill that starts at 0 and ends at 1000, and press **Add section**. It's listed as "0–1,000 m · 1,000 m long".
3. Open **Dike**, and press **Claim** beside Mill. The screen says "You're patrolling Mill. 1,000 m unseen."
4. Press **Record a walk**, enter from 0 to 400, and press **Record walk**. The screen says "Your walk is recorded.", and shows 400 m walked and 600 m unseen.
5. Open **Report**, enter the position 350, choose Leak and Serious, and press **Send report**. The screen says "Your report opened spot 1.", and shows "Spot 1: Leak at 350 m", which is "Due in 1 h".
6. Say that you've looked again, and the flow has eased. Under Recheck, choose Minor and press **Record recheck**. The screen says "Your recheck is recorded.", and the spot is now "Due in 4 h".
7. Press **Close spot**, and then **Close it**. The screen says "Closed: fixed". **Dike** now says "No trouble is open.", and **Log** has all six things that you did.

Volunteers do steps 3 to 6 in the same way. They create an account and wait for you to let them in, or you invite them under **People**. `stet run` prints the mail that it would send them.

## Known limits

It needs a connection to save anything, and alerts nobody who isn't looking at it, so it doesn't replace the radio.

Opening or reloading a screen needs a signal, so open the form before you walk out of range. Once it's showing, a walk, report or recheck can be filled in with none. Choosing Critical then still gives the duty phone, as it was when that screen last had a signal. A phone that has put the page to sleep doesn't hear of a new number. The report form needs a signal to name the spot that a position will join, but the report joins it either way.

With no signal, the notice "This page couldn't be brought up to date" can cover the foot of a phone's screen until it's dismissed.

If a walk, report or recheck can't be sent, its "Minutes ago" counts up until it's sent again, and it's never saved twice. Both hold only while that form stays open. After a reload or a visit to another screen, check the log for it, and enter its minutes yourself.

Nothing limits one account's entries, so only let in people whom you trust. With a script, one of the crew can record 750,000 walks in two minutes, and the dike's screen then fails for everyone until those are two days old. A flood of entries also pushes older ones and their photos off the screens, which show the latest 1,000, and it stays in the log and the server's memory for good. Disabling the account stops the flood, but removes none of it.

An officer's invitations outlast their being demoted or disabled, even one that makes someone an officer. Any officer can withdraw them under People.

## What's proved, and what's only tested

SPEC.md has four rules, and each is proved of the server:
1. **Walked and unseen meters add up to a section's length,** however the walks overlap. In what the server sends, a meter is walked just if a saved walk that still counts covers it.
2. **A worse sighting never delays a recheck.** No change that makes a spot worse puts off its due time, and a worse choice never leaves it due later than a milder one would.
3. **Only one volunteer holds a section at a time.** Nobody can take over one that's held, and only its holder or an officer can release it.
4. **Only an officer can close a spot,** or reopen one.

These are proved too:
- Only an officer changes the plan, the sections or a spot's own recheck time, or acts for someone else. No meter is in two sections.
- Only a recheck eases a spot, and a late one doesn't if someone has seen the spot since. An open spot is due within one recheck time of the sighting that last rated it. No spot shrinks or is deleted.
- A claim of a free section, a holder's walk, a report on the dike, a recheck that finds a spot worse and a recheck of a closed spot that's wholly on the dike are always accepted from the crew, unless an earlier try was saved. A walk, report or recheck is refused if its sender has already saved one with its id.
- A report joins the nearest open spot that can take it, or else opens a new one.
- For the dike's screen, the server lists every open spot, with the overdue ones first, and just those holders who are silent.
- Each claim, release, walk, report, recheck, closing and reopening adds an entry of its kind to the log, as does each change to the plan or a section. No entry is changed or removed.
- A newcomer is refused each query about the dike. No query that src/privacy.stet lists gives away someone's own phone number to anyone but them and the officers. It lists all but the three that list or count people.
- The page never asks to release a section until a question has been answered with yes.

The proofs take Stet's store and its accounts on trust, and say nothing of a call that panics, times out or runs out of memory. Two rules aren't proved, but are checked on every change: only an officer sets someone else's name, and each change of role is logged.

The rest is only tested:
- Everything else that the page shows and sends is only tested, and so are the words in the log. That includes counting up with no signal, and giving each try the same id.
- It's only tested that someone else's news stops a recheck or a closing, and that a second tap does no harm.
- It's only tested that the other things people may do are accepted, such as a milder recheck, a release or a closing.
- It's only tested that visitors and people who have left see nothing, that photos and the download are for the crew alone, and that no reply gives away an email address.
- Tests also play generated nights against a plain model of the rules, and try races, lost replies, crashes and restarts. A script runs the built server on a 60 km dike with over 80,000 entries.

These commands check it all:

    stet prove              # proves the claims
    stet test --scripts     # runs the tests, and then the built server

## Reading the code

Start with src/records.stet and src/spot.stet for the data, src/state_rules.stet for what every change has to pass, and src/access.stet for who may see and do what. Most of the other files in src/ export what the screens in site/src/ call, and share/ has what both sides use. If you change a type that's saved, run `stet accept` to record it.

The page uses Stet's look and its tables, dialogs, menus, toasts, tooltips, uploads and photo viewer. It leaves these:
- widgets/range_slider, since a walk's ends are read off marker posts, and a thumb can't pick one meter in a thousand.
- widgets/combobox for choosing whom an officer acts for. A crew fits in a plain select, which a phone shows as its own picker, and which has "Myself" as a choice.
- extra/zoomable for the strip, since it would enlarge the pins and labels too. A long dike has several rows instead, and each section has a strip of its own.
- extra/data_table and extra/sortable for the sections and the rechecks, whose order comes from the dike and the clock, and isn't for anyone to change.

## Putting it online
Stet's pages are experimental, and `stet doc KNOWN.pages` lists their known bugs.

For a hosting service, run `stet release --verify --target x86_64-linux-gnu` and then `stet deploy docker`, which adds a Dockerfile and out/backup. Ship everything in out/, and give it these settings. `stet doc DEPLOY BACKUPS` has the rest.
- HOST=0.0.0.0 serves other machines, and PORT is 8080 by default. HOSTS lists the names that people call it by, separated by commas, such as notes.example.com or a router's nas.lan or nas.fritz.box. The server refuses any other, apart from an address or a local name such as localhost.
- STET_BEHIND_PROXY=https says that a proxy in front of it handles TLS. With no proxy, as on a local network, set it to `none`. Passwords and cookies then travel unencrypted.
- DATA is the folder that it saves in, which has to be on a disk that lasts. After the first start, set DATA_THERE=1, so that it won't start empty if that disk is missing. Back it up with `out/backup --from FOLDER --to NEW_FOLDER`, and never with cp.
- ADMIN_EMAIL and ADMIN_PASSWORD add a duty officer. Use an address that's yours, since its mail can reset the password. If no officer can sign in, a new address adds another. Any officer can demote or disable the others.
- SMTP is the mail relay's HOST:PORT, and SMTP_LOGIN is user:password@HOST if it needs a login. MAIL_FROM is the sender's address, and SITE_URL is where a mail's links lead. Without these, nobody can join or be invited.
