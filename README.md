# High Water Dike Patrol

A flood patrol log that shows which stretches of a dike have gone unseen, and which leaks are due for another look.

A duty officer enters the dike's sections, and how often trouble of each severity is rechecked. Volunteers claim a section on their phones, record the meters that they walked, and report leaks and cracks, with photos. Nearby reports join into one numbered spot. Everyone sees the dike as a live strip, with its unseen stretches hatched and its overdue and worsening spots marked. The officer can phone whoever holds a section, and closes the spots that are fixed. It all goes in a log, which can be searched and downloaded.

News can come late or by radio. Each walk, report and recheck says how many minutes ago it was seen, and an officer can enter it for someone else, or give them a section. The dike's screen warns of any holder who hasn't been heard from within the plan's check-in time.

An officer can give one spot its own recheck time, to have it watched more closely than the plan asks. The plan's time still applies whenever that's shorter.

It needs a connection to save anything, and alerts nobody who isn't looking at it, so it doesn't replace the radio. NOTES.md has the rules.

Opening or reloading a screen needs a signal, so open the form before you walk out of range. Once it's showing, a walk, report or recheck can be filled in with none. Choosing Critical then still gives the duty phone, as it was when that screen last had a signal. A phone that has put the page to sleep doesn't hear of a new number. The report form needs a signal to name the spot that a position will join, but the report joins it either way.

If a walk, report or recheck can't be sent, its "Minutes ago" counts up until it's sent again, and it's never saved twice. Both hold only while that form stays open. After a reload or a visit to another screen, check the log for it, and enter its minutes yourself.

Nothing limits one account's entries, so only let in people whom you trust. With a script, one of the crew can record 750,000 walks in two minutes, and the dike's screen then fails for everyone until those are two days old. A flood of entries also pushes older ones and their photos off the screens, which show the latest 1,000, and it stays in the log and the server's memory for good. Disabling the account stops the flood, but removes none of it.

An officer's invitations outlast their being demoted or disabled, even one that makes someone an officer. Any officer can withdraw them under People.

## Starting it

    ADMIN_EMAIL=you@example.com ADMIN_PASSWORD=a-long-password stet run --watch

Open http://127.0.0.1:8081, sign in with those, and enter the sections under Setup. You're the first duty officer. Others create an account and wait for you to let them in, or you invite them under People. `stet run` prints the mail that it would send, and needs Node 22.15 or later.

    stet prove              # proves the claims
    stet test --scripts     # runs the tests, and then the built server
    stet accept             # records the stored types, after they change

## What's proved

The proofs take Stet's store and its accounts on trust, and say nothing of a call that panics, times out or runs out of memory. All but one are about the server, so the rest of what the page sends and shows is only tested, and so are the words and notes in the log.

Some words that are used below:
- A *sighting* is a report or a recheck. Its *seen time* is when it was saved, less its "Minutes ago". It's *overtaken* if its spot has a sighting that was seen later.
- A spot is *rated* by the sighting that opens it, by one that finds it worse, and by a recheck that isn't overtaken.
- A spot's *interval* is the plan's recheck time for its severity, or its own time if that's shorter.
- The *reach* is how near a report has to be to join a spot.

**For every change that the server can save,** including any that's added later (src/change_rules.stet):
- A section is claimed for oneself or given by an officer, is never taken over while it's held, and is released only by its holder or an officer. Each hold records when its holder's patrol began, which is when they last held nothing.
- A walk is its section's holder's, and is recorded only by them or an officer. It's within that section and the last 12 hours, and is taken back only by its walker or an officer.
- An entry for someone else is added only by an officer, for one of the crew who isn't disabled, and has both of their names. A section or a walk that's saved for someone else has such an entry.
- A change that makes a spot worse never delays its recheck.
- A spot's next recheck is put off, its severity lowered or its worsening mark cleared only by a change that logs a recheck of it.
- An overtaken recheck does none of those. But one of 0 minutes ago is never overtaken, however long ago its form was filled in. Stopping it if there has been news meanwhile is only tested.
- A spot is marked as worsening when its severity rises, and at no other time. The mark stays until a recheck finds it milder, or sees it the same once the plan's recheck time has passed since it was marked.
- No spot grows to more than four times the reach, and no end of one is ever put beyond the dike's ends. A spot can still be longer, or off the dike, if it's from an earlier release or if the plan or the sections have changed since.
- Only an officer closes or reopens a spot, or changes the plan or the sections. No spot shrinks or is deleted.
- Only an officer sets, changes or clears a spot's own time, only while it's open, and with an entry of that kind in its history. A new spot has none.
- Each claim, gift of a section, release, walk, taking back, report, recheck, closing and reopening adds an entry of its kind to the log, as does each change to the plan or a section.
- An entry is also added for each name that's changed, removed or given to someone else, unless it's a newcomer's change to their own.
- No entry in the log is changed or removed, or added under someone else's account. The log shows a name and not the account, though.
- Nobody in the crew is renamed to, or first invited by, a name that someone else in it has. That letting someone in checks their name is only tested. An officer who is added at startup may still share one.

**Of all the saved rows** (src/row_rules.stet). A new release also tests these on the rows that it finds, and won't start if one is false:
- An open spot is due no later than one interval, under today's plan, after the seen time of the sighting that last rated it.
- No meter is in two sections, and the spots are numbered from 1 with no gaps.

**Of what the server sends** for the dike's screen and for a section's (src/board.stet and src/spot_board.stet):
- The crew is never refused these, or a spot's screen. Each section shows whether it's held, and by which account. The holder's name is only tested.
- Walked and unseen meters add up to the section's length, however the walks overlap. A meter is walked just if any saved walk that still counts covers it, though only the last 48 hours are read. When a stretch was last walked is only tested.
- Every open spot of the dike, or of that section, is listed, with its saved kinds, severity, mark and minutes left. It's overdue from the moment that it's due. A spot comes with its interval just if it has its own time.
- The overdue spots come first, from the worst down and then by how long they've waited. The rest follow by when they're due.

**Of who is silent** (src/silence.stet):
- The crew is never refused the list. It has every silent holder once and nobody else, longest silent first, with the minutes that it has been. That goes by the whole log, though only the latest word is read. Their names and sections are only tested.

**Of what the crew sends** (src/patrol.stet, src/walks.stet, src/sightings.stet, src/follow_up.stet, src/silence.stet and src/spot.stet), for themselves or for someone whom they may act for:
- Unless an earlier try has been saved, these are always accepted, and saved as they were sent: a claim or an officer's gift of a free section, a holder's walk within their section, a check-in, a report on the dike, and a recheck that finds an open spot worse. That any other recheck of an open spot is accepted is only tested.
- Each walk, check-in, report and recheck is logged with its minutes and whom it's for, also if a recheck becomes a report. The severity that its entry shows is only tested.
- A walk, report or recheck is logged with the id that the page gave it, and is refused if its sender already has an entry with that id. That the page gives each try the same id is only tested.
- A recheck of a closed spot that's wholly on the dike is accepted in the same way. It's saved as a report at that spot's middle, of its first kind, and the closed spot doesn't change.
- A report goes to the nearest open spot within reach that it wouldn't stretch too far, or else opens a new one, and changes no other. Beyond the dike's ends, it's accepted just if it's between an open spot's ends. Which of two equally near spots it joins is only tested.
- A sighting that's overtaken and no worse leaves the severity, due time and mark as they were, and the server calls just those old news. Any other leaves its spot due no later than one interval after its seen time.
- Choosing a worse severity for a report, or for a recheck, never leaves the spot due later than a milder choice would, even if the plan or its own time is changed next.

**Of a spot's own time** (src/own_time.stet and src/spot.stet):
- Setting, changing or clearing it changes no other spot, and not the plan. A press that changes nothing isn't logged.
- It can bring its own spot's due time forward, and changes nothing else about it. The new time counts from the last rating. If the spot has got worse since it was opened or last rechecked as no worse, it counts from its earlier, milder ratings too.
- A recheck that's no worse and isn't overtaken leaves the spot due exactly one interval after its seen time.
- That an officer's press is accepted, saves the minutes that were sent and overtakes no sighting is only tested.

**Of the log** (src/logbook.stet): its entries are prepared at most 1,000 at a time, for a screen or for the download. That the download has them all is only tested.

**Of what's private** (src/privacy.stet). These cover the queries that are listed there, which today is all but the three that list and count people for the officers. They don't cover writes, the log's download, photos or timing:
- A newcomer gets the same refusal from each query about the dike, whatever is saved.
- Whether someone has given a phone number, and which, makes no difference to what anyone but they and the officers are sent. Only one function in the whole server can read a saved number.

**Of the choices for "Radioed in by"** (src/sightings.stet): a newcomer is refused them, and a volunteer is sent an empty list. Whom an officer is offered is only tested.

**Of the page** (site/src/app.stet): it never asks the server to release a section until a question has been answered with yes. What the question says is only tested.

## What's only checked as it runs

- Only an officer sets someone else's name.
- Each change of role is logged.

## What's only tested

- That the other things that people may do are accepted, such as releasing, closing and changing the plan.
- That someone who leaves the crew loses their sections, even if they were only invited, that a held section can't be removed, and that a screen that has missed someone else's news can't ease or close a spot, even after a reload or Back (src/recheck_form.tests).
- That a recheck or a closing is refused once just if someone else has added to the spot, through generated spells of bad lines, ended sessions and one's own saves (src/missed_news.tests).
- That what couldn't be sent counts up from its first press and is saved once, through generated runs of outages, lost replies and ended sessions (src/resending.tests).
- That it makes no difference to the count whether the signal goes before or after a form is filled in, and that an open form has the duty phone and the crew with no signal (src/no_signal.tests). That the built server shows none of those forms before its script has come (test/first_screens.py).
- That a second tap doesn't check in another person or give up a section, at a phone's width and a desktop's (src/second_taps.tests).
- That each piece of text in a table's row finds that row (src/search.tests).
- That a walk which an officer has begun to enter never goes to the section's next holder, and that the forms go back to 0 minutes and to oneself (src/by_radio.tests).
- That a spot's own time is refused with the reason if it doesn't fit, and that a press is stopped once if another officer has changed it (src/own_time.tests).
- That the log, its download and a spot's history show the seen time and whom an entry was for.
- That visitors and people who have left see nothing of the dike, that newcomers can't fetch the log's download or a photo, and that no reply gives away an email address, nor any write a phone number.
- Generated nights of up to 50 steps, against a plain model of the rules (src/model.tests).
- On generated changes to accounts (src/crew_changes.tests): that nobody is let in with a taken name, that a free one is accepted, that disabling and enabling are logged, and what each entry about a person says.
- That a newcomer can't tell which names are taken.
- Races, lost replies, crashes and restarts.
- Everything that the page shows, including its figures and the strip.
- A 60 km dike with 3,000 walks and 600 reports, on the built server, and then 40,000 walks in one section and 40,000 long reports of one spot (test/long_flood.py).

## Reading the code

Start with src/records.stet and src/spot.stet for the data, and src/access.stet for who may see and do what. The other files in src/ export what the screens in site/src/ call, and share/ has what both sides use.

The page uses Stet's look and its tables, dialogs, menus, toasts, tooltips, uploads and photo viewer. It leaves these:
- widgets/range_slider, since a walk's ends are read off marker posts, and a thumb can't pick one meter in a thousand.
- widgets/combobox for choosing whom an officer acts for. A crew fits in a plain select, which a phone shows as its own picker, and which has "Myself" as a choice.
- extra/zoomable for the strip, since it would enlarge the pins and labels too. A long dike has several rows instead, and each section has a strip of its own.
- extra/data_table and extra/sortable for the sections and the rechecks, whose order comes from the dike and the clock, and isn't for anyone to change.

## Putting it online
Stet's pages are experimental, and `stet doc KNOWN.pages` lists their known bugs.

For a hosting service, run `stet release --verify --target x86_64-linux-gnu` and then `stet deploy docker`, which adds a Dockerfile and out/backup. Ship everything in out/, and give it these settings. `stet doc DEPLOY BACKUPS` has the rest.
- HOST=0.0.0.0 serves other machines, and PORT is 8080 by default. HOSTS lists the names that people call it by, separated by commas, such as notes.example.com or a router's nas.lan or nas.fritz.box. The server refuses any other, apart from an address or a local name such as localhost.
- STET_BEHIND_PROXY=https says that a proxy in front of it handles TLS. With no proxy, as on a local network, set it to `none`. Passwords and cookies then travel unencrypted.
- DATA is the folder that it saves in, which has to be on a disk that lasts. After the first start, set DATA_THERE=1, so that it won't start empty if that disk is missing. Back it up with `out/backup --from FOLDER --to NEW_FOLDER`, and never with cp.
- ADMIN_EMAIL and ADMIN_PASSWORD add a duty officer. Use an address that's yours, since its mail can reset the password. If no officer can sign in, a new address adds another. Any officer can demote or disable the others.
- SMTP is the mail relay's HOST:PORT, and SMTP_LOGIN is user:password@HOST if it needs a login. MAIL_FROM is the sender's address, and SITE_URL is where a mail's links lead. Without these, nobody can join or be invited.
