# Notes

## Open questions
- After a report whose replies were all lost, should changing only "Minutes ago" take one more press or two? The tidying ticket's third case has the next press open Spots. Today that press only says that the earlier try was saved, and the one after it opens Spots. The log has one report either way. It stays so, since that ticket changes no behavior.

## Rules that always hold
A *sighting* is a report or a recheck. A spot is *rated* by the sighting that opens it, by one that finds it worse, and by a recheck that isn't overtaken. Its *interval* is the plan's recheck time for its severity, or its own time if that's shorter.

Who may see and do what:
- A visitor sees nothing. Someone who has joined sees and changes nothing about the dike until an officer lets them in.
- A volunteer sees the whole dike, its spots and its log. They claim sections, record their walks, report trouble and recheck spots.
- A duty officer can do all that too. Only an officer enters the sections and the plan, takes a section from someone else, manages people, acts for someone else, sets or clears a spot's own time, and closes or reopens a spot.
- Only you and the officers can see your email address and your phone number, and the log never shows them. The duty phone in the plan is for the whole crew.

The patrol:
- No meter of the dike is in two sections.
- Only one volunteer holds a section at a time. Nobody can take over one that's held, or give it away.
- A walk in a section is its holder's. Only they, or an officer for them, can record it.
- Walked and unseen meters always add up to a section's length, however the walks overlap. A meter counts as walked just if a walk that still counts covered it.
- Every silent holder is shown as silent, and nobody else is.
- A double tap never checks in a second person, or gives up a section.

Trouble:
- A worse sighting never delays a recheck, even if the plan or the spot's own time is changed next. So an overdue spot that's found worse stays overdue until another look finds it no worse, and a new time counts from the milder ratings too. A spot that's minor at 09:00 and serious at 09:20, and is then given 30 minutes, is due at 09:30.
- Worse trouble is never rechecked less often than milder trouble, unless the milder spot has a shorter time of its own.
- An open spot is due no later than one interval, under today's plan, after the seen time of the sighting that last rated it.
- Only a recheck that isn't overtaken makes a spot look milder, or puts off its next recheck. A report, a photo, a new plan, a change to its own time or a reopening never does.
- Giving one spot its own time changes no other spot.
- No spot shrinks or is deleted, and no report widens one beyond four times the reach, or past the dike's ends.
- Closing a spot on the dike never loses a finding of it.
- No first press eases or closes a spot over someone else's news that came after the person began.
- Overdue rechecks are listed first.

Sending:
- Sending something again never makes it look fresher than it was, unless its sender says so, and never saves it twice, whenever the signal went.
- On an open form for a report or a recheck, choosing Critical always shows the duty phone, if the plan had one when that screen last had a signal.

The log:
- Each claim, gift of a section, release, check-in, walk, taking back, report, recheck, closing and reopening is logged. So is each change to the plan, a section or a spot's own time, and to a name or a role in the crew.
- An entry for someone else names both them and the officer.
- Nothing in the log is ever changed or removed.

## Other rules
People:
- A server has one dike. It can have several duty officers, for shifts, who all have the same powers. None can demote or disable themselves.
- Someone who is invited needn't wait to be let in. Inviting them again gives them the new invitation's name and role, and a new name is logged as a rename.
- A name is taken if someone else in the crew has it, even if they're only invited or are disabled. Case and spaces at either end are ignored, so one that only looks alike, with two spaces or a Cyrillic o, is free. Renaming yourself to a taken name is refused, with the reason, and so is inviting or letting in someone with one.
- Joining, a newcomer's own rename and adding an officer at startup are never refused for a taken name, and a stranger can't tell that one is. A name that's shared stops no other change, but respelling it is a rename, and is refused.

Sections and walks:
- Until the officer changes them, a walk counts for 4 hours, and the *reach* within which reports join is 25 m. There's no switch for the start or the end of high water: walks simply lapse.
- Every position is in whole meters from the start of the dike, as on its marker posts. So changing a section moves no walk and no spot.
- Two sections can't have the same name, compared as people's are. There may be a gap between two, as for a sluice, and its meters count as neither walked nor unseen. So a mistyped end or a removed section lowers the unseen figure, and only Setup names the gap. Removing the first or the last section shortens the dike.
- A volunteer may hold several sections, and keeps each until they or an officer release it. Disabling someone releases theirs, and so does withdrawing their invitation or making them a newcomer. A section can't be removed while it's held.
- Releasing a section asks first, even if it's one's own. Claiming one takes one tap.
- A walk counts from its seen time, even one from before the hold began, for as long as the plan says now, so a longer walk time brings lapsed walks back. It can be entered in either direction. Its walker or an officer can take it back.

Spots:
- Anyone in the crew can report trouble anywhere between the dike's first and last meter, without holding the section. Beyond those, a report is accepted only if it's between an open spot's ends.
- A report joins the nearest open spot within reach of either end that can take it, whatever its kind or section, and widens it. Of two that are as near, it joins the older, and if there's none, it opens a new one. The form names the spot that it will join. Two spots are never merged.
- A spot can take a report that's between its ends, or that leaves it no longer than four times the reach. One that's off the dike can still widen to a report that's on it.
- Among the overdue spots the worst is first, and then the one that has waited longest. The rest follow by when they're due.
- A recheck that's no worse restarts the spot's clock. It's compared with the spot as it's saved, so a look that confirms someone's worse report is no worse.
- A spot is marked as worsening from when a worse sighting is saved. A recheck that isn't overtaken clears the mark if it's milder, even if it was seen before the mark was saved. It also does if it's the same, and was seen the plan's whole recheck time after the mark, whatever the spot's own time.
- A new plan or own time that brings a spot's recheck forward applies at once, so the spot can be overdue at once. Any other, and clearing an own time, waits for its next recheck.
- An officer closes a spot as fixed or as a false alarm. A reopened spot is due when it was before, so it may be overdue at once.
- Anyone in the crew can add photos to a spot, of up to 15 MB each and 2 GB a person. A photo is kept as it came, so the crew can read whatever the camera wrote in it, such as where it was taken.

News, and spots that are closed meanwhile:
- A recheck or a closing of an open spot is refused once if it has news, whatever the person was saving and whatever their line or session did. *News* is anything that another account has added to the spot's history, including a photo or an own time, since its screen was opened or that form was last refused for news. One's own saves are never news, even from another device.
- A reopening is refused once for any entry since the spot was shown, even one's own from another device. But it may miss one that came with a save or a sign-in.
- A recheck that finds an open spot worse, or is of a closed one, is never refused for news, and doesn't wait for a photo to upload.
- A half-filled recheck comes back after a reload or Back, unless the spot's history has grown since its screen was opened. Then the severity has to be chosen again, and the note is quoted.
- A recheck that reaches a closed spot is filed at the first press as a report, with all that was entered, at that spot's middle, rounded down, and of the kind first reported there. It follows every rule of a report, so if that's off the dike it's refused, and stays in its form. The closed spot stays closed, and the sender is told which spot it went to, and taken there.
- A form with a severity chosen or a note typed stays when its spot is closed, and says that it will be sent as a report. Someone who opens a closed spot afresh, reloads it or goes Back to it gets no form, though a note that they'd typed is quoted.

A spot's own time:
- On an open spot's screen, an officer can set "Recheck every", in whole minutes from 1 to 1,440, and can change or clear it. Saving it blank clears it too. Anything else is refused, with the reason, and so is any press while the spot is closed. If another officer has changed it meanwhile, the press is stopped once, and the form shows their time.
- One that's longer than the plan's is accepted and kept, and the officer's form says that the plan's applies. A minor spot that's given 120 minutes and turns critical is rechecked every 20, and goes back to 120 once it's minor again.
- A spot starts with none, and keeps it through reports, rechecks, new plans, closing and reopening.
- Setting it isn't a sighting, so it changes no severity or mark, and overtakes nothing.
- The whole crew sees such a spot's interval, as in "Every 30 min" or "Every 1 h 30 min", on its screen and in the lists, for as long as it's open.
- Each setting, change and clearing is in the spot's history and in the log, under Trouble, with the minutes. A press that changes nothing isn't logged.

When it was seen:
- A walk, a report and a recheck each have "Minutes ago", a whole number from 0 to 720, and blank is 0. Its *seen time* is that long before it's saved. Entries from before there was such a field were seen when they were saved.
- A sighting is *overtaken* if its spot has one that was seen later. One that was seen at the same moment doesn't overtake it, and one of 0 minutes ago is never overtaken, even if the server's clock has been put back.
- An overtaken sighting that's no worse than the spot is now goes in the history and counts among its sightings, but leaves the severity, due time and mark alone, and its sender is told so. A report still widens the spot and adds its kind. A worse sighting always counts.

Sending again:
- Nobody is asked or told anything about the form for a walk, report or recheck loading. So those three screens show nothing until they can work, where others show sooner on a first visit.
- In the background, a form for a report or a recheck looks for a new duty phone every 30 seconds.
- Once a press has failed, "Minutes ago" goes up by one for each whole minute since that first press, and the form says why. Above 720 it's refused.
- A press has failed if it didn't reach the server, if its reply never came, if the session had ended, or if it waited for a minute behind another save. A refusal, as for news or a wrong position, neither starts the count nor stops it.
- A figure that's typed over the count is taken as typed, and stops it. If that press fails too, a new count starts from it. Changing any other field leaves the count running.
- If an earlier try did arrive, its sender is told so, and a report's sender is then taken to Spots. If they've changed anything but its minutes, it's a new entry.
- After each save, a form goes back to 0 minutes, and a report or recheck to oneself.

For someone else:
- An officer can act for anyone in the crew who isn't disabled, even if they're only invited. On a report or recheck, they choose who radioed it in. What an officer does for themselves is simply their own.
- Someone who is given a free section holds it as if they'd claimed it. A held section can't be given, even to its holder.
- An officer's form for a walk names the section's holder, and keeps to that person once anything is entered. It's refused if they no longer hold the section.
- A walk outlasts its walker's invitation, and is then listed as that of "a withdrawn invitee".

Silence:
- The plan has a check-in time, from 1 to 1,440 minutes, and 60 at first. A change applies at once.
- A holder has an "I'm OK" button on the dike's screen and their section's. An officer has "Heard from" for each other holder. Both are check-ins, logged under Patrol. One for someone who holds no section is accepted too, so one that crosses a release isn't lost.
- *Word* from someone is any entry that they add to the log themselves, when it's saved. So is a check-in for them, and a walk, report or recheck for them, at its seen time. Being given a section isn't word, and taking back a walk undoes none.
- A holder is *silent* once the check-in time has passed since their latest word, or since they last went from holding nothing to holding a section, if that's later.
- The dike's screen warns the whole crew of silent holders, above the strip and without a reload. It lists each once, longest silent first and otherwise in order along the dike, with their sections and how long it's been. Officers can phone them from there. Silence releases nothing.
- For two seconds after anyone leaves the warning, for any reason, every "Heard from" on the dike's screen is disabled. So is an officer's own "I'm OK" there, which can move under their finger too.

The log:
- It's in the order of saving, and keeps the name that someone had at the time. A rename is signed with the old one.
- An entry for someone else is the officer's. The log and a spot's history also show whom it was for, and the seen time if it's earlier.
- The download has all the entries, but no photos. Its last two columns are "Seen (UTC)", filled for every walk, report and recheck, and "For", which is empty if it's one's own.
- Under Setup, it records each rename within the crew, with both names, and each invitation, withdrawal, letting in, change of role, disabling and enabling, with who did it and to whom. It leaves out a press that changes nothing, a newcomer's joining, renaming, disabling and enabling, and an officer who is added at startup.
- In the log, under Spots and under People, the words that a row shows find it, badges included, and so does a position with or without its comma. Dates and counts needn't. In the log, a search that's just "Spot" and a number, in any case, finds exactly that spot's entries among those on the screen.
