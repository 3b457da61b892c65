# Notes

## Open questions
There are none.

## Rules that always hold
Who may see and do what:
- A visitor sees nothing. Someone who has joined sees and changes nothing about the dike until an officer lets them in.
- A volunteer sees the whole dike, its trouble spots and its log. They claim sections, record their walks, report trouble and recheck spots.
- A duty officer can do all that too. Only an officer enters the sections and the recheck times, takes a section from someone else, and manages people.
- Only an officer can close a trouble spot, or reopen one.
- Only an officer sets or clears a spot's own recheck time, and the log always says so.
- Only an officer acts for someone else, and the log always names both.
- The crew never changes a name or a role without the log saying so. The log never shows someone's address or phone number.
- Only you and the officers can see your email address and your phone number. The duty phone in the plan is for the whole crew.

The patrol:
- No meter of the dike is in two sections.
- Only one volunteer holds a section at a time. Nobody can take over one that's held, or give it away.
- A walk in a section is its holder's. Only they, or an officer for them, can record it.
- Walked and unseen meters always add up to a section's length, however the walks overlap. A meter counts as walked just if a walk that still counts covered it.
- Worse trouble is never rechecked less often than milder trouble, unless the milder spot has a shorter time of its own.
- A worse sighting never delays a recheck.
- Only a recheck of a spot makes it look milder, or puts off its next recheck. A report, a photo, a new plan, a change to its own time or a reopening never does, and nothing shrinks it.
- A sighting never eases a spot that someone has seen since.
- An open spot is due no later than one interval of its severity, under today's plan, after the seen time of the sighting that last rated it. That's one that opened it, found it worse, or was a recheck and wasn't overtaken. If it has its own time, it's due no later than that after it either.
- Giving one spot its own time changes no other spot.
- No report widens a spot beyond four times the reach, or past the dike's ends.
- Closing a spot on the dike never loses a finding of it.
- No first press eases or closes a spot over someone else's news that came after the person began.
- Sending something again never makes it look fresher than it was, unless its sender says so, and never saves it twice, whenever the signal went.
- A double tap never checks in a second person, or gives up a section.
- On an open form for a report or a recheck, choosing Critical always shows the duty phone, if the plan had one when that screen last had a signal.
- Overdue rechecks are listed first.
- Every silent holder is shown as silent, and nobody else is.
- Each claim, gift of a section, release, check-in, walk, report, recheck, closing and reopening is logged, as is each walk that's taken back, and each change to the plan or a section.
- No trouble spot is ever deleted, and nothing in the log is ever changed or removed.

## Other rules
- A server has one dike. It can have several duty officers, for shifts, who all have the same powers.
- Until the officer changes them, a walk counts for 4 hours, and the reach within which reports join is 25 m. There's no switch for the start or the end of high water: walks simply lapse.
- Every position is in whole meters from the start of the dike, as on its marker posts, and not from the start of a section. So changing a section moves no walk and no spot.
- An officer can demote or disable any other officer, but not themselves. Someone who is invited needn't wait to be let in.
- A name is taken if someone else in the crew has it, even if they're only invited or are disabled. Names are compared as section names are, ignoring case and spaces at either end, so one that only looks alike, with two spaces or a Cyrillic o, is free. Renaming yourself to a taken name is refused, with the reason, and so is inviting or letting in someone with one.
- Joining, a newcomer's own rename and adding an officer at startup are never refused for a taken name, and a stranger can't tell that one is. Names that are already shared stay, and stop no other change, but respelling one is a rename, and is refused.
- Two sections can't have the same name. There may be a gap between two, as for a sluice, and its meters count as neither walked nor unseen. So a mistyped end or a removed section lowers the unseen figure, and only Setup names the gap. Removing the first or the last section shortens the dike.
- A volunteer may hold several sections, and keeps each until they or an officer release it. Disabling someone releases theirs, and so does withdrawing their invitation or making them a newcomer. A section can't be removed while it's held.
- Releasing a section asks first, even if it's one's own. Claiming one takes one tap.
- A walk counts from its seen time, even one from before the hold began, for as long as the plan says now, so a longer walk time brings lapsed walks back. It can be entered in either direction. Its walker or an officer can take it back, and the log keeps both.
- Anyone in the crew can report trouble anywhere between the dike's first and last meter, without holding the section. Beyond those, a report is accepted only if it's between an open spot's ends.
- A report joins the nearest open spot within reach of either end that can take it, whatever its kind or section, and widens it. Of two that are as near, it joins the older, and if there's none, it opens a new one. The report form names the spot that it will join, but for a position that was typed with no signal it names none until the signal is back. Two spots are never merged, and a closed one takes no report.
- A spot can take a report that leaves it no longer than four times the reach, which is 100 m at first. It can always take one that's between its ends. One that's already longer stays as it is, and one that's off the dike can still widen to a report that's on it.
- Among the overdue spots the worst is first, and then the one that has waited longest. The rest follow by when they're due.
- A spot is marked as worsening from when its severity rises, until a recheck finds it milder, or finds it the same a whole interval later. That's the plan's interval, even if the spot has its own time. The mark dates from when the worse sighting is saved, and the recheck's seen time is compared with that.
- A milder recheck that isn't overtaken clears the mark, even if it was seen before the mark was saved. Say that a serious sighting from 09:30 is saved at 10:00, and a minor recheck from 09:55 follows. That's the latest look, so the spot is minor and unmarked.
- A recheck that finds a spot worse doesn't restart its clock, so an overdue spot stays overdue until another look finds it no worse. If someone has just reported it to be that bad, the same look is no worse, and does restart the clock.
- A shorter recheck time applies to the open spots at once, counting from when each was last rated. A longer time waits for each spot's next recheck.
- A worse sighting doesn't delay a recheck across a change of plan either. Say that a spot is minor at 09:00 and serious at 09:50, and the officer then has minor trouble rechecked hourly. It's due at 10:00, as it would have been without the worse report, and not at 10:50.
- A recheck or a closing of an open spot is refused once if it has news, whatever the person was saving and whatever their line or session did. *News* is anything that another account has added to the spot's history since its screen was opened, or since that form was last refused for news. One's own saves are never news, even from another device. A recheck that finds an open spot worse is never refused, and doesn't wait for a photo to upload.
- A half-filled recheck comes back after a reload or Back, unless the spot's history has grown since its screen was opened. Then the severity has to be chosen again, and the note is quoted.
- A recheck that reaches a closed spot is filed at the first press as a report, with its severity, its note, its seen time and whom it's for, and follows every rule of a report. Its position is the closed spot's middle, rounded down, and its kind is the one first reported there. The closed spot stays closed, and the sender is told which spot it went to, and taken there.
- If a closed spot's middle is no longer on the dike, a finding of it is refused as any report there is, and stays in its form with the reason.
- A form with a severity chosen or a note typed stays when its spot is closed, and says that it will be sent as a report. Someone who opens a closed spot afresh, reloads it or goes Back to it gets no form, though a note that they'd typed is quoted.
- An officer closes a spot as fixed or as a false alarm. A reopened spot is due when it was before, so it may be overdue at once.
- The log's screen has the latest 1,000 entries, and a spot's screen has its own latest 1,000, with their photos. The download has all the entries, but no photos.
- In the log, under Spots and under People, the words that a row shows find it, badges included, and so does a position with or without its comma. Dates and counts needn't. In the log, a search that's just "Spot" and a number, in any case, finds exactly that spot's entries among the 1,000 on the screen.
- The log keeps the name that someone had at the time. A rename is signed with the old one.
- Under Setup, the log records each rename within the crew, with both names, and each invitation, withdrawal, letting in, change of role, disabling and enabling, with who did it and to whom. It leaves out a press that changes nothing, a newcomer's joining, renaming, disabling and enabling, and an officer who is added at startup.
- Inviting someone again gives them the name and the role of the new invitation. A new name is logged as a rename.
- Nothing limits how many entries one account makes, since officers vouch for the crew, and a limit could refuse a real report.
- Anyone in the crew can add photos to a spot, of up to 15 MB each and 2 GB a person. A photo isn't a recheck. It's kept as it came, so the crew can read whatever the camera wrote in it, such as where it was taken.

A spot's own time:
- On an open spot's screen, an officer can set "Recheck every", in whole minutes from 1 to 1,440, and can change or clear it. Saving it blank clears it too. Anything else is refused, with the reason, and so is any press while the spot is closed.
- It takes the place of the plan's time for that spot's rechecks, unless the plan's is shorter. A longer one is still accepted and kept, and the officer's form says that the plan's applies. Say that a minor spot is given 120 minutes and then turns critical. It's rechecked every 20 minutes and shows "Every 20 min", and goes back to 120 once it's minor again.
- A spot starts with none, and keeps it through reports, rechecks, new plans, closing and reopening.
- A change that brings the next recheck forward applies at once, just as a shorter plan does, so the spot can be overdue at once. Any other change, and clearing, waits for its next recheck.
- If the last rating found the spot worse, a new own time counts from the milder rating before it too, as a new plan does. Say that a spot is minor at 09:00 and serious at 09:20, and is then given 30 minutes. It's due at 09:30, as it would have been without the worse report, and not at 09:50.
- Setting it isn't a sighting. It changes no severity or mark, and overtakes nothing. But like a photo, it's news to someone who is in the middle of a recheck or a closing.
- The whole crew sees how often such a spot is rechecked, as in "Every 30 min" or "Every 1 h 30 min", on its screen and in the lists, for as long as it's open.
- Each setting, change and clearing is in the spot's history and in the log, under Trouble, with the minutes. A press that changes nothing isn't logged.
- If another officer has changed it meanwhile, the press is stopped once, and the form shows their time.

When it was seen:
- A walk, a report and a recheck each have "Minutes ago", a whole number from 0 to 720, and blank is 0. Its *seen time* is that long before it's saved. Entries from before there was such a field were seen when they were saved.
- Recheck times run from seen times, also under a new plan, so a spot can be overdue at once.
- A sighting is *overtaken* if its spot has a report or recheck that was seen later. One that was seen at the same moment doesn't overtake it, and one of 0 minutes ago is never overtaken, even if the server's clock has been put back.
- An overtaken sighting that's no worse than the spot is now goes in the history and counts among its sightings, but leaves the severity, due time and mark alone, and its sender is told so. A report still widens the spot and adds its kind. A worse sighting always counts.

Sending again:
- Once its screen is showing, a walk, report or recheck can be filled in and pressed whether the signal goes before, during or after that. Nobody is asked or told anything about the form loading. So those three screens show nothing until they can work, where others show sooner on a first visit.
- In the background, a form for a report or a recheck looks for a new duty phone every 30 seconds, for as long as the phone lets the page run.
- Once a walk, report or recheck has failed to reach the server, its "Minutes ago" goes up by one for each whole minute since that first press, and the form says why. Above 720 it's refused.
- A press that's turned away because the session has ended has failed too, and so has one whose reply never came, or that waited for a minute behind another save. A refusal, as for news or a wrong position, neither starts the count nor stops it.
- A figure that's typed over the count is taken as typed, and stops it. If that press fails too, a new count starts from it. Changing any other field leaves the count running.
- If an earlier try did arrive, its sender is told so, and it isn't saved again. A report's sender is then taken to Spots. If they've changed anything but its minutes, it's a new entry.

For someone else:
- An officer can act for anyone in the crew who isn't disabled, even if they're only invited. What an officer does for themselves is simply their own.
- On a report or recheck, an officer can choose who radioed it in.
- An officer can give someone a free section, which they then hold as if they'd claimed it. A held section can't be given, even to its holder.
- An officer can record a walk for a section's holder, and it's that holder's walk. The form names the holder, and keeps to that person once anything is entered. It's refused if they no longer hold the section.
- A walk outlasts its walker's invitation, and is then listed as that of "a withdrawn invitee". The log still has their name.
- After each save, a form goes back to 0 minutes, and a report or recheck to oneself.
- The log is in the order of saving, and the entry is the officer's. The log and a spot's history also show whom it was for, by their name then, and the seen time if it's earlier. The download's last two columns are "Seen (UTC)", filled for every walk, report and recheck, and "For", which is empty if it's one's own.

Silence:
- The plan has a check-in time, from 1 to 1,440 minutes, and 60 at first. A change applies at once.
- A holder has an "I'm OK" button on the dike's screen and their section's. An officer has "Heard from" for each other holder. Both are check-ins, logged under Patrol.
- A check-in for someone who holds no section is accepted and logged, so one that crosses a release isn't lost. It can't put off a later silence, which counts from their next hold at the earliest.
- *Word* from someone is any entry that they add to the log themselves, when it's saved. So is a check-in for them, and a walk, report or recheck for them, at its seen time. Being given a section isn't word, and taking back a walk undoes none.
- A holder is *silent* once the check-in time has passed since their latest word, or since they last went from holding nothing to holding a section, if that's later.
- The dike's screen warns the whole crew of silent holders, above the strip and without a reload. It lists each once, longest silent first and otherwise in order along the dike, with their sections and how long it's been since that word or that start. Officers can phone them from there. Silence releases nothing.
- For two seconds after anyone leaves the warning, for any reason, every "Heard from" on the dike's screen is disabled. So is an officer's own "I'm OK" there, which can move under their finger too.
