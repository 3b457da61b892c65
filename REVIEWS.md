# Reviews

The bugs below have since been fixed, and so have the second review's gaps 1 to 3. The first review's gaps 1 and 2 are now rules in NOTES.md. The other gaps stay, as the owner decided.

## 2027-01-09, at 59f479c

### What was tried
- **In scenes:** news that comes before and during one's own save or photo; the report and walk forms after a reload, Back and a link; a lost reply and a second press; half an hour offline; the own-time form with bad input and with a second officer; the plan's times typed in a clashing order; odd numbers and names; joining by an invited address; the tables' searches; and pictures at a phone's width.
- **On the built server:** a stranger and a volunteer setting a spot's time, times at and beyond the limits, two officers demoting each other at once, 1,200 invitations, notes that look like formulas in the download, and a kill and restart with ADMIN_EMAIL set to a volunteer's, an invitee's and a new address. None of that went wrong.

### Bugs
Mill is 0–1,000 m, Sluice is 1,000–1,600 m, the plan is the default, and times are UTC.

**1. A critical report that comes in during an officer's own save doesn't stop their recheck or closing.**
- Input: Ann reports a serious leak at 500 m at 09:00. The officer opens spot 1 and chooses Minor. At 09:01 the officer types 30 under "Recheck every" and presses "Save time", on a poor line: in a scene, `:late_request(5s)`, `:lost_reply(1)`, or `:offline` for 3 seconds. While that save is under way, Bo reports a critical leak at 500 m, so the spot is critical, worsening and due at 09:21. Half a minute later the officer presses "Record recheck", once.
- Right answer: the press is refused once, and the spot stays critical. NOTES.md says "A recheck or a closing of an open spot is refused once if it has news that the person hadn't seen." The same press is refused if Bo's report comes just before "Save time", or during the same outage with no save.
- What it did: it saved the recheck with no warning. The spot became minor, lost its mark and was due at 09:31, on a finding that was chosen before Bo's report. Only the badge, the due time and the history had changed on the screen.
- A closing gets through in the same way, even from a dialog that was opened before the report. The critical spot is closed as fixed at the first press, and leaves the dike's screen.
- The save needn't be "Save time", and the window can be minutes long. The officer rechecks the spot as serious, the reply is lost, and the line stays down for 5 minutes, at the end of which Bo reports it critical. Once the line is back, "Close spot" and "Close it" close it at the first press.

**2. Searching the log for "Spot 2" finds nothing.**
- Input: Ann reports a minor leak at 1,200 m, and Bo a serious and then a critical one at 500 m. Open Log, and search for `Spot 2`.
- Right answer: Bo's two entries, each of which is shown beginning with "Spot 2". README.md says that the log can be searched, and that's what the crew calls a spot.
- What it did: it showed "No results". Searching for `2` is no way round, since that matched all 7 entries.
- The search under Spots misses words that its rows show, too. `Worsening` gives "No results" while spot 2 has that badge, and so does `Every 30` while a spot shows "Every 30 min".

### For the owner to decide
README.md or NOTES.md names each of these. I tried each, and it could hurt someone.
1. **A spot's own time is ignored if it's longer than the plan's,** though the ticket says that it takes the plan's place. A serious spot that's given 120 minutes and rechecked at 09:30 is due at 10:30, and not at 11:30.
2. **A long own time can make a fresh critical spot hours overdue.** A spot is minor at 09:00 and critical at 12:00, so it's due at 12:20. The officer sets 60 minutes, and it's at once "2 h overdue", while the form says that the plan's 20 minutes apply. By the ticket it counts from the last rating, and would stay due at 12:20. It would now be listed above critical spots that have really waited for an hour.
3. **One of the crew can take the dike's screen down for two days.** A volunteer's script recorded 800,000 walks in 75 seconds. The officer's request for the dike then got 507, even after disabling them.
4. **A volunteer can sign the log as "Duty officer",** by putting two spaces in that name. A spot's history shows it with one. The rename itself is logged.
5. **Removing or mistyping a section hides its unseen meters.** Removing Sluice took "Unseen" from 1,600 m to 1,000 m, with no warning on the dike's screen.
6. **A photo goes off its spot's screen** once that has 1,000 later entries, and the download has no photos.
7. **A photo is served to the whole crew as it came,** with any position that the camera wrote in it.

## 2027-01-09, a second review, at c463db4

The program is as it was for the review above, so that one's bugs and gaps still stand.

### What was tried
- **In Chromium, against the built server:** sessions that end under a form; positions typed in Dutch, German and French; an officer's form for Bo after a reload, Back or a link on a slow line; second taps; photos that are just under and over 15 MB, aren't pictures, or lose their line; being demoted or disabled with screens open; inviting a disabled or an existing address; odd page addresses; and 111 open spots and long names, at widths from 320 to 1,280 px.
- **In scenes:** news that's 12 minutes old, or comes to a hidden tab; an hour with no signal; a session's 30 days running out; and the log's order when the clock is put back, with and without a restart.
- **Upgrades:** data saved by four earlier versions (7e3f685, 4a618d4, 7a18b24 and 5363638), with their pages still open and half filled in. Every spot came through unchanged, and no report or recheck was lost.
- **Size:** with 102 sections, 10,000 walks, 1,000 reports and 100 callers asking for the dike every 2 seconds, no reply took over 0.12 s.
- **Not tried:** out/backup, since `stet deploy docker` doesn't work in this copy of Stet. Nor whether a phone dials a call button's link, which for +31 (0)6 1234-5678 is `tel:%2B31%20%280%296%201234-5678`.

### Bugs
Mill is 0–1,000 m, Sluice is 1,000–1,600 m, the plan is the default, and times are UTC.

**1. A critical report that comes in while someone has to sign in again doesn't stop their recheck or closing.** The harm is that of bug 1 above, but this needs no save to the spot and no bad line, and it happens to volunteers too.
- Input: a serious leak is reported at 500 m at 09:00. Ann, or the officer, opens spot 1 and chooses Minor. Their session then ends, because its 30 days are up or because they change their password on another device, and the page says "Your session has ended." Bo reports a critical leak at 500 m, so the spot is critical, worsening and due at 09:20. They sign in through that dialog, and press "Record recheck", once.
- Right answer: the press is refused once, and the spot stays critical. NOTES.md says "A recheck or a closing of an open spot is refused once if it has news that the person hadn't seen", and the spot's screen was hidden when the report came. The same press is refused if Bo's report comes just before the session ends.
- What it did: Minor was still chosen, and it saved the recheck with no warning. The spot became minor, lost its mark and was due at 13:00. Only the badges, the due time and the history had changed on the screen.
- A closing gets through in the same way. If the officer's "Close spot" dialog was open when the session ended, "Close it" closes the critical spot as fixed at the first press.
- Seen in scenes with both ways of ending a session, and in Chromium with a changed password.

**More of bug 2 above.** Searching People for `invited` finds nobody, while a row shows "Volunteer, invited". Searching the log for `1200` doesn't find "Reported a crack at 1,200 m", though `1,200` does.

### For the owner to decide
I tried each of these, and it could hurt someone. README.md names the first in part, and nothing names the others.
1. **A recheck that couldn't be sent counts from when it's sent again.** A critical spot is due at 09:20. Ann rechecks it at 09:10 with no signal, and is told "Please try again". She does at 10:10, and the form still has 0 minutes ago. The spot goes from overdue to due at 10:30, though nobody has seen it for an hour.
2. **A second tap on "Heard from" checks in the next silent person.** Cy, Ann and Bo are silent, in that order. The officer taps Cy's button twice, 0.7 seconds apart, by when Ann's has moved into its place. Both are logged as heard from. That can't be taken back, so Ann is off the warning for a whole check-in time. Taps that are 0.4 seconds apart count once.
3. **A second tap on "Claim" releases the section,** with no question. It did so 0.7 seconds after the first, and from 0.9 to 1.8 seconds after it on a slow line. A volunteer who doesn't notice walks off holding nothing, so they're never shown as silent.
4. **An officer's invitations outlast their being disabled.** Di invites an address as a duty officer, and is then demoted and disabled. The link still works, and whoever has it is an officer. The invitation is in the log and under People, but nothing points to it when Di is disabled.
