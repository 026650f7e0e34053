# Reviews

## 9 January 2027, at 16217f6

I ran the built server, and its page in Chromium at 390 and 1,280 pixels wide. No search gave a wrong answer.

- On 40 random streets with drafts, 1,600 tried answers and the page's 294 weeks and lists of effects all agreed with a minute-by-minute model. Once each draft was published, the front page gave the same answers. I only read the code and tests for the nights when the clocks change.
- I also tried strangers, a demoted officer, racing and repeated decisions, a kill and restart, going offline, damaged addresses, half-typed dates, and a colleague publishing while an officer types.
- With 4,000 streets, a 31-day search took 0.3 seconds. My stays took 7 seconds with 30 stays of 31 days on a street with 60 overlapping limits.

### Bugs, worst first

1. **After "Try a search", a manager can discard an officer's new work without being warned.**
   - Input: a manager opens an officer's draft, and presses "Try a search". The officer adds a restriction. The manager presses "Back to the draft", and then More, "Discard draft" and Discard.
   - Right: the first try is stopped. NOTES.md says that a draft stays open while a search is tried against it, and that anyone who makes any decision about a changed draft is asked to look again. Publish is stopped after those same steps, and so is Discard if the manager doesn't try a search.
   - Seen: the draft is discarded at once, with the new restriction, and can't be got back. It's the same if the officer's change comes just before "Try a search". "Send back" isn't stopped either, if the officer took the draft back, changed it and submitted it again meanwhile.
2. **A short restriction on a long street isn't drawn.**
   - Input: publish a 1,000 m street with a disabled bay at 500–505 m, every day, all day. Open the street at 390 pixels wide, or the list of streets at 1,280.
   - Right: the bay can be seen. NOTES.md says "A drawing never leaves out a restriction that's still to come in force."
   - Seen: the bay's color is in the legend and nowhere on the street, which has only a slightly wider join between two stretches of "No restrictions". On a phone, a search's bar likewise shows only green, and so does the week for a stretch that's closed 08:00–08:10. The tabs and the words are right.
3. **A street isn't found if its apostrophe is typed as ´ or \`.**
   - Input: publish "King's Cross Road", West side, and search for "King´s Cross" or "King\`s Cross".
   - Right: it's found, as it is for "Kings Cross". NOTES.md says that accents and punctuation make no difference to a search, and that two streets can't have the same name and side.
   - Seen: "No street in the guide has that name." A manager can also add both spellings as further streets on the same side.
4. **The time at which a draft was saved is given in the device's zone.**
   - Input: on a device that's set to Los Angeles, point at "Saved now" on a draft that was saved at 10:38 in London.
   - Right: 10:38. NOTES.md says "All times are London's, wherever the device is."
   - Seen: its tooltip is "Jan 9, 2027, 2:38 AM", and names no zone.

Also, on a phone the labels "800" and "1000 m" overlap on a 1,000 m street's scale.

### For the owner to decide
Each of these looks deliberate, and could hurt someone.

- **Should "Find somewhere else" offer the bay that the car has to leave?** A car has a saved stay from 09:53 to 11:23, and the limit is cut to 1 hour, with the note "No return within 1 hour". My stays rightly says that it's over the limit at 10:53. At 10:43, "Find somewhere else" offers those same meters with "Move by Sat 9 Jan, 11:43", and saving that marks it "Allowed". A driver who stays put overstays by 50 minutes. README.md says that a search takes the car as newly arrived, but the screen doesn't.
- **Should a glance at the street clear a manager's warning?** An officer changes and resubmits a draft while it's open on a manager's screen. The manager follows the link to its street, presses Back, and publishes at the first try, having never been told. A test expects leaving a draft to open it afresh, but NOTES.md only makes that exception for a reload.
- **Should an officer see what "Keep mine" would overwrite?** One officer ticks Sat while a colleague's draft that adds Sun is published. The save is stopped with "This changed while you were editing", but the form doesn't say that it was Sun. It does give the colleague's value for a number or a date.
- **Should an exact name always find its street?** With 20 roomier streets whose names end in "Park Road", all on the West side, even "Park Road, West side" doesn't show Park Road on the front page.

## 9 January 2027, at 471802e

This looks where the review above didn't. The code is the same, so its findings still stand. I ran the built server and its page in Chromium, and used scenes to move the clock. No search gave a wrong answer, nothing saved was lost, and the four bugs below are small.

- **The nights when the clocks change.** I compared 8,864 answers on 150 random streets, in 2027, 2040 and 2199, with a model that counts real minutes. None offered a forbidden minute, or gave too late a time to move by. 511 refused a stay that real time would allow. NOTES.md has rules that are stricter in this way, and I didn't check those 511 against them. A saved stay was also right through each night.
- **Accounts.** I tried two managers demoting each other at once, old and disabled people's links, joining with an invited address, signing out with a second tab open, a mail relay that hangs and then a restart, and 20,000 people, whose list opened in 2 seconds.
- **Saved data.** Data from 456b602, before limits, came through the upgrade unchanged, and a draft that was open on a screen meanwhile could be published. With DATA_THERE set, the server won't start if the journal file that has the data is cut in half or missing. It also refuses a folder that's in use.
- **Forms.** I tried double clicks, a slow network, a paused tab, odd numbers and names, two screens editing one street's landmarks, and a restriction or draft that goes while someone types. A draft with 58 dated restrictions on one stretch and 25 permits opened in 2 seconds.

### Bugs, worst first

1. **The front page's form can show one permit while the answers are for another.**
   - Input: sign in with no usual permit, and open the front page. In another tab, choose R1 under "Your usual permit". Go back to the first tab.
   - Right: the form and the answers have the same permit, since the form is the question that's being answered.
   - Seen: "Your permit" still says "No permit", even a minute later, while the answers have changed to R1's. Only the line under the totals says so. Pressing a preset then searches with no permit.
2. **A restriction that ties with two others is only warned about one.**
   - Input: publish loading only at 0–20 m and a suspension at 40–60 m, both for nobody. Draft free parking for anyone at 0–80 m. All three are every day, all day, at priority 20.
   - Right: both ties are named. NOTES.md says "A draft warns of restrictions that meet with the same priority and disagree".
   - Seen: the only warning is "It has the same priority as Loading only, 0–20 m". The tie with the suspension has none, so a manager isn't told of it.
3. **A street's week that's left open past midnight turns yesterday's forbidden hours green.**
   - Input, in a scene: publish a suspension for all of Mon 1 Mar. Open the street at 23:55 that day, and wait ten minutes.
   - Right: the week starts on Tuesday, or still shows Monday as forbidden. NOTES.md says that forbidden hours are never drawn in green.
   - Seen: it still starts on Mon 1 Mar, which now has "00:00–24:00: May park". Only the day that has passed is wrong.
4. **A draft's title with a long word runs off a phone's screen.**
   - Input: open a draft called "Gas works https://www.example.com/works/2027/march/61234567" at 390 pixels wide.
   - Right: the title wraps, as it does in the street's history.
   - Seen: it's cut off, and the page is 622 pixels wide and scrolls sideways.

Also, like bug 3 of the review above, "Amwell Street" can be added a second time on the same side if it's pasted with a zero-width space (U+200B) after "Amwell".

### For the owner to decide
Each of these looks deliberate, and could hurt someone.

- **Should an offered stretch always show its charge?** README.md says that charges go in a restriction's note, but an offer only shows a note if its "Move by" comes from that restriction's limit. Take the ticket's Amwell Street, with "Pay at the machine, £5 an hour" on the bay, and search for Mon 8 Mar, 17:00 to 18:00 with no permit. 10–30 m and 40–60 m show the charge. 30–40 m is in the same bay, and only says "Move by Tue 9 Mar, 07:00 (Loading only)", so it looks free. A paid bay for anyone, with no limit, only says "No need to move for a week afterward". A driver who doesn't pay could be fined.
- **Should disabling a manager end the invitations that they sent?** A manager invites another address as a manager, and is then disabled. The link still works, and its holder can publish at once. People lists the invitation, but not who sent it, so someone who is leaving can keep a way back in.
- **Should signing in keep the search?** A visitor searches with R1 for 8 March, and follows "Sign in to save a stay". They land on a search for the next two hours with no permit, whose Save buttons are for that stay instead.
- **Should a saved stay still name its street once that's hidden?** It says "That street is no longer in the guide, so go by its signs", with neither the street nor the meters. A resident with several stays may not know which signs to read.
