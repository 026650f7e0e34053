# Reviews

## 9 January 2027, at 16217f6

I ran the built server, and its page in Chromium at 390 and 1,280 pixels wide. No search gave a wrong answer.

- On 40 random streets with drafts, 1,600 tried answers and the page's 294 weeks and lists of effects all agreed with a minute-by-minute model. Once each draft was published, the front page gave the same answers. I only read the code and tests for the nights when the clocks change.
- I also tried strangers, a demoted officer, racing and repeated decisions, a kill and restart, going offline, damaged addresses, half-typed dates, and a colleague publishing while an officer types.
- With 4,000 streets, a 31-day search took 0.3 seconds. My stays took 7 seconds with 30 stays of 31 days on a street with 60 overlapping limits.

### Bugs, worst first

1. **After "Try a search", a manager can discard an officer's new work without being warned.**
   - Input: a manager opens an officer's draft, and presses "Try a search". The officer adds a restriction. The manager presses "Back to the draft", and then More, "Discard draft" and Discard.
   - Right: the first try is stopped. NOTES.md says that a draft stays open while a search is tried against it, and that anyone who makes any decision about a changed draft is asked to look again. Publish is stopped after those same steps, and so is Discard if the manager doesn't try a search.
   - Seen: the draft is discarded at once, with the new restriction, and can't be got back. It's the same if the officer's change comes just before "Try a search". "Send back" isn't stopped either, if the officer took the draft back, changed it and submitted it again meanwhile.
2. **A short restriction on a long street isn't drawn.**
   - Input: publish a 1,000 m street with a disabled bay at 500–505 m, every day, all day. Open the street at 390 pixels wide, or the list of streets at 1,280.
   - Right: the bay can be seen. NOTES.md says "A drawing never leaves out a restriction that's still to come in force."
   - Seen: the bay's color is in the legend and nowhere on the street, which has only a slightly wider join between two stretches of "No restrictions". On a phone, a search's bar likewise shows only green, and so does the week for a stretch that's closed 08:00–08:10. The tabs and the words are right.
3. **A street isn't found if its apostrophe is typed as ´ or \`.**
   - Input: publish "King's Cross Road", West side, and search for "King´s Cross" or "King\`s Cross".
   - Right: it's found, as it is for "Kings Cross". NOTES.md says that accents and punctuation make no difference to a search, and that two streets can't have the same name and side.
   - Seen: "No street in the guide has that name." A manager can also add both spellings as further streets on the same side.
4. **The time at which a draft was saved is given in the device's zone.**
   - Input: on a device that's set to Los Angeles, point at "Saved now" on a draft that was saved at 10:38 in London.
   - Right: 10:38. NOTES.md says "All times are London's, wherever the device is."
   - Seen: its tooltip is "Jan 9, 2027, 2:38 AM", and names no zone.

Also, on a phone the labels "800" and "1000 m" overlap on a 1,000 m street's scale.

### For the owner to decide
Each of these looks deliberate, and could hurt someone.

- **Should "Find somewhere else" offer the bay that the car has to leave?** A car has a saved stay from 09:53 to 11:23, and the limit is cut to 1 hour, with the note "No return within 1 hour". My stays rightly says that it's over the limit at 10:53. At 10:43, "Find somewhere else" offers those same meters with "Move by Sat 9 Jan, 11:43", and saving that marks it "Allowed". A driver who stays put overstays by 50 minutes. README.md says that a search takes the car as newly arrived, but the screen doesn't.
- **Should a glance at the street clear a manager's warning?** An officer changes and resubmits a draft while it's open on a manager's screen. The manager follows the link to its street, presses Back, and publishes at the first try, having never been told. A test expects leaving a draft to open it afresh, but NOTES.md only makes that exception for a reload.
- **Should an officer see what "Keep mine" would overwrite?** One officer ticks Sat while a colleague's draft that adds Sun is published. The save is stopped with "This changed while you were editing", but the form doesn't say that it was Sun. It does give the colleague's value for a number or a date.
- **Should an exact name always find its street?** With 20 roomier streets whose names end in "Park Road", all on the West side, even "Park Road, West side" doesn't show Park Road on the front page.
