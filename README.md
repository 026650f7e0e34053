# What the Curb Allows

A guide to parking on London streets. Officers draft restrictions by meters, days and hours, see what a draft would change, and try a search against it. A manager publishes it. Anyone can then enter a permit and a stay, and is shown the curb that's allowed for all of it, when they'd have to move, and why the rest isn't. Residents who sign in can save a stay, which is marked if new rules spoil it. NOTES.md has the rules.

A bay can have a longest stay, as in "R1 permit holders, or anyone for 2 hours". A search takes the car as newly arrived, and doesn't apply "no return" times. Those times and any charges go in the restriction's note, and the app takes no payments. An offer shows the notes of the restrictions that decide its meters until the car has to move. They're shown whatever the permit, so a permit holder also sees a charge that's meant for visitors.

The app can't know where a car is. Once a saved stay has begun, its "Find somewhere else" refuses that stay's meters. Other meters, even in the same bay, and every other search, still take the car as newly arrived.

Drawings are to scale, except that a restriction, refused meters, or forbidden or lost hours always get at least 3 pixels, over a neighbor if need be. Where several would share those pixels, only one may show. The tabs and the words still have them all.

## Starting it

    ADMIN_EMAIL=you@example.com ADMIN_PASSWORD=a-long-password stet run --watch

Open http://127.0.0.1:8081 and sign in, which makes you the manager. Under Streets, add a street or load the samples, and then publish their drafts. Invite officers under People. Mail is printed and not sent. You need Node 22.15 or later.

An invitation still works after its sender is disabled or demoted. So when you disable or demote a manager, check People, and withdraw any invitation that you don't expect.

    stet prove             # proves the claims
    stet test --scripts    # runs the tests, and tries the built server
    stet accept            # records the stored types, after they change
    stet release           # writes the server, with the page in it, to out/

share/ works out the answers, src/ is the server, and site/ is the page.

## What's proved
The proofs take Stet's store and its calendar on trust. They also share two gaps:
- They cover the answers that are worked out, and not the page. That it sends what was typed or shown, words and draws the answers rightly, and keeps them up to date is only tested.
- London's clocks are only tested: what time it is, which nights they change on, and which extra minutes a stay takes in then.

**Answers** (share/parking.stet, share/counting.stet, share/notes.stet, src/search.stet, src/stays.stet)
- Every meter of a street in the results has exactly one answer, by that street's published rules. It's offered if parking is allowed for every minute of the stay, within any limit, and is otherwise refused. Filling in a usual permit is only tested.
- The one exception is a search for somewhere else than one of the caller's saved stays. Once that stay has begun, none of its meters is offered, and every other meter is answered as usual. That the button, the address and the form pass on which stay it is, is only tested.
- A refusal gives the first forbidden minute of the stay, and "Move by" gives the first one after it. "No need to move" means that there's none for a week.
- A refusal or a "Move by" names the rule that decides that minute, and its limit for that permit if it has one. That rule is the highest in force on that meter, and the strictest of a tie.
- An offer has the note of each restriction that's highest, alone or tied, on any of its meters before the car has to move, and of the limit that it has to move for. It has each once, and no others. With no time to move by, that covers the week after the stay. A saved stay has the notes for its own meters and the time that's left.
- A driver who arrives when they said is never told that they can overstay the limit of a restriction with the street's highest priority, even in the hour that comes twice. That this holds for lower restrictions when the clocks change is only tested.
- Where no restriction allows short stays, how long a car has been there changes no answer.
- A search that has no mistake is answered, and shows no hidden or unpublished street. Unless it shows 20, it shows every other street that matches. Which names match, which 20 are shown, their order and the totals are only tested.
- A saved stay is marked "Allowed" just when its street is in the guide and all its meters are allowed for the rest of the stay, with limits counted from its arrival. Only such a stay can be saved, and it's listed until it's over. That a good stay is accepted, and that saving or removing one keeps the others, is only tested.

**Stretches, weeks and comparisons** (share/stretches.stet, share/schedule.stet, share/timeline.stet, share/impact.stet)
- A street's stretches cover it with no gap or overlap. Each has just the rules of its meters, and differs from its neighbors.
- A restriction counts as ended just when it has no hours today or later, so leaving it out changes no minute's answer from today on.
- Each minute of a week has the right answer: forbidden, unlimited, or up to its limit.
- Comparing a draft with what's published finds every meter whose rules differ, with the right rules on each side.
- A stretch has "No change" for a permit only if its answers there, limits included, stay the same from now on. A permit that the rules don't name gets the same answers as having no permit.
- The rest is only tested: whether a change is called lost or gained, who is first affected and when, the kind of rule that a week names, and the warning about equal priorities.

**Drafts** (src/rules.stet, src/drafting.stet, src/review.stet, share/changes.stet)
- A street's published rules change only when a manager publishes a submitted draft, and by exactly what it says. A draft that's marked as published has changed its street, and truly records what it replaced, when, and who published it.
- Only its author changes what a draft says, and not while it's submitted or once it's published.
- When an officer changes or removes a restriction, the draft has that restriction just as they're told it was saved. An undo is refused if the change that it would undo isn't the one that was shown. That what's saved is what they typed, and that an edit or an undo leaves the draft's other changes alone, is only tested.
- A draft remembers each restriction as the officer saw it when they first changed or removed it, until they undo that. If the published one is now different, that's a *clash*, and the draft can't be published.
- A manager can publish a submitted draft just when all of these hold:
  - Neither the draft nor its street has changed since the version that their screen showed.
  - It has no clash, and leaves the street with at most 60 restrictions.
  - It changes something, or is the street's first.
  - Their screen doesn't report a change by someone else that they haven't been told of.
- That the screen notices such a change is only tested (site/src/unread.stet). So is stopping any other decision about a draft that has changed, such as discarding it. src/draft_warnings.tests checks that trying a search, or looking at the street, makes no difference to which decisions are stopped.
- Only a manager changes streets and permits, none is removed, and a street keeps its length. Nobody changes another's stays.

The rules in src/rules.stet about how saved data may change are proved for every mutation, and are also checked as each is saved. They don't look at rows that an earlier release saved.

**Trying a draft** (src/trial.stet)
- It answers for every meter of the draft's street as a search does, notes included, by the published rules with the draft's changes, whether or not the street is in the guide. Its totals are only tested.
- It gives answers just when the draft is still open, the draft has no clash, and the search has no mistake.
- If the draft is published with nothing changed in between, the front page has the very same answers to that question, whenever it shows that street.
- Trying can't change anything, since the compiler only lets a query read.

**Secrets** (src/privacy.stet)
- Adding, changing or discarding a draft makes no difference to the reply when someone searches, reads the streets, or lists or saves their stays, even if that reply is a refusal.
- A resident's stays and usual permit make no difference to those replies for anyone else, or to what staff are told about drafts, streets and searches that they try.
- These cover the calls that the file lists, and not how long a reply takes. The other mutations and the list of people are only tested.

## What's only tested
- Who may call what, such as that a resident can't open or try a draft. The compiler does check that only src/access.stet and the rules can unlock a draft or someone's stays.
- London's clocks. src/london.tests compares them with the law at every change from 2000 to 2199, and checks that a stay takes in every minute that they show during it. src/clock_change_wording.tests checks that a time to move by means just one moment, which is when the restriction starts. src/clock_change_limits.tests lives through both nights in real time, and checks that nobody overstays, and that an answer is stricter than the count only where someone would.
- That a draft refuses short stays that can't be meant, such as a permit in both lists.
- Races, lost replies and crashes. src/office_model.tests also compares two officers' work, in any order, and what trying their drafts answers, with a plain model.
- The accounts, and everything that the page draws. The tests read back its words, positions and classes, and check in Chromium that a week's limits can be read at 390 and 1,280 pixels wide.
- Colors. test/colors.sh reads the pixels of a search, a saved stay and a street's and a draft's week in Chromium, light and dark, and checks that they're green just where parking is allowed or gained, and that limited hours are lighter or darker than unlimited ones. test/narrow.sh counts the pixels of short restrictions, refusals and closed hours at 390 and 1,280 pixels wide, in the light colors only. Nothing checks the other colors. Both need Chromium on the PATH or in CHROME_PATH.
- Size. test/borough.sh searches 501 streets for a 31-day stay, with limits to count and notes to find on the most crowded one, which took 0.15 to 0.3 seconds when it was last changed. Trying that stay against a draft with 120 restrictions took 0.15 to 0.25 seconds. It also checks that a very long name costs no more with that many streets.

## Parts of Stet's that it doesn't use
- diff_view compares text, and a draft's changes are meters and hours.
- zoomable would enlarge a drawing's labels along with it, and take over the drags that scroll a phone. Tabs reach a stretch that's too narrow to tap.
- MultiSelect would hide the choices. There are only seven days and a few permits, so those are checkboxes.

## Putting it online
Stet's pages are experimental, and `stet doc KNOWN.pages` lists their known bugs.

The app doesn't limit one caller's share of the server, since people may share an address. So limit requests at the proxy, and give a borough at least two cores. With 501 streets and 100 front pages open, searches took about half a second on two cores, and up to ten seconds on one.

For a hosting service, run `stet release --verify --target x86_64-linux-gnu` and then `stet deploy docker`, which adds a Dockerfile and out/backup. Ship everything in out/, and give it these settings. `stet doc DEPLOY BACKUPS` has the rest.
- HOST=0.0.0.0 serves other machines, and PORT is 8080 by default. HOSTS lists the names that people call it by, separated by commas, such as notes.example.com or a router's nas.lan or nas.fritz.box. The server refuses any other, apart from an address or a local name such as localhost.
- STET_BEHIND_PROXY=https says that a proxy in front of it handles TLS. With no proxy, as on a local network, set it to `none`. Passwords and cookies then travel unencrypted.
- DATA is the folder that it saves in, which has to be on a disk that lasts. After the first start, set DATA_THERE=1, so that it won't start empty if that disk is missing. Back it up with `out/backup --from FOLDER --to NEW_FOLDER`, and never with cp.
- ADMIN_EMAIL and ADMIN_PASSWORD add a manager. Use an address that's yours, since its mail can reset the password. If no manager can sign in, a new address adds another.
- SMTP is the mail relay's HOST:PORT, and SMTP_LOGIN is user:password@HOST if it needs a login. MAIL_FROM is the sender's address, and SITE_URL is where a mail's links lead.
