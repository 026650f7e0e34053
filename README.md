# What the Curb Allows

A guide to parking on London streets. Officers draft restrictions by meters, days and hours, see what a draft would change, and try a search against it. A manager publishes it. Anyone can then enter a permit and a stay, and is shown the curb that's allowed for all of it, when they'd have to move, and why the rest isn't. Residents who sign in can save a stay, which is marked if new rules spoil it. NOTES.md has the rules.

A bay can have a longest stay, as in "R1 permit holders, or anyone for 2 hours". A search takes the car as newly arrived, and doesn't apply "no return" times. That goes for "Find somewhere else" too, so it may offer the bay that the car is already in. Those times and any charges go in the restriction's note, and the app takes no payments.

## Starting it

    ADMIN_EMAIL=you@example.com ADMIN_PASSWORD=a-long-password stet run --watch

Open http://127.0.0.1:8081 and sign in, which makes you the manager. Under Streets, add a street or load the samples, and then publish their drafts. Invite officers under People. Mail is printed and not sent. You need Node 22.15 or later.

    stet prove             # proves the claims
    stet test --scripts    # runs the tests, and tries the built server
    stet accept            # records the stored types, after they change
    stet release           # writes the server, with the page in it, to out/

share/ works out the answers, src/ is the server, and site/ is the page.

## What's proved
Each point ends with where its proof stops. All of them take Stet's store and its calendar on trust.

**Answers**
- A search gives every meter of each street that it shows exactly one answer, by that street's published rules. A meter is offered if parking is allowed for every minute of the stay, within any limit, and otherwise refused (share/parking.stet, share/counting.stet, src/search.stet). Finding the night on which the clocks change, and which minutes a stay takes in then, is only tested, though none that was entered is ever left out. So is filling in a usual permit or the current time.
- "Move by" is the first minute after the stay at which parking is forbidden, and "No need to move" means that there's none for a week. A refusal gives the first forbidden minute of the stay. Either names a rule that's in force on that meter then, has none above it and is the strictest of a tie, and gives its limit for that permit if it has one. Putting those into words is only tested, and so is the time that's shown when the clocks change.
- While a restriction with the street's highest priority limits a permit, no offered stay or time to move by keeps a car there for longer than that limit, even across the hour that comes twice. Where no restriction allows short stays, the count changes no answer (share/parking.stet). That NOTES.md's way of counting is safe for any mix of restrictions when the clocks change is only tested.
- A search that has no mistake is answered. It shows no hidden or unpublished street, and leaves out no other that matches unless it shows 20. Which names match, which 20 are shown, their order and the totals are only tested.
- A saved stay is marked "Allowed" just when its street is in the guide and all its meters are allowed for all that's left of it, counted from its arrival. Only such a stay can be saved, and it's listed until it's over (src/stays.stet). That a good stay is accepted, and that saving or removing one keeps the others, is only tested.

**Drawings**
- A street's stretches cover it with no gap or overlap. Each has just the rules of its meters, and differs from its neighbors (share/stretches.stet).
- A restriction counts as ended just when none of its hours falls on that day or later, so leaving it out changes nobody's answer from then on (share/schedule.stet, share/parking.stet). That each screen passes the right day is only tested.
- Comparing two sets of restrictions finds every meter whose rules differ, with the right rules on each side (share/impact.stet). A day's timeline is right about whether parking is allowed at each minute, and for how long (share/timeline.stet). A stretch has "No change" for a permit only if its answers there, limits included, stay the same from now on, and a permit that isn't listed is treated as no permit is (share/impact.stet). That the page lists those, whether a change is called lost or gained, the kind of rule that it names, who is first affected and when, and the warning about equal priorities are only tested.

**Drafts**
- A street's published rules change only when a manager publishes a submitted draft, and by exactly what it says. In turn, a draft that's marked as published has changed its street, and records truly what it replaced, when, and who published it.
- Only its author changes what a draft says, and not while it's submitted or once it's published. After they change or remove a restriction, it says just what they were told was saved. That what's saved is what they typed, there or in an addition, is only tested.
- A draft is never published over a restriction that differs from the one that it remembers, and no edit changes what it remembers, short of undoing that change. What it remembers is the version that came with the officer's change or removal (share/changes.stet, src/drafting.stet).
- Publishing succeeds just when a manager names the current version of a submitted draft and of its street, and the draft has no clash, isn't needlessly empty and fits the limit, and the page reports no unread change (src/review.stet). Each change to a draft gives it a new version. Here and above, that the page sends the version that it showed is only tested. So is its noticing someone else's change, and so stopping a manager once (site/src/unread.stet).
- An undo that names the change that was shown never undoes a different one (src/drafting.stet). That the page names it, and asks before typing is lost, is only tested.
- Trying a draft answers for its street alone, in the guide or not, and for every meter of it as a search does, by the published rules with the draft's changes. It's refused once the draft is published or discarded, and otherwise gives answers just when the search has no mistake and the draft has no clash. If the draft is then published, and the front page shows that street for the same question, it has the very same answers (src/trial.stet). Trying can't change anything, since the compiler only lets a query read. That the screen keeps to its draft and follows later edits is only tested, and so are its totals.
- Only a manager changes streets and permits, none is removed, and a street keeps its length. Nobody changes another's stays.

The rules about how saved data may change are proved for every mutation, and are also checked as each is saved (src/rules.stet). They don't look at rows that an earlier release saved.

**Secrets** (src/privacy.stet)
- Adding, changing or discarding a draft makes no difference to the reply to a search, to the streets, to saved stays or to saving one, even in a refusal.
- A resident's stays and usual permit make no difference to those replies for anyone else, or to the staff's replies about drafts and streets. A search that's tried against a draft may only use the caller's own.
- These cover the calls that the file lists, and not how long a reply takes. The other mutations and the list of people are only tested.

## What's only tested
- Who may call what, such as that a resident can't open or try a draft. The compiler does check that only src/access.stet and the rules can unlock a draft or someone's stays.
- London's clocks. src/london.tests compares them with the law at every change from 2000 to 2199, and checks that a stay takes in every minute that they show during it. src/move_by.tests checks that a time to move by means just one moment, which is when the restriction starts. src/nights.tests lives through both nights in real time, and checks that nobody overstays, and that an answer is stricter than the count only where someone would.
- That a draft refuses short stays that can't be meant, such as a permit in both lists.
- Races, lost replies and crashes. src/office_model.tests also compares two officers' work, in any order, and what trying their drafts answers, with a plain model.
- The accounts, and everything that the page draws. The tests read back its words, positions and classes, and check in Chromium that a week's limits can be read at 390 and 1,280 pixels wide.
- Colors. test/colors.sh reads the pixels of a search, a saved stay and a street's and a draft's week in Chromium, light and dark, and checks that they're green just where parking is allowed or gained, and that limited hours are lighter or darker than unlimited ones. Nothing checks the other colors. It needs Chromium on the PATH or in CHROME_PATH.
- Size. test/borough.sh searches 501 streets for a 31-day stay, with limits to count on the most crowded one, which took 0.15 to 0.25 seconds when it was last changed. Trying that stay against a draft with 120 restrictions took 0.13 seconds. It also checks that a very long name costs no more with that many streets.

## Parts of Stet's that it doesn't use
- diff_view compares text, and a draft's changes are meters and hours.
- zoomable would enlarge a drawing's labels along with it, and take over the drags that scroll a phone. Tabs reach a stretch that's too narrow to tap.
- MultiSelect would hide the choices. There are only seven days and a few permits, so those are checkboxes.

## Putting it online
Stet's pages are experimental, and `stet doc KNOWN.pages` lists their known bugs.

The app doesn't limit one caller's share of the server, since people may share an address. So limit requests at the proxy, and give a borough at least two cores. With 501 streets and 100 front pages open, searches took about half a second on two cores, and up to ten seconds on one.

For a hosting service, run `stet release --verify --target x86_64-linux-gnu` and then `stet deploy docker`, which adds a Dockerfile and out/backup. Ship everything in out/, and give it these settings. `stet doc DEPLOY BACKUPS` has the rest.
- HOST=0.0.0.0 serves other machines, and PORT is 8080 by default. HOSTS lists the names that people call it by, separated by commas, such as notes.example.com or a router's nas.lan or nas.fritz.box. The server refuses any other, apart from an address or a local name such as localhost.
- STET_BEHIND_PROXY=https says that a proxy in front of it handles TLS. With no proxy, as on a local network, set it to `none`. Passwords and cookies then travel unencrypted.
- DATA is the folder that it saves in, which has to be on a disk that lasts. After the first start, set DATA_THERE=1, so that it won't start empty if that disk is missing. Back it up with `out/backup --from FOLDER --to NEW_FOLDER`, and never with cp.
- ADMIN_EMAIL and ADMIN_PASSWORD add a manager. Use an address that's yours, since its mail can reset the password. If no manager can sign in, a new address adds another.
- SMTP is the mail relay's HOST:PORT, and SMTP_LOGIN is user:password@HOST if it needs a login. MAIL_FROM is the sender's address, and SITE_URL is where a mail's links lead.
