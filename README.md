# What the Curb Allows

This is a web app that tells drivers where they can park on London streets. One stretch of curb may have resident hours, a loading period and a suspension all at once, and the app works out what those come to.

Officers draft restrictions by meters, days and hours, and can see what a draft would change or try a search against it. A manager publishes the draft. Anyone can then enter a permit and a stay, and is shown the curb that's allowed for all of it, when they'd have to move, and why the rest is refused. Residents who sign in can save a stay, which is marked if new rules spoil it. NOTES.md has the rules in full.

## An example
You need Stet, and Node 22.15 or later. In a new copy of this folder, start the server:

    ADMIN_EMAIL=you@example.com ADMIN_PASSWORD=a-long-password stet run --watch

1. Open http://127.0.0.1:8081, and sign in with that address and password. You're the manager.
2. Under **Permits**, enter the code `R1` and the name `Resident`, and press **Add permit**.
3. Under **Streets**, press **Add a street**, and enter `Amwell Street`, `West side` and `80`. Press **Add street**, and then **Save**.
4. Press **Start a draft**, call it `Resident bay`, and press **Start**.
5. Press **Add a restriction**. It starts as a permit bay for Monday to Friday, 08:30 to 18:30. Make it run from meter `10` to meter `60`, tick **Sat**, **Sun** and **R1 · Resident**, and press **Add to draft**.
6. Press **Submit for review**, **Publish** and **Publish now**.
7. Under **Find**, press **Tomorrow, 9 to 5**.

The answer is "30 m of curb on 1 street", which offers 0–10 m and 60–80 m. Under "Where you can't park, and why", 10–60 m is refused from 09:00 with "R1 permit holders only." Choose **R1 · Resident** as your permit and press **Find parking**, and the answer becomes "80 m of curb on 1 street".

For more to look at, you can load the sample streets under Streets in place of adding the first one, and publish their drafts.

## Inviting staff
A manager invites officers and other managers under People. Until you name a mail relay, the invitation is printed by the server and isn't sent.

An invitation still works after its sender is disabled or demoted. So when you disable or demote a manager, check People, and withdraw any invitation that you don't expect.

## Limits
- A bay can have a longest stay, as in "R1 permit holders, or anyone for 2 hours". A search takes the car as newly arrived, and doesn't apply "no return" times. Those times and any charges go in the restriction's note, and the app takes no payments.
- An offer's notes are shown whatever the permit, so a permit holder also sees a charge that's meant for visitors.
- The app can't know where a car is. Once a saved stay has begun, its "Find somewhere else" refuses that stay's meters. Other meters, even in the same bay, and every other search, still take the car as newly arrived.
- Drawings are to scale, except that a restriction, refused meters, or forbidden or lost hours always get at least 3 pixels, over a neighbor if need be. Where several would share those pixels, only one may show. The tabs and the words still have them all.
- My stays is slow at the limits. With 30 stays of 31 days on a street that has 60 overlapping limits, it takes 3 to 7 seconds, and the server stops a request at 10.

## Known bugs
- If you choose a usual permit in another tab, an open front page answers for that permit while its form still shows the old one.
- A restriction that has the same priority as two others is only warned about one of them.
- A street's week that's left open past midnight still starts on the day that has passed, and draws that day in green if its restriction has just ended.
- A street isn't found if the apostrophe in its name is typed as ´ or \`, and a manager can add those spellings as further streets.
- A street can be added twice on one side if its name is pasted with a zero-width space (U+200B) in it.
- The tooltip for when a draft was saved gives the time in the device's zone, and not London's.
- A draft's title with a very long word runs off a phone's screen.
- On a phone, the labels "800" and "1000 m" overlap on the scale of a 1,000 m street.
- An officer who is made a manager while someone's submitted draft is open on their screen is stopped at every try to publish it, until they reload.

## Working on it
share/ works out the answers, src/ is the server, and site/ is the page. AGENTS.md says where to start.

    stet prove             # proves the claims
    stet test --scripts    # runs the tests, and tries the built server
    stet accept            # records the stored types, after they change
    stet release           # writes the server, with the page in it, to out/

The tests need Chromium on the PATH or in CHROME_PATH.

## What's proved
A proof covers every input, where a test tries only some. These proofs take Stet's store and calendar on trust, and cover neither the page nor London's clocks.

**Searches and saved stays**
- A search with no mistake is answered. It shows no hidden or unpublished street, and shows every other match unless it shows 20.
- Each meter has exactly one answer, and is offered just if the published rules allow the whole stay. The exception is "Find somewhere else", which never offers the meters of the stay once it has begun.
- A refusal or a "Move by" gives the first forbidden minute, the rule that decides it and any limit. "No need to move" holds for a week. An offer has just the notes that NOTES.md calls for, once each.
- A driver who arrives when they said is never told that they can overstay the limit of a restriction with the street's highest priority, even when the clocks go back. Without short stays, the time that a car has been there changes no answer.
- A saved stay is "Allowed" just when its street is in the guide and the rest of it is allowed. Only such a stay can be saved, and it's listed until it's over.

Only tests cover which names match, which 20 streets are shown, their order, the totals, filling in a usual permit, and the limits of lower restrictions when the clocks change. It's also only tested that a good stay is accepted, and that saving or removing one keeps the others.

**Stretches, weeks and comparisons**
- A street's stretches cover it exactly, and each has just the rules of its meters and differs from its neighbors. Each minute of a week has the right answer, and leaving out a restriction that has ended changes no minute's answer from today on.
- A draft's comparison finds every meter whose rules differ. It says "No change" for a permit only if its answers there stay the same from now on.

Only tests cover whether a change is called lost or gained, who is first affected and when, the kind of rule that a week names, and the warning about equal priorities.

**Drafts**
- A street's rules change only when a manager publishes a submitted draft, and by exactly what it says. Its history is recorded truly.
- Only its author changes what a draft says, and not while it's submitted or once it's published. It holds a changed or removed restriction just as they were told, and an undo is refused if it isn't of the change that they were shown.
- A draft *clashes* if a published restriction now differs from what its author saw when they first changed it. A manager can publish a submitted draft just when it has no clash, it and its street are as their screen showed, their screen reports no unread change, it leaves at most 60 restrictions, and it changes something or is the street's first.
- Trying an open draft changes nothing, and is answered unless there's a clash or a mistake. If the draft is then published with nothing changed in between, a search that shows that street gives the very same answers.
- Only a manager changes streets and permits, none is removed, and a street keeps its length. Nobody changes another's stays.

Only tests cover the screen's noticing a change, stopping any decision other than Publish, a tried draft's totals, and refusing short stays that can't be meant. It's also only tested that what's saved is what was typed, and that an edit or an undo leaves the other changes alone. The rules for saved data in src/rules.stet are also checked at each save, but don't look at rows that an earlier release saved.

**Secrets**
- A draft makes no difference to the reply when someone searches, reads the streets, or lists or saves their stays. A resident's stays and usual permit make no difference to those replies for anyone else, or to what staff are told about drafts, streets and tried searches.

This covers the calls that src/privacy.stet lists, and not how long a reply takes. The other mutations and the list of people are only tested.

## What else is only tested
- The tests check who may call what, and the accounts. The compiler does check that only src/access.stet and the rules can unlock a draft or someone's stays.
- The page is tested in scenes, which check that it sends what was typed or shown, including which stay is to be left, and that it words, draws and updates the answers rightly.
- London's clocks are compared with the law at every change from 2000 to 2199. Other tests live through both nights in real time, and check that nobody overstays and that a time to move by means just one moment.
- Races, lost replies and crashes are simulated, and two officers' work in any order is compared with a plain model.
- Scripts read the pixels in Chromium. They check that green means allowed or gained and that limited hours have their own shade, in light and dark, and that short restrictions get their 3 pixels, in light only. Nothing checks the other colors.
- A script searches 501 streets for a 31-day stay, and tries that stay against a draft with 120 restrictions. Each takes about 0.1 to 0.3 seconds.

## Parts of Stet's that it doesn't use
- diff_view compares text, and a draft's changes are meters and hours.
- zoomable would enlarge a drawing's labels along with it, and take over the drags that scroll a phone. Tabs reach a stretch that's too narrow to tap.
- MultiSelect would hide the choices. There are only seven days and a few permits, so those are checkboxes.

## Putting it online
Stet's pages are experimental.

The app doesn't limit one caller's share of the server, since people may share an address. So limit requests at the proxy, and give a borough at least two cores. With 501 streets and 100 front pages open, searches took about half a second on two cores, and up to ten seconds on one.

For a hosting service, run `stet release --verify --target x86_64-linux-gnu` and then `stet deploy docker`, which adds a Dockerfile and out/backup. Ship everything in out/, and give it these settings. `stet doc DEPLOY BACKUPS` has the rest.
- HOST=0.0.0.0 serves other machines, and PORT is 8080 by default. HOSTS lists the names that people call it by, separated by commas, such as notes.example.com or a router's nas.lan or nas.fritz.box. The server refuses any other, apart from an address or a local name such as localhost.
- STET_BEHIND_PROXY=https says that a proxy in front of it handles TLS. With no proxy, as on a local network, set it to `none`. Passwords and cookies then travel unencrypted.
- DATA is the folder that it saves in, which has to be on a disk that lasts. After the first start, set DATA_THERE=1, so that it won't start empty if that disk is missing. Back it up with `out/backup --from FOLDER --to NEW_FOLDER`, and never with cp.
- ADMIN_EMAIL and ADMIN_PASSWORD add a manager. Use an address that's yours, since its mail can reset the password. If no manager can sign in, a new address adds another.
- SMTP is the mail relay's HOST:PORT, and SMTP_LOGIN is user:password@HOST if it needs a login. MAIL_FROM is the sender's address, and SITE_URL is where a mail's links lead.
