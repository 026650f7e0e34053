# What the Curb Allows

A guide to parking on London streets. Officers draft restrictions by meters, days and hours, and see what a draft would change. A manager publishes it. Anyone can then enter a permit and a stay, and is shown the curb that's allowed for all of it, when they'd have to move, and why the rest isn't. Residents who sign in can save a stay, which is marked if new rules spoil it. NOTES.md has the rules.

## Starting it

    ADMIN_EMAIL=you@example.com ADMIN_PASSWORD=a-long-password stet run --watch

Open http://127.0.0.1:8081 and sign in, which makes you the manager. Under Streets, add a street or load the samples, and then publish their drafts. Invite officers under People. Mail is printed and not sent. You need Node 22.15 or later.

    stet prove             # proves the claims
    stet test --scripts    # runs the tests, and tries the built server
    stet accept            # records the stored types, after they change
    stet release           # writes the server, with the page in it, to out/

share/ works out the answers, src/ is the server, and site/ is the page.

## What's proved
- Given a street's restrictions, a permit and a stay, every meter gets exactly one answer. It's offered if parking is allowed for every minute of the stay, and otherwise refused (share/parking.stet). Turning the times that were entered into those minutes, as when the clocks change, is only tested. So are the reason and the time to move by that come with an answer.
- A street's stretches cover it with no gap or overlap. Each has just the rules of its meters, and differs from its neighbors (share/stretches.stet).
- Comparing two sets of restrictions finds every meter whose rules differ, with the right rules on each side (share/impact.stet). A day's timeline is right about whether parking is allowed at each minute (share/timeline.stet). Leaving out restrictions that have ended, who is first affected and when, and the warning about equal priorities are only tested.
- Adding or changing a draft makes no difference to the answers that are worked out for a street (`ignores_drafts` in src/search.stet). That the whole reply to a resident stays the same is only tested.
- A street's published rules change only when a manager publishes a submitted draft, by exactly what it says, and never over a restriction that differs from the one that the draft remembers. That it remembers what its author saw is only tested. Only its author changes what a draft says, and not while it's submitted or once it's published. Only a manager changes streets and permits, and nobody changes another's stays. The proved rules hold for every mutation, and are also checked as each is saved (src/rules.stet).

The proofs take Stet's store and its calendar on trust.

## What's only tested
- Who can read what. Residents can't read drafts, and nobody can read another's stays. The compiler does check that only src/access.stet and the rules can unlock those rows.
- That a manager publishes the version that they saw, even with races, lost replies and crashes.
- The search's order and totals, the rechecking of saved stays, the accounts, and everything that the page draws.
- Size. test/borough.sh searches 501 streets for a 31-day stay, which took about 0.13 seconds when it was written.

## Parts of Stet's that it doesn't use
- diff_view compares text, and a draft's changes are meters and hours.
- zoomable would enlarge a drawing's labels along with it, and take over the drags that scroll a phone. Tabs reach a stretch that's too narrow to tap.
- MultiSelect would hide the choices. There are only seven days and a few permits, so those are checkboxes.

## Putting it online
Stet's pages are experimental, and `stet doc KNOWN.pages` lists their known bugs.

For a hosting service, run `stet release --verify --target x86_64-linux-gnu` and then `stet deploy docker`, which adds a Dockerfile and out/backup. Ship everything in out/, and give it these settings. `stet doc DEPLOY BACKUPS` has the rest.
- HOST=0.0.0.0 serves other machines, and PORT is 8080 by default. HOSTS lists the names that people call it by, separated by commas, such as notes.example.com or a router's nas.lan or nas.fritz.box. The server refuses any other, apart from an address or a local name such as localhost.
- STET_BEHIND_PROXY=https says that a proxy in front of it handles TLS. With no proxy, as on a local network, set it to `none`. Passwords and cookies then travel unencrypted.
- DATA is the folder that it saves in, which has to be on a disk that lasts. After the first start, set DATA_THERE=1, so that it won't start empty if that disk is missing. Back it up with `out/backup --from FOLDER --to NEW_FOLDER`, and never with cp.
- ADMIN_EMAIL and ADMIN_PASSWORD add a manager. Use an address that's yours, since its mail can reset the password. If no manager can sign in, a new address adds another.
- SMTP is the mail relay's HOST:PORT, and SMTP_LOGIN is user:password@HOST if it needs a login. MAIL_FROM is the sender's address, and SITE_URL is where a mail's links lead.
