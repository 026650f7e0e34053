# Notes

There are no open questions about the spec.

## Rules that always hold

### Who may do what
- A **visitor** may search for parking and read the published streets.
- A **resident** is anyone who joins. They may also save stays and a usual permit, which nobody
  else can see or change, not even a manager.
- An **officer** may also read and try every draft, and write, submit and discard their own.
- A **manager** may also publish a draft, even their own, send it back or discard it, keep the lists
  of streets and permits, and see and change people's accounts.

### The curb
- Every meter of curb has one answer for a given permit and minute. Strictest first, it's forbidden,
  a shorter limit, a longer limit or unlimited. The restriction in force with the highest priority
  decides, and the stricter one wins a tie. Where none is in force, anyone may park without a limit.
- A car's time is counted from its arrival. The count goes back to zero in any minute whose answer
  is unlimited, and only then. A minute is forbidden to that car if it would take the count past
  that minute's limit, so staying for exactly the limit is allowed.
- On the nights that the clocks change, a car is also held to the time that it has really been there.
  That's only stricter than the count if a restriction starts or ends between 01:00 and 02:00, and
  the answer then gives the minute on the sign at which the car would really be over the limit.
- A stretch is offered if parking is allowed on every meter of it for every minute of the stay, and
  never otherwise. A saved stay is marked as allowed on the same terms, for what's left of it. It's
  still counted from its arrival, by the rules that are published now.
- The one exception is a saved stay's "Find somewhere else", which searches for what's left of it.
  From the stay's start until it's removed, even after its end, that search never offers or counts
  the stay's meters. It refuses them with "Your saved stay is here. See My stays.", whatever their
  rules say. Its address names the stay's street, meters and start, and its form and presets keep
  them. For anyone else, or a resident who is signed out, it's an ordinary search.
- A time to move by, or a refusal, gives the first minute at which parking is forbidden, and a rule
  that forbids it, with that rule's limit and note if the car would be over the limit. So a driver
  who arrives when they said, and leaves by the end of an offered stay or by the time that's shown,
  never breaks a published rule.
- An offer gives the note of each restriction that has the highest priority in force, alone or tied,
  on any of its meters, at any minute from arrival until the time to move by, or else until a week
  past the stay. That goes for a search, a tried draft and what's left of a saved stay. Each note
  comes once, with its restriction's own meters, days and hours, and never splits the offer. A
  limit's note comes first, under its "Move by".
- A street is drawn as stretches with no gap or overlap. The rules are the same all along a
  stretch, and differ from its neighbors'.
- Curb or hours where parking is forbidden, or would be lost, are never drawn in green. Offered,
  allowed and gained ones are. That covers answers, and not the stripes for kinds of restriction.
- A drawing never leaves out a restriction that's still to come in force, refused meters, or
  forbidden or lost hours, except where several would share the 3 pixels that each is given.
- A street's length never changes, and no street or permit is ever removed.

### Drafts
- A street's rules change only when a manager publishes a submitted draft, and then by exactly what
  that draft says. Until then it affects no resident's answers, and they can't read it.
- Only its author changes what a draft says, and not while it's waiting for a manager. An edit that's
  accepted is never dropped.
- Publishing a draft never overwrites a change to a restriction that its author hasn't seen. So if
  two drafts change the same one, the later one's author has to undo that change, and may make it
  again.
- Trying a draft never changes it, and gives just the answers that a search would give for that
  street, if it were in the guide and the draft were published at that moment.
- A draft never says "No change" for drivers whose limit it would change. Any stricter answer is
  parking lost, and any looser one is parking gained.
- A published draft is the street's history. It records what it replaced, when and by whom, and is
  never changed or removed.
- Whoever decides about a draft decides on what they saw, and a manager never publishes a change that
  someone else made while the draft was open without first being told. So:
  - Every decision is stopped once by a save of the open draft from anywhere but that tab, or by a
    change to its street's rules or details. One stop serves for all of them. A change doesn't stop
    the Submit, Take back or Publish button that it has brought for the first time.
  - Publish is stopped once if someone else has changed the draft's title or restrictions, or its
    street, since it was opened at any stage, or has taken it back and submitted it again. That's so
    even if the change has already stopped another decision, or has been undone, apart from a
    street's details that were put back before the screen showed them. A first submission doesn't
    stop it, and nor do the manager's own edits on that screen.
  - Removing a restriction is stopped once if it has been republished while the draft was open.
    Removing one or undoing a change is refused if the officer has since changed it on another screen.
  - A draft stays open while a search is tried against it, or its street's screen is shown, and every
    decision is then stopped just as if they had stayed. Going anywhere else, even to "Edit details",
    or reloading, opens it afresh. If Back then shows it out of date for over two seconds, the update
    counts as a change.

## Other rules that a user would notice

### Times
- All times are London's, wherever the device is.
- Meters and minutes include their start and not their end. A car that leaves at 08:30 is clear of
  a restriction that starts at 08:30.
- Hours that end at or before their start run into the next day, and belong to the day and date on
  which they start. So 00:00 to 00:00 is all day.
- Bank holidays are like any other day. An officer can lift a restriction for one with a higher
  restriction that allows anyone on that date.
- When the clocks go back, a stay that starts or ends in the hour that comes twice is taken to
  include all of that hour, each minute of which counts as two toward a limit. When they go forward,
  a stay can't start or end in the skipped hour, and one that spans it is checked and counted as if
  the hour were there.
- A time to move by in the skipped hour is shown as "01:00, when the clocks go forward". One in the
  hour that comes twice is followed by ", before the clocks go back". A refusal's reason gives the
  time on the sign.

### Searches and saved stays
- A search answers for whichever permit is entered. The app doesn't know who holds a permit, or
  whether a space is empty.
- A search is for up to 31 days, and can't be for a stay that's over. It shows the 20 streets with
  the most room.
- Until times are entered, the front page answers for the next two hours, which move with the clock.
  So a minute after a stay is saved from there, the page offers to save the later one.
- A resident can save up to 30 stays, and saving one removes those that are over. Saving reserves
  nothing. A stay is checked whenever it's shown, and no mail is sent if it's spoiled.

### Streets and restrictions
- A street has up to 60 restrictions, 30 landmarks and 5,000 meters. Each side of a road is a street
  of its own.
- Street names are compared by their words, so case, accents, spacing and punctuation make no
  difference to a search. Two streets can't have the same name and side, unless one is hidden.
- A street is in the guide once a draft for it is published, unless a manager hides it. Only a
  street's first draft may be empty, which says that it has no restrictions.
- The sample streets can only be loaded into a guide that has none.
- "Who may park" means without a limit. Unless that's anyone, a restriction may also allow short
  stays of 5 to 1,440 minutes, to anyone else or to holders of chosen permits. A permit can't be in
  both lists, and choosing "Anyone" in the form takes short stays off. A limit of whole hours is written
  in hours, and any other in minutes.
- A week marks limited hours "Up to 2 hours", in a green of their own. Where a draft's new answer is
  a limit, it says "Now up to 1 hour". Each day's limits and their hours are also written under it, so
  they can be read on any screen without pointing or tapping.
- A restriction that has ended is left out of the drawings, and stays in a draft's list until an
  officer removes it. One with no day still to come can't be added.

### Working on a draft
- Choosing a new restriction's kind fills in its priority and who may park, but never a permit.
- A draft warns of restrictions that meet with the same priority and disagree, even if it's only
  about short stays.
- An officer is asked first before removing a restriction that their draft adds or changes, or
  undoing a change. Removing an untouched one, or undoing a removal, takes one press.
- A hidden street's drafts can still be published, and each says that residents won't get its rules.
- Every draft that isn't yet published has "Try a search", which is the front page's search for its
  street alone. Its address keeps the draft, the permit and the times. The answers follow later
  edits, and whatever else is published for the street, even past 60 restrictions. A stay can't be
  saved from there, and its meters don't link to the street's week.
- If a draft changes a restriction that another has changed since, trying it says that it can't be
  published as it is. Once it's published or discarded, that address says that it's no longer open.
- The list of drafts has every open one and the last 20 that were published. A street's page has its
  whole history.
