# Fingerwork

Fingerwork is a daily puzzle for a piano studio, played in a browser. The teacher records each pupil's reach, sets what awkward moves cost, and enters a short melody for each day. Pupils choose a finger for each note. At midnight the entries lock and the day is *marked*: each pupil sees their awkward moves beside the easiest fingering for their own hand, which is the one that costs least. The standings show who came closest. [NOTES.md](NOTES.md) has the detailed rules.

## Running it
You need Stet, and Node 22.15 or later. In this folder, run:

    ADMIN_EMAIL=you@example.com ADMIN_PASSWORD='a long password' stet run --watch

Open http://127.0.0.1:8081 and sign in with that address and password, as the teacher. The first screen lists what's left to set up. The studio is saved in the folder data/, and any mail is printed in the terminal instead of being sent.

## Playing a day
These steps start from a new studio, with the usual costs.

1. **The teacher enters today's melody.** On Today, press **Enter a melody**. Type `Arpeggio` as the title and `C4 E4 G4 C5` in Notes, and press **Save melody**.
2. **Ann joins.** Open the same address in a private window, and press **Create an account**. Enter `ann@example.com`, the name `Ann` and a password, and press **Join**. Copy the code from the mail in the terminal, and press **Join** again. Ann is told to wait until her reach is recorded.
3. **The teacher records her reach.** Open **Pupils**, pick Ann, and press **Small hand** and then **Save reach**. The puzzle appears in Ann's window.
4. **Ann plays.** Tap the fingers 1, 2, 4 and 5 on the hand, and press **Hand in**. The teacher's Today screen says "1 of 1 handed in", but doesn't show which fingers Ann chose.
5. **The day ends at midnight,** which is in UTC until the teacher sets a time zone under Scoring. The server doesn't have to be running then, since it catches up when it starts.
6. **Ann reads her review.** On Today, press **See results**. Her one awkward move is a stretch on note 4, which is 3 half steps too far and costs 6, so her total is 6. The easiest fingering for her hand is 1 2 3 5, with a total of 4. She's 2 over that, and earns 8 stars of 10.

Ann is now first in the standings, and can press **Try another fingering** to see what others would cost, for no stars. To play these steps without waiting for midnight, run `stet test src/first_day.tests`, which takes them on a simulated clock.

## More that a teacher can do
- She can annotate a melody as a book does. In `Bb2-3 C3 D3 / F3 G3`, the first note has a *given finger*, which pupils can't change, and the slash is a *break*, which the hand moves freely across.
- She can invite pupils and other teachers under Pupils. Any teacher can demote or disable another.
- She can come back to a passage. While it's open, each finished day with an alike melody is *hidden*: it shows no fingerings, it shows pupils no given fingers, and it can't be tried.

Hiding has four limits:
- What a pupil remembers is theirs to use.
- A melody with a note added, dropped or changed is a different melody, so it hides nothing, unless only its steps across breaks differ.
- A melody that's reversed, or moved to a key with other black keys, usually hides nothing.
- A zone further west can close a day that has no entries until it begins again, and meanwhile it hides nothing.

## Known faults
- A tie for second can put the winner last on the podium. The table below it is right.
- A melody that's played in on the keys is lost if the teacher leaves the editor without saving it.
- A space before a name lists it first among ties.
- In the editor's list of well-known tunes, the arrow keys only pick the first.
- With high contrast on, the staff loses its lines and clef, and the black keys are white. The notes' names still show.

## What's proved
`stet prove` shows the statements below for every input. All of the proofs have the same four limits:
- They're about what the server saves and sends. What the page then shows is only tested.
- They go by the melody, costs and hours that were saved with a day. It's only tested that those are what the teacher typed and set, from midnight to midnight in her zone.
- They don't cover results that an earlier release saved. The first release held the thumb and little finger to the sum of the gaps, so its totals and easiest fingerings can differ from today's, and from a try's.
- They take Stet's store and sign-in on trust.

### Scoring
- A fingering's listed costs add up exactly to its total, which is what the rules in src/scoring_spec.stet give.
- Fingers reach each distance that the teacher recorded, and the other pairs as far as NOTES.md says.
- No listed cost is for a move across a break.
- The fingering that's shown as the easiest keeps every given finger, and none that keeps them is cheaper for that pupil's reach. That holds whether they played or missed the day.

*Limits.* Each note's pitch and color, and the name that each cost is listed under, are only tested.

### Tries
- A pupil with a reach on record can try any marked day, unless an alike day is open. The try needs one finger for each note, and has to keep those that are given. Every other try is refused.
- A try has that day's costs, and the reach that the pupil's entry was scored with, or their present one if they missed the day.
- Its listed costs add up exactly to its total. They and its easiest total are what the same fingers would get as an entry at that reach.
- A try can't change anything that's saved.

*Limits.* The words of a refusal are only tested.

### Saved data
These hold for every kind of change, and the server also checks most of them each time it saves.
- Only a pupil can hand in or change their own entry, and only during its day.
- An entry has the fingers that the pupil chose, one for each note and keeping each that's given, and the reach that was on record for them.
- Only a teacher can record a reach, change the settings, set a melody, change a name or set someone else's.
- Once a day has an entry or is over, its notes, breaks, given fingers, costs and deadline don't change.
- No change, such as a new time zone, brings a day that has a melody to an end on the spot.
- A day isn't marked before it ends. When it is, each entry gets a result, which never changes.
- A result is the entry scored at that day's melody and costs, beside the easiest fingering for the reach that it was handed in with.

*Limits.* It's only tested that a harmless change of zone is accepted.

### Secrets
- Until a day is marked, an entry is shown to nobody but its own pupil, and nobody is sent a score or the easiest fingering for that day.
- Seven replies, refusals included, are the same whatever a classmate has entered for a day that isn't marked. They are a day's puzzle, a square of the calendar, the count of entries, a day's results, a try, the standings, and whether an entry is accepted.
- For a pupil, those seven are also the same whatever a later day's melody is.
- The list of open days, which Today and Scoring use, has just those that are open, with their own titles and costs.
- A day's screen is sent the melody that was saved, less any given fingers that are hidden.

*Limits.* The first proof doesn't cover new code that writes the scoring out again, or that gives src/puzzles.stet another way to mark a day. Replies other than those seven are only tested, and so is which open days Scoring names. How long a reply takes isn't covered.

### Repeated melodies
- The same keys in the same hand are always alike, whatever their breaks and given fingers.
- While a puzzle is open, a finished day with an alike melody shows nobody a review or an entry, and shows no pupil its given fingers. Its board still shows, with each pupil's total and easiest total.
- Every try of such a day gets the same refusal, whatever its fingers are.
- A day never says that its fingerings are hidden unless an alike day is open.

*Limits.* Which other melodies are alike is only tested. It's also only tested that the teacher is warned, that the reviews come back, and that no other reply gives a hidden fingering away.

### Who came closest
- A marked day's board lists everyone with a result once, with their own totals and stars, from first place to last. A place is one more than the number who came closer to their own easiest.
- A review of an entry shows the result that was saved.
- The standings list each pupil once, with the stars, days and perfect days of the results that were found for them, and are placed and ordered by stars. Each of those is a saved result, and counts once.
- A period begins exactly 7 or 30 days before today.
- Changing a name changes no entry, result, stars or place. The boards and standings show each pupil's present name.
- Coming closer to one's own easiest never earns fewer stars, and always earns a better place that day.

*Limits.* Finding all of a period's results, and no earlier one, is only tested.

## What's only tested
`stet test` runs the tests, and with `--scripts` it also opens the built server in Chromium.

### Against plain versions of the rules
Two plain versions, which share no logic with the server, are compared with it on generated input.
- src/plain_scoring.tests checks a note's pitch and color, which the scoring and its proof share. It also checks the name and the note of each listed cost, and that a free finger change isn't listed.
- src/plain_studio.tests plays up to four days, with new reaches, costs and names, annotated and repeated melodies, and crashes. It checks every board, review, try and list of standings, including the averages and the order of ties. It also checks which days are hidden, that a fair entry is accepted, and which note a refusal names.

### On other generated input
- The teacher is warned of just those melodies that are repeats.
- A period finds just its own days, and Today offers just the open ones.
- Scoring lists each open day's costs, or else links to that day.
- The editor splits typed notes rightly, and annotations are read back as they were written.
- Each phrase is fingered as it would be alone.
- No key press changes a given finger, and listening changes no later finger or break.
- Fingers are kept until they're handed in, and a screen with no changes follows an entry from another device.
- No press moves the editor's keys.

### By searching every route
The searches in src/access.tests find the routes by themselves.
- A visitor and a newcomer are refused by each route but those for accounts, and a pupil by each that's for teachers.
- No reply gives away an open entry, an entry or a given finger for a melody that's open again, a later day's melody or an email address.
- No run of generated requests breaks a rule or gets a 500.

*Limits.* The searches never get to set a password from a valid link, and the generated requests never withdraw an invitation. Both have examples of their own.

### By examples
- A day ends at midnight in the studio's zone, and does get marked then, even after a crash or as entries arrive.
- Wrongly typed breaks and given fingers are refused, each with its reason.
- A studio from before annotations and finger changes opens as it was. src/upgrade.tests starts on a store which that release wrote.
- The right one of several easiest fingerings is shown, and so is the right pupil's review.
- A try starts from the right fingers. Its costs are those of the fingers on show, even if an answer is late or lost.
- Each of the six screens that have Listen opens on the right note, and on each of them every way of choosing stops Listen.
- A tap leaves the hand where it is, at 20 sizes of window, and the hand and the chosen note are in sight together at six.
- The widest titles and names fit at four widths. A review's figures and a try of 24 notes fit at seven, and the boards and the top bar at ten from 768 pixels up.
- Examples are also the only check on the rest of what the page shows, including which names are flagged as shared.

*Limits.* Layout is only tested in Chromium, and no test hears the sound.

## Where things are
- share/ has the notes, reaches and costs, which both the server and the page use.
- src/ is the server. Start with scoring.stet and solver.stet, which is the dynamic programming.
  - state.stet and puzzles.stet have the saved data, rules.stet says how it may change, and access.stet says who may see it.
  - marking.stet is what happens at midnight, and tries.stet is what a pupil can try afterward.
  - privacy.stet and the files that end in _spec are only for proofs.
- site/src/ is the page, with a file for each screen. play.stet is the puzzle, review.stet its answer, and trying.stet a try.
  - chooser.stet is where fingers are chosen, in the puzzle and a try. unsent.stet keeps a puzzle's until they're handed in.
  - note_cursor.stet keeps each screen's chosen note, and plays the melody for Listen.
  - steady.stet and steady.css keep the keys and the hand still under a tap.
- The tests in src/ have a file for each subject, such as listening.tests or editor.tests. They share screens.tests to work a screen, boxes.tests to measure one, and the melodies in melodies.tests. A helper that calls the server is with its own subject, as `enter` is in entries.tests.

The page uses Stet's look, data tables, tabs, dialog, toasts, combobox, shortcuts, avatars and icons. Stet has no part for a staff, a keyboard or a hand. The calendar and a fingering's list of costs are plain lists and not data tables, since their order mustn't change.

## Putting it online
Stet's pages are experimental, and have been tried mostly in Chromium.

For a hosting service, run `stet release --verify --target x86_64-linux-gnu` and then `stet deploy docker`, which adds a Dockerfile and out/backup. `stet help deploy` lists the other kinds of host. Ship everything in out/, and give it these settings.
- HOST=0.0.0.0 serves other machines, and PORT is 8080 by default. HOSTS lists the names that people call it by, separated by commas, such as notes.example.com or a router's nas.lan or nas.fritz.box. The server refuses any other, apart from an address or a local name such as localhost.
- STET_BEHIND_PROXY=https says that a proxy in front of it handles TLS. With no proxy, as on a local network, set it to `none`. Passwords and cookies then travel unencrypted.
- DATA is the folder that it saves in, which has to be on a disk that lasts. After the first start, set DATA_THERE=1, so that it won't start empty if that disk is missing. Back it up with `out/backup --from FOLDER --to NEW_FOLDER`, and never with cp. Do that before an upgrade too, since an earlier release won't start on data that has annotations or a finger change.
- ADMIN_EMAIL and ADMIN_PASSWORD add a teacher. Use an address that's yours, since its mail can reset the password. If no teacher can sign in, a new address adds another.
- SMTP is the mail relay's HOST:PORT, and SMTP_LOGIN is user:password@HOST if it needs a login. MAIL_FROM is the sender's address, and SITE_URL is where a mail's links lead.
