# Fingerwork

A daily puzzle for a piano studio. The teacher records each pupil's reach, sets what awkward moves cost, and enters a short melody for each day. She can mark it as a book does, with breaks and given fingers, as in `Bb2-3 C3 D3 / F3 G3`. Pupils choose a finger for each note that has none. At midnight the entries lock, and each pupil sees their awkward moves beside the cheapest fingering for their own hand. They can then try other fingerings of that day, for no stars. The standings show who came closest. NOTES.md has the rules in full.

A teacher may come back to a passage. While it's open, each finished day with an alike melody hides its fingerings, and from pupils its given fingers too, and it can't be tried. That has four limits:
- What a pupil remembers is theirs to use.
- A melody with a note added, dropped or changed is a different melody, so it hides nothing, unless only its steps across breaks differ.
- A melody that's reversed, or moved to a key with other black keys, usually hides nothing.
- A zone further west can close a day that has no entries until it begins again, and meanwhile it hides nothing.

To run it:

    ADMIN_EMAIL=you@example.com ADMIN_PASSWORD='a long password' stet run --watch

Open http://127.0.0.1:8081 and sign in with those, as the teacher. The first screen lists what's left to set up. Pupils join by themselves or are invited, and `stet run` prints the mail that they'd get. Any teacher can demote or disable another. The tests and `--watch` need Node 22.15 or later.

## What's proved
`stet prove` shows these for every input. A day is *marked* when the server scores its entries, after it ends. All of the proofs have the same limits:
- They're about what the server saves and sends. What the page then shows is only tested.
- They go by the melody, costs and hours that were saved with a day. That those are what the teacher typed and set, from midnight to midnight in her zone, is only tested.
- They don't cover results that an earlier release saved. The first release held the thumb and little finger to the sum of the gaps, so its totals and cheapest fingerings can differ from today's, and from a try's.
- They take Stet's store and sign-in on trust.

**Scoring**
- A fingering's listed costs add up exactly to its total, which is what the rules in src/scoring_spec.stet give. Each note's pitch and color, and the name that each cost is listed under, are only tested.
- Fingers reach each distance that the teacher recorded, and the other pairs as far as NOTES.md says.
- No listed cost is for a move across a break.
- The fingering that's shown as the cheapest keeps every given finger, and none that keeps them is cheaper for that pupil's reach. That holds whether they played or missed the day.

**Tries**
- A pupil with a reach on record can try any marked day, unless an alike day is open. The try needs one finger for each note, and has to keep those that are given. Every other try is refused, in words that are only tested.
- A try has that day's costs, and the reach that the pupil's entry was scored with, or their present one if they missed the day.
- Its listed costs add up exactly to its total. They and its easiest total are what the same fingers would get as an entry at that reach.
- A try can't change anything that's saved.

**Saved data.** These hold for every kind of change, and the server also checks most of them each time it saves.
- Only a pupil can hand in or change their own entry, and only during its day. It has the fingers that they chose, one for each note and keeping each that's given, and the reach that was on record for them.
- Only a teacher can record a reach, change the settings, set a melody, change a name or set someone else's.
- Once a day has an entry or is over, its notes, breaks, given fingers, costs and deadline don't change.
- No change, such as a new time zone, brings a day that has a melody to an end on the spot. That a harmless change of zone is accepted is only tested.
- A day isn't marked before it ends. When it is, each entry gets a result, which never changes.
- A result is the entry scored at that day's melody and costs, beside the cheapest fingering for the reach that it was handed in with.

**Secrets**
- Until a day is marked, an entry is shown to nobody but its own pupil, and nobody is sent a score or the cheapest fingering for that day. The proof doesn't cover new code that writes the scoring out again, or that gives src/puzzles.stet another way to mark a day.
- These replies, refusals included, are the same whatever a classmate has entered for a day that isn't marked: a day's puzzle, a square of the calendar, the count of entries, a day's results, a try, the standings, and whether an entry is accepted. For a pupil, they're also the same whatever a later day's melody is. Any other reply is only tested, and how long a reply takes isn't covered.
- The list of open days, which Today and Scoring use, has just those that are open, with their own titles and costs. Which of them Scoring names is only tested.
- A day's screen is sent the melody that was saved, less any given fingers that are hidden as below.

**Repeated melodies.** The same keys in the same hand are always alike, whatever their breaks and given fingers. Which other melodies are alike is only tested.
- While a puzzle is open, a finished day with an alike melody shows nobody a review or an entry, and shows no pupil its given fingers. Its board still shows, with each pupil's total and easiest total.
- Every try of such a day gets the same refusal, whatever its fingers are.
- A day never says that its fingerings are hidden unless an alike day is open.
- It's only tested that the teacher is warned, that the reviews come back, and that no other reply gives a hidden fingering away.

**Who came closest**
- A marked day's board lists everyone with a result once, with their own totals and stars, from first place to last. A place is one more than the number who came closer to their own cheapest. A review of an entry shows the result that was saved.
- The standings list each pupil once, with the stars, days and perfect days of the results that were found for them, and are placed and ordered by stars. Each of those is a saved result, and counts once. A period begins exactly 7 or 30 days before today. Finding all of its results, and no earlier one, is only tested.
- Changing a name changes no entry, result, stars or place. The boards and standings show each pupil's present name.
- Coming closer to one's own cheapest never earns fewer stars, and always earns a better place that day.

## What's only tested
Two plain versions of the rules, which share no logic with the server, are compared with it on generated input:
- src/plain_scoring.tests checks a note's pitch and color, which the scoring and its proof share, the name and the note that each listed cost has, and that a free finger change isn't listed.
- src/plain_studio.tests plays up to four days, with new reaches, costs and names, marked and repeated melodies, and crashes among them. It checks every board, review, try and list of standings, including the averages, the order of ties, which days are hidden, that a fair entry is accepted, and which note a refusal names.

Other generated tests check which melodies are warned of as repeats, which days a period finds, which open days Today offers, how the editor splits typed notes, that marks are read back as they were written, that each phrase is fingered as it would be alone, that no key press changes a given finger, and that fingers are kept until they're handed in. They also check that a screen with no changes follows an entry from another device, that Scoring lists or links to each open day's costs, that listening changes no later finger or mark, and that no press moves the editor's keys.

Searches in src/access.tests find every route by themselves:
- A visitor and a newcomer are refused by each route but those for accounts, and a pupil by each that's for teachers.
- No reply gives away an open entry, an entry or a given finger for a melody that's open again, a later day's melody or an email address. These can't try a valid link for setting a password.
- No run of generated requests breaks a rule or gets a 500. These never get to set a password or withdraw an invitation, which have scenes of their own.

Examples cover the rest:
- When midnight is in the studio's zone, and that the day does get marked then, even after a crash or as entries arrive.
- Which typed marks are refused, and why.
- That a studio from before marks and finger changes opens as it was. src/upgrade.tests starts on a store which that release wrote.
- Which of several cheapest fingerings is shown, and whose review is.
- That the costs on show for a try are those of the fingers on show, even if an answer is late or lost, and which fingers a try starts from.
- That a tap leaves the hand where it is, at 20 sizes of window, and that the hand and the chosen note are in sight together at six. Layout is only tested in Chromium.
- That each way of choosing stops Listen, on all six screens that have it.
- Everything that the page shows, including which names are marked as shared, that the widest titles and names fit at four widths, that a review's figures and a try of 24 notes fit at seven, and that the boards and the top bar fit at ten from 768 pixels up. No test hears the sound.

`stet test` runs the tests, and `--scripts` also opens the built server in Chromium.

## Where things are
- share/ has notes and their marks, reaches and costs, which both sides use.
- src/ is the server. Start with scoring.stet and solver.stet, which is the dynamic programming. state.stet and puzzles.stet have the saved data, rules.stet how it may change, access.stet who may see it, marking.stet what happens at midnight, and tries.stet what a pupil can try afterward. privacy.stet and the files that end in _spec are only for proofs.
- site/src/ is the page, with a file for each screen. play.stet is the puzzle, review.stet its answer, and trying.stet a try. The puzzle and a try share chooser.stet. piano.stet has Listen, and keeps each screen's chosen note.

The page uses Stet's look, data tables, tabs, dialog, toasts, combobox, shortcuts, avatars and icons. Stet has no part for a staff, a keyboard or a hand. The calendar and a fingering's list of costs are plain lists and not data tables, since their order mustn't change.

## Putting it online
Stet's pages are experimental, and `stet doc KNOWN.pages` lists their known bugs.

For a hosting service, run `stet release --verify --target x86_64-linux-gnu` and then `stet deploy docker`, which adds a Dockerfile and out/backup. Ship everything in out/, and give it these settings. `stet doc DEPLOY BACKUPS` has the rest.
- HOST=0.0.0.0 serves other machines, and PORT is 8080 by default. HOSTS lists the names that people call it by, separated by commas, such as notes.example.com or a router's nas.lan or nas.fritz.box. The server refuses any other, apart from an address or a local name such as localhost.
- STET_BEHIND_PROXY=https says that a proxy in front of it handles TLS. With no proxy, as on a local network, set it to `none`. Passwords and cookies then travel unencrypted.
- DATA is the folder that it saves in, which has to be on a disk that lasts. After the first start, set DATA_THERE=1, so that it won't start empty if that disk is missing. Back it up with `out/backup --from FOLDER --to NEW_FOLDER`, and never with cp. Do that before an upgrade too, since an earlier release won't start on data that has marks or a finger change.
- ADMIN_EMAIL and ADMIN_PASSWORD add a teacher. Use an address that's yours, since its mail can reset the password. If no teacher can sign in, a new address adds another.
- SMTP is the mail relay's HOST:PORT, and SMTP_LOGIN is user:password@HOST if it needs a login. MAIL_FROM is the sender's address, and SITE_URL is where a mail's links lead.
