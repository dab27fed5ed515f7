# Fingerwork

A daily puzzle for a piano studio. The teacher records each pupil's reach, sets what awkward moves cost, and enters a short melody for each day. Pupils choose a finger for every note. At midnight the entries lock, and each pupil sees their awkward moves beside the cheapest fingering for their own hand. The standings show who came closest. NOTES.md has the rules in full.

    ADMIN_EMAIL=you@example.com ADMIN_PASSWORD='a long password' stet run --watch

Open http://127.0.0.1:8081 and sign in with those, as the teacher. The first screen lists what's left to set up. Pupils join by themselves or are invited, and `stet run` prints the mail that they'd get. Any teacher can demote or disable another. The tests and `--watch` need Node 22.15 or later.

## What's proved
`stet prove` shows these for every input, and those about saved data for every mutation and job.
- Marking compares an entry with a fingering that no other beats, for the reach that the entry was handed in with.
- A fingering's listed costs add up exactly to its total, and that total is what the rules in src/scoring_spec.stet give.
- Only a pupil can hand in or change their own entry, and only during its day. It has a finger for each note, and the reach that was on record for them.
- Only a teacher can record a reach, change the settings or set a melody. Once a day has an entry or is over, its melody, costs and deadline don't change.
- A result is never saved before its day ends, and never changes.
- An entry is only read for its own pupil, by the marking, and by the store's rules. Only the marking, and the review of a day that has been marked, can ask for a cheapest fingering.
- Coming closer never earns fewer stars, and a better score always has a better place.

Two more rules are checked on every change, but not proved: each entry gets a result, and that result has the pupil's own fingers and reach.

## What's only tested
- A note's pitch and color, and how far each pair of fingers reaches. The scoring and its proof share those.
- The name and the note that each listed cost has, and which of several cheapest fingerings is shown.
- When midnight is in the studio's zone, and that each entry is then marked against that day's puzzle, even after a crash.
- That no reply gives away an entry, a later day's melody or an email address, and that a newcomer sees nothing.
- Adding up the day's board and the standings, and everything that the page shows. No test hears the sound.

`stet test` runs the tests, and `--scripts` also opens the built server in Chromium.

## Where things are
- share/ has notes, reaches and costs, which both sides use.
- src/ is the server. Start with scoring.stet and solver.stet, which is the dynamic programming. state.stet has the saved data, rules.stet how it may change, access.stet who may see it, and marking.stet what happens at midnight.
- site/src/ is the page, with a file for each screen. play.stet is the puzzle, and review.stet its answer.

The page uses Stet's look, data tables, tabs, dialog, toasts, combobox, shortcuts, avatars and icons. Stet has no part for a staff, a keyboard or a hand. The calendar and a fingering's list of costs are plain lists and not data tables, since their order mustn't change.

## Putting it online
Stet's pages are experimental, and `stet doc KNOWN.pages` lists their known bugs.

For a hosting service, run `stet release --verify --target x86_64-linux-gnu` and then `stet deploy docker`, which adds a Dockerfile and out/backup. Ship everything in out/, and give it these settings. `stet doc DEPLOY BACKUPS` has the rest.
- HOST=0.0.0.0 serves other machines, and PORT is 8080 by default. HOSTS lists the names that people call it by, separated by commas, such as notes.example.com or a router's nas.lan or nas.fritz.box. The server refuses any other, apart from an address or a local name such as localhost.
- STET_BEHIND_PROXY=https says that a proxy in front of it handles TLS. With no proxy, as on a local network, set it to `none`. Passwords and cookies then travel unencrypted.
- DATA is the folder that it saves in, which has to be on a disk that lasts. After the first start, set DATA_THERE=1, so that it won't start empty if that disk is missing. Back it up with `out/backup --from FOLDER --to NEW_FOLDER`, and never with cp.
- ADMIN_EMAIL and ADMIN_PASSWORD add a teacher. Use an address that's yours, since its mail can reset the password. If no teacher can sign in, a new address adds another.
- SMTP is the mail relay's HOST:PORT, and SMTP_LOGIN is user:password@HOST if it needs a login. MAIL_FROM is the sender's address, and SITE_URL is where a mail's links lead.
