# Notes

## Open questions
None.

## Rules that always hold
Who may see and do what:
- A visitor can sign in or join, and nothing else.
- Someone who has joined sees nothing of the studio until a teacher has recorded their reach.
- A pupil sees today's melody and earlier ones, the costs, their own reach and entry, how many have handed in, the standings, and everyone's results for days that are over, which include the reach that each was scored with. They never see a later day's melody, or anyone's email address.
- Only a teacher records a reach, sets the costs and the time zone, enters melodies, and invites or disables people. A teacher doesn't play, and has no tries.
- Only a teacher changes a name, and she may change anyone's, her own included. That changes nobody's entry, result, stars or place.

The game:
- Each pupil is measured against the cheapest fingering for their own reach that keeps the day's given fingers. No fingering that keeps them is cheaper.
- Every entry, and every cheapest fingering that's shown, keeps all of its day's given fingers.
- The costs that are listed for a fingering add up exactly to its total, and none is for a move across a break.
- Until the day ends, nobody sees the cheapest fingering, a score, or anyone else's entry. That includes the teacher, who only sees who has handed in.
- While a puzzle is open, nobody can get a fingering from any day with an alike melody, other than a pupil's own entry for an open day. Nor can a pupil get the given fingers of such a day, unless it's open itself, or the costs of a try on it.
- Only a pupil can hand in or change their entry, and only during its day. It has one finger for every note.
- Once someone has handed in, or the day is over, that day's melody, costs and deadline don't change. Breaks and given fingers are part of the melody.
- Saving the settings never ends, there and then, a day that has a melody.
- When the day ends, every entry gets one result, at that day's melody and costs, which never changes afterward.
- A try is a pupil's other fingering of a day that's over. Its listed costs are those that the same fingers would have had as their entry: at that day's costs, and the reach that their entry was scored with, or their present reach if they missed the day.
- A try isn't saved, and nobody else sees it. It changes no entry, result, place or stars.
- The costs on show for a try are always those of the fingers on show.
- A studio that an earlier release saved opens with all of its melodies, entries, results and stars as they were.

The page:
- A key or a finger that's tapped stays where it is on the screen.
- Listening never changes which note gets a finger or a mark.
- A pupil is never misled about what they've handed in, or which costs apply.

## Other rules
- A melody has 4 to 24 notes, for one hand, and no rhythm. The right hand plays from F3 to C6, and the left from C2 to G4. There's one melody a day at most.
- A break is a rest or a phrase's end, typed as `/` between two notes, with or without spaces. It isn't a note, and can't be first, last or beside another. Every staff shows it, and Listen pauses there for as long as a note takes.
- The hand moves freely across a break, with no stretch, crossing, lift or finger change.
- `Bb2-3` gives that note finger 3. A given finger is from 1 to 5, and is charged like any other. At least one note has to be left without one.
- In the editor, buttons give a finger to the chosen note, or put a break after it, and take either away again. That's the last note unless the teacher picks another. Removing a note removes its finger and the break after it.
- The editor's staff is on one line at every width, and slides sideways to the chosen note.
- On every screen, Listen shows each note as it sounds, and then the chosen note again. Choosing a note, a finger or a mark, rubbing out, or changing the notes stops it, and acts as if it had never started.
- A pupil finds each given finger filled in, and drawn differently from their own, in the review too. They can look at its note, but a finger that's chosen there goes to the next note that's theirs to choose, and rubbing out goes to the one before. If there's no such note, nothing changes.
- An entry that differs from a given finger is refused, naming the first such note, and any earlier entry stands.
- A reach is five distances, in half steps: between each two neighboring fingers, and from the thumb to the little finger. The thumb and little finger reach just what was recorded for them. Any other two reach as far as the gaps between them add up to, but never further than the whole hand. It's used for both hands.
- A stretch costs the teacher's price for each half step beyond the reach of that move.
- A thumb crossing is the thumb passing under finger 2, 3 or 4, or one of those passing over it. It reaches half as far as the thumb and finger 2 do, rounded up.
- The teacher also sets a cost for a lift, which is the same finger on a new key, or any other crossing. It reaches as far as the whole hand.
- Playing the same key again, however it's spelled, is free with the same finger. With another, it's a finger change. Unlike the other costs, that isn't listed for a fingering when its price is 0.
- A thumb on a black key is charged each time, even on the first note or after a break.
- Each cost is a whole number from 0 to 20. A finger change costs 1 in a new studio. In one that was saved before there was such a cost, it's 0 on every day until the teacher sets it.
- Where several fingerings are cheapest, all count as perfect, and the one that's shown is the one that keeps closest to a finger for each white key. A move across a break has no say in that.
- A day runs from midnight to midnight in the studio's time zone, which is UTC until a teacher sets it. New costs or a new zone apply to each day that isn't over and has no entries yet.
- Scoring lists the present costs. Above them it names and links to each open day whose costs differ, for the teacher too. A puzzle calls its costs today's only if it's today's.
- A zone that would at once end a day with a melody is refused, even if that day hasn't begun, and no costs are saved with it. The message names the first such day.
- A day with an entry keeps its deadline in a new zone, so more than one day can be open. Today names and links to each of the others, for the teacher too.
- A pupil may hand in again until the day ends, and the last entry counts. It's scored with the reach that they had when they handed it in.
- A day's places go by how far each entry was over its own cheapest fingering. Ties share a place, as in 1, 1, 3.
- A day earns 10 stars for matching the cheapest fingering, one fewer for each point over it, and at least 1 for handing in. The standings go by stars, over the last 7 days, the last 30, or all time. A period begins 7 or 30 days before the studio's today, and has every marked day since. Tied pupils are listed by name, ignoring case and accents, there and on a day's board.
- A pupil who missed a day can still see the cheapest fingering for their present reach, once it's over, unless its fingerings are hidden.
- Fingers that haven't been handed in are kept while a pupil looks at other screens, but not through a reload. A try's aren't kept at all.
- Fingers that match a pupil's entry aren't changes, however they came to match, so that screen follows any newer entry from another device. A screen whose fingers differ keeps them. None says "Handed in" while an entry of its own is on its way.
- "Try another fingering" is on every review that a pupil sees, and is always for their own hand. Each try starts from their entry, or from just the given fingers if they missed the day. They choose, rub out and listen as in the puzzle, and go back to the review that they came from. The screen says that a try earns no stars.
- Once every note of a try has a finger, it shows its awkward moves, its total, the pupil's easiest total and how far over that it is. No costs show while a note has none, or while the server's answer is on its way.
- A try is scored afresh, its easiest total too. So it can differ from a result that was saved by the first release, which held the thumb and little finger to the sum of the gaps.
- A try that lacks one finger for each note, or differs from a given finger, is refused in the same words as an entry.
- Two melodies are alike if they have the same steps and the same black keys, however they're spelled, in another octave or key, or mirrored for the other hand. Their given fingers and breaks make no difference, and nor does the step across a break that either has. A teacher may set one that's like another day's, and is warned that fingerings will be hidden.
- While a day is open, each finished day with an alike melody shows no fingering and no list of costs to anyone. Only a teacher sees its given fingers. It still shows its notes, its breaks and its board, with the totals, and its stars still count. Its fingerings return as soon as no alike day is open.
- Such a day offers no try, and one that's on the screen closes. A request for one is refused in the same words whatever its fingers are, so that it can't be used to find a given finger.
- Such a day says that they return when the last alike day that's open now ends, by the reader's clock. A later day's melody hides nothing, and doesn't change that time, since it's still a secret.
- A name has up to 100 characters, and isn't blank. A new one shows everywhere, on past boards too, and ties are listed by it.
- People may share a name. The teacher's list marks each who does, ignoring case, accents and spare spaces, and counts teachers and those who are invited or disabled.
- A title or a name that's too wide for its place wraps, even in the middle of a word.
- From 768 pixels wide, no board, standings or top bar scrolls sideways. At 390 pixels, the standings and a day's board give each pupil two lines: place, name and stars, and then the rest.
- In a small window, the staff of a puzzle or a try is on one line, and slides sideways to the chosen note. In a low one, the keyboard and hand are beside it. At 667 by 375, 844 by 390, 900 by 600, 768 by 650, 390 by 844 and 1280 by 800, one scroll shows all five fingers and the chosen note, clear of the bars.
- Tapping a finger or Rub out never scrolls the page. Typing, Listen and pressing a try's cost do, if their note is out of sight.
- From 390 pixels wide, a review's four figures are in one row, or in two rows of two.
- A pupil who is disabled keeps their results, and an entry that they had handed in is still scored.
