# Notes

## Open questions
None.

## Rules that always hold

### Who may see and do what
- A visitor can sign in or join, and nothing else. Someone who has joined sees nothing of the studio until a teacher has recorded their reach.
- A pupil sees today's melody and earlier ones, the costs, their own reach and entry, how many have handed in, the standings, and everyone's results for days that are over, which include the reach that each was scored with. They never see a later day's melody, or anyone's email address.
- Until a day ends, nobody sees its cheapest fingering, a score, or anyone else's entry. That includes the teacher, who only sees who has handed in.
- Only a teacher records a reach, sets the costs and the time zone, enters melodies, invites or disables people, and changes a name, which may be her own. She doesn't play, and has no tries.
- While a puzzle is open, every finished day with an alike melody is *hidden*. Nobody can get a fingering or a list of costs from it, or try it, and only a teacher sees its given fingers. Every try of it is refused in the same words, so that none can be used to find a given finger.

### Entries and results
- Only a pupil can hand in or change their entry, and only during its day. The last one counts, and is scored with the reach that they had when they handed it in.
- Every entry, every try and every cheapest fingering that's shown has one finger for each note, and keeps all of its day's given fingers.
- Once someone has handed in, or the day is over, that day's melody, costs and deadline don't change. Breaks and given fingers are part of the melody.
- Saving the settings never ends, there and then, a day that has a melody.
- When a day ends, every entry gets one result, at that day's melody and costs, which never changes afterward. A pupil who is disabled keeps their results, and an entry that they had handed in is still scored.
- Each pupil is measured against the cheapest fingering for their own reach. None that keeps the given fingers is cheaper.
- The costs that are listed for a fingering add up exactly to its total, and none is for a move across a break.
- A try lists the costs that the same fingers would have as the pupil's entry: at that day's costs, and the reach that their entry was scored with, or their present reach if they missed the day. It isn't saved, and nobody else sees it.
- Neither a try nor a new name changes anyone's entry, result, stars or place.
- A studio that an earlier release saved opens with all of its melodies, entries, results and stars as they were.

### The page
- A key or a finger that's tapped stays where it is on the screen, so tapping a finger or Rub out never scrolls the page.
- Listening never changes which note gets a finger or a break. On every screen, Listen shows each note as it sounds, and then the chosen note again. Choosing a note, a finger or a break, rubbing out, or changing the notes stops it, and acts as if it had never started.
- A pupil is never misled about what they've handed in, or which costs apply. No screen says "Handed in" while an entry of its own is on its way.
- The costs on show for a try are always those of the fingers on show. So there are none while a note has no finger, or while the server's answer is on its way.

## Other rules

### Melodies
- A melody has 4 to 24 notes, for one hand, and no rhythm. The right hand plays from F3 to C6, and the left from C2 to G4. There's one melody a day at most.
- A break is a rest or a phrase's end, typed as `/` between two notes, with or without spaces. It isn't a note, and can't be first, last or beside another. Every staff shows it, and Listen pauses there for as long as a note takes.
- A given finger is typed after a dash, and is from 1 to 5. At least one note has to be left without one.
- In the editor, buttons give a finger to the chosen note, or put a break after it, and take either away again. That's the last note unless the teacher picks another. Removing a note removes its finger and the break after it.

### Reach and costs
- A reach is five distances, in half steps: between each two neighboring fingers, and from the thumb to the little finger. The thumb and little finger reach just what was recorded for them. Any other two reach as far as the gaps between them add up to, but never further than the whole hand. It's used for both hands.
- A stretch costs the teacher's price for each half step beyond the reach of that move.
- A thumb crossing is the thumb passing under finger 2, 3 or 4, or one of those passing over it. It reaches half as far as the thumb and finger 2 do, rounded up.
- A lift is the same finger on a new key, or any other crossing. It reaches as far as the whole hand.
- Playing the same key again, however it's spelled, is free with the same finger. With another, it's a finger change. Unlike the other costs, that isn't listed for a fingering when its price is 0.
- A thumb on a black key is charged each time, even on the first note or after a break. Nothing else is charged across a break. A given finger is charged like any other.
- The teacher sets each of those five costs to a whole number from 0 to 20. A finger change costs 1 in a new studio. In one that was saved before there was such a cost, it's 0 on every day until she sets it.
- Where several fingerings are cheapest, all count as perfect, and the one that's shown is the one that keeps closest to a finger for each white key. A move across a break has no say in that.

### Days and settings
- A day runs from midnight to midnight in the studio's time zone, which is UTC until a teacher sets it. New costs or a new zone apply to each day that isn't over and has no entries yet.
- A zone that would at once end a day with a melody is refused, even if that day hasn't begun, and no costs are saved with it. The message names the first such day.
- A day with an entry keeps its deadline in a new zone, so more than one day can be open. Today names and links to each of the others, for the teacher too.
- Scoring lists the present costs. Above them it names and links to each open day whose costs differ, for the teacher too. A puzzle calls its costs today's only if it's today's.

### Choosing fingers
- A pupil finds each given finger filled in, and drawn differently from their own, in the review too. They can look at its note, but a finger that's chosen there goes to the next note that's theirs to choose, and rubbing out goes to the one before. If there's no such note, nothing changes.
- An entry and a try are refused in the same words if they lack one finger for each note, or differ from a given finger. The refusal names the first note that differs, and any earlier entry stands.
- Fingers that haven't been handed in are kept while a pupil looks at other screens, but not through a reload. Once they match the pupil's entry they aren't changes, however they came to match, so that screen follows any newer entry from another device. A screen whose fingers differ keeps them.

### Reviews and tries
- A pupil who missed a day can still see the cheapest fingering for their present reach, once it's over, unless the day is hidden.
- "Try another fingering" is on every review that a pupil sees, and is always for their own hand. Each try starts afresh from their entry, or from just the given fingers if they missed the day. They choose, rub out and listen as in the puzzle, and go back to the review that they came from.
- A try says that it earns no stars. It shows its awkward moves, its total, the pupil's easiest total and how far over that it is. All of those are worked out afresh, and not taken from the saved result.

### Repeated melodies
- Two melodies are alike if they have the same steps and the same black keys, however they're spelled, in another octave or key, or mirrored for the other hand. Their given fingers and breaks make no difference, and nor does the step across a break that either has. A teacher may set one that's like another day's, and is warned that fingerings will be hidden.
- A hidden day shows its notes and breaks as well as its board, and its stars count. It offers no try, and one that's on the screen closes.
- Its fingerings return as soon as no alike day is open. It says that this will be when the last alike day that's open now ends, by the reader's clock. A later day's melody hides nothing, and doesn't change that time, since it's still a secret.

### Stars and places
- A day earns 10 stars for matching the cheapest fingering, one fewer for each point over it, and at least 1 for handing in.
- The standings go by stars, over the last 7 days, the last 30, or all time. A period counts back from the studio's today, and has every marked day since it began.
- Tied pupils share a place, as in 1, 1, 3, and are listed by name, ignoring case and accents, in the standings and on a day's board.

### Names
- A name has up to 100 characters, and isn't blank. A new one shows everywhere, and ties are listed by it.
- People may share a name. The teacher's list flags each who does, ignoring case, accents and spare spaces, and counts teachers and those who are invited or disabled.

### Layout
- A staff that's on one line slides sideways to the chosen note. The editor's is on one line at every width, and that of a puzzle or a try in a small window.
- In a low window, the keyboard and hand are beside the staff. At 667 by 375, 844 by 390, 900 by 600, 768 by 650, 390 by 844 and 1280 by 800, one scroll shows all five fingers and the chosen note, clear of the bars.
- Typing, Listen and pressing a try's cost scroll the page if their note is out of sight.
- A title or a name that's too wide for its space wraps, even in the middle of a word.
- From 768 pixels wide, no board, standings or top bar scrolls sideways. At 390 pixels, the standings and a day's board give each pupil two lines: place, name and stars, and then the rest.
- From 390 pixels wide, a review's four figures are in one row, or in two rows of two.
