# One Finger Chord Pads

Press big chord pads, and hear four synthesized voices each find a short path to their next note. Their paths flow across the screen as ribbons. You don't need to know any music.

It's written in Stet, whose pages are experimental. It has been tried only in Chromium.

    stet run --watch    # serves it at http://127.0.0.1:8080, and needs Node 22.15 or later
    stet release        # writes the site to site/dist

## Playing it

- **Choose a key, and press pads,** or type Q to U, A to J and Z to M, as they lie on a QWERTY keyboard. A chord rings for as long as it's held.
- **Drag the gold ribbon** into a melody. Pull the pencil at its end to go further, and chords are chosen for you.
- **Pin a voice** with its button on the right, or slide its knob to pin it to another note. Pads that don't fit go dim, and say why.
- **Click a chord's name** to set its length and its rest, to remove it, or to release its pins or its melody note.
- **Tap the rhythm** to play the chords in with Tap or Space, one tap each, and one more where the loop comes round.
- **Higher and Lower** move the whole song a semitone, to where you can sing it.
- **With the keyboard,** Tab to a melody note, a knob or the pencil, and use the up and down arrows. Enter on a melody note sounds its chord.
- **Bring back my previous song** returns the song that Clear, or an edit of a shared song, replaced.
- **Play** loops the song, and **Share** gives a link or a MIDI file. `?` lists the shortcuts.

## Decisions

The owner has settled these.

- Voices never share a note. Each is strictly above the one below it.
- A pinned note has to be in the next chord, or that pad is dimmed. A drawn melody note may lie outside its chord, if it's in the key and doesn't clash, and the soprano can be pinned there.
- A new key changes only the board, and doesn't transpose the song.
- A full song of 128 chords drops its oldest at each press, since the pads have to go on playing. The hint warns of it.
- "Clashes" is strict enough, though it lets a melody sit a semitone below a chord's note, as B does over Fm. A stored song that breaks that rule is refused.
- Letters play pads even in the key list.
- A 320-pixel phone may scroll.
- A new link that's cut short anywhere is refused. An old one that's cut exactly between two chords can still open as a shorter song.
- Old links and saved songs open at speed 60, with two beats on their last chord. An older build needn't read what this one saves.

These must always hold:

- No saved song is lost to an unedited example, or to another tab's failed save.
- A drag draws only on the chords that the pointer moves across while it's held.
- A reload gives the chords that were showing, unless the page has said that it couldn't save.

## Rhythm

- Each chord has a length of ½ to 8 beats, and a rest after it of 0 to 8, in half beats. One from a pad or the pencil has one beat and no rest. An example's last chord has two.
- In a rest the voices let go, and the ribbons have a gap. The next chord is still led from the one before. For a drag, a rest is part of its chord's column.
- The speed, from 30 to 160, belongs to the song. Clear keeps it, and one slide is one Undo in the tab where it was made. A new speed isn't an edit of a shared song, but a new length or rest is. None of them stops the playback.
- In tapping, the first tap is beat 0, and each later moment is rounded to the nearest half beat from there, ties going later. A chord lasts until Rest or the next tap, and its rest runs from Rest to that tap. Each is then brought within its limits.
- Done finishes the tapping early, and a chord whose next tap hasn't come keeps its old rhythm. The song changes only at the finish, as one Undo. Anything else that changes the song, or would stop the playback, abandons the tapping.
- After the tap that finishes, the buttons stay for two seconds, looking finished, while Tap, Rest and Space do nothing. More taps don't lengthen that, so one that comes over two seconds late presses the pad that's back under it. Done, or anything that would abandon the tapping, closes them at once and keeps the new rhythm.

These must always hold:

- Rhythm and notes never disturb each other. A new length, rest or speed changes no chord, note or pin, and no other edit changes the length or rest of a chord that stays.
- What you hear is what a reload, a link and the MIDI file give, beat for beat, except that a reload forgets a new speed on an unedited shared song. Playback doesn't drift, and each voice's MIDI track ends where the loop does.
- Every link and saved song that opened before there was rhythm still opens, with the same notes.

## Higher and Lower

- Each moves the chords, the melody notes, the pins and the board's key by a semitone. Each chord moves from its own key, and is spelled as the new key's board spells it. Above B comes C, and the mode stays.
- The top voice moves by exactly that semitone, and the others go with it.
- The playback carries on, and has the new pitch from its next chord. If nothing is playing, the latest chord sounds briefly.
- A move is one Undo, and an edit of a shared song. It abandons the tapping, ends a drag, and doesn't move the previous song. An empty song can't be moved.

The ranges have to hold, so the owner has settled what happens at their ends:

- If an unpinned bass, tenor or alto would leave its range, that chord alone is rearranged under the same top note. The bass keeps its moved note, in any octave, if any allowed arrangement does. Only then do as few voices as possible take another note or octave. Moving back doesn't return such a voice to its old note, but Undo does.
- If the top voice or a pin would leave its range, or no arrangement is left for a chord, the move is refused, and a message names the first such chord. Nothing changes, and the playback or the tapping goes on.

These must always hold:

- A moved song has the same chords in their new key, the same tune, the same rhythm and speed, and every pin and melody note.
- After a move, what you hear is what a reload, a link and the MIDI file give.

## The rules

A **melody note** is a top note that you've drawn. Where you haven't drawn or pinned one, the page chooses the top note, and may choose again when you edit that chord or an earlier one. So a rule below that keeps your melody notes doesn't keep the rest of the gold ribbon.

These are **proved** of every chord in a song, whether it came from a pad, a drag, a link or storage:

- The voices stay in their ranges: bass E2 to C4, tenor C3 to G4, alto G3 to D5, and soprano C4 to A5.
- They never cross.
- The chord includes its root, and its third unless it's a suspended chord, which has none.
- A pinned voice is on exactly its pinned note, and the soprano is on its melody note.
- A melody note outside the chord is in the key that the chord was played in, and doesn't clash. It clashes if it's a semitone above one of the chord's notes, or has the same letter as one, as G has in E7.

These are **proved** of what you can do to a song:

- **A pad is refused** exactly when no four notes are allowed around the pins, and a refused press changes nothing. "Allowed" means the rules above and just two more: every note but a melody note is in the chord, and only a plain fifth is left out.
- **A press** adds the pad's chord, in the allowed arrangement that the page scores best after the latest one. It moves no pinned voice and loses no pin. The earlier chords stay just as they were, except that a song of 128 loses its oldest.
- **Pinning** keeps the earlier chords and the other pins, and may rearrange the latest chord but never replaces it. It keeps the melody note too, unless the soprano is pinned to another. It's refused only if there's no chord yet or nothing is allowed around the new pin, and pinning a voice where it stands moves nobody.
- **Sliding a knob** keeps the same things. An arrow key never sends the pin the wrong way, and moves it if any note that way will do.
- **Unpinning** removes that one pin, and changes nothing else.
- **A drag,** however long, removes no chord, changes no pin and erases no melody note. It replaces no chord, except one that it has just added at the end. It redraws only the melody notes in the columns that pass under the pointer, and every chord that it leaves behind has a melody note.
- **Setting or erasing one melody note** replaces no chord, and changes no pin and no other melody note. An arrow key never sends the note the wrong way.
- **Removing a chord** leaves those before it as they were. The later ones may be rearranged, but keep their names, pins and melody notes.
- **No press, pin, drag, melody note or removal** changes the speed, or the length or rest of a chord that stays. A chord that one of them adds has one beat and no rest.
- **Higher or Lower** moves the board's key, and each chord's key, root, top note, pins and melody note, by exactly a semitone. It keeps the kinds of chord, the modes, the rhythm and the speed, and adds or loses no chord, pin or melody note. In a chord whose four voices stay in range, they all move by the semitone. In any other, the bass keeps its moved note, in some octave, if any allowed arrangement does, and as many voices move by the semitone as then can. It's refused exactly when some chord has no allowed arrangement around its moved top note and pins, and the song is then unchanged.
- **Setting a length or a rest,** or the tapped ones, changes only those, and no chord, note or pin.
- **A tap** is rounded to the nearest half beat from the first, ties going later. The chord before it lasts until Rest or this tap, and any time after Rest is its rest, each within its limits. Earlier chords keep what was tapped for them. A second Rest changes nothing.
- **A song's code,** which is what's saved or put in a link, reads back as the same song, with its rhythm and speed. It's refused if it's cut short anywhere.
- **An old code,** from before there was rhythm, opens at speed 60, with two beats on its last chord. That it has the same chords and notes as it had in an older build is only tested.
- **No song has over 128 chords,** and a full song's hint begins by saying that it's full.
- **Clear, or an edit of a shared song,** keeps your song exactly, in place of any older previous song, unless yours has no chords or is an unedited example. Telling an example from another song is only tested. A new length or rest is such an edit, as is any change to a chord, and a new key or speed isn't. No other edit changes the previous song, and there's never an empty one. Clear keeps the speed.
- **Playing an example** never changes the previous song, or a song of yours that has chords.
- **Bringing back the previous song** swaps the two, and shows the one that came back. It leaves no previous song if yours was empty.
- **The saved text** reads back as the same two songs, and one from before there was a previous song reads as the song that it holds.
- **The saved text and a shared song's link** together read back as the chords and rhythm that were showing. That the page keeps them in the storage and the address is only tested.

Those proofs cover an action that finishes, and most don't rule out its stopping with an error. Reading a code, previewing a pad and unpinning are proved never to stop that way.

It's also proved that the synthesizer is only given notes that are in range and in order. That relies on Stet's experimental model of a page.

A chord from a link or storage keeps the rules because it's **checked as it's read**, and one bad chord refuses the whole song.

The proofs stop at the song's own values, so these are **only tested**:

- Each pad has the notes that its name says, and none is dimmed while there are no pins. Both are tried for every pad of every key.
- The best score means small steps and no parallel fifths or octaves, from the first chord to the last. These are preferences, which a pin or a melody can override, and so can Higher or Lower at the end of a range. A pad that's pressed twice gets a new arrangement, if the pins leave one.
- Which notes a drag or a knob lands on, that an arrow key moves a melody note at all, and whether the pencil adds a chord, and which.
- A note follows the pointer all over the column where its drag began, and that leaves no trace once the drag goes on to another.
- After an edit or a removal, the later chords find short paths again.
- After Higher or Lower, how the chords are spelled, which of the equally close arrangements a chord gets when a voice runs out of range, and which chord and reason a refusal names. So is what the page does around a move: its sound, its Undo, and the playback, tapping or drag that it meets.
- Each control does the right thing to the song. The page dims the pads that would be refused, and draws and sings the song's own notes.
- That a new key or speed changes nothing else, how wide the stage draws a chord or a rest, and which column the pointer is in.
- That the stage stands still under a drag, and what ends one. test/drag.mjs tries that on the built page, in real time.
- When a tap is timed, what it sounds, the click, what abandons the tapping, and the two seconds after its finish.
- That the playback and the MIDI file follow the rhythm, and that the playback doesn't drift.
- Holding, Undo, playback, when a song is saved or a link is opened, Back and Forward, how tabs follow each other, even after a failed save, and MIDI.
- The phone layout, that messages cover and shift nothing, and that the latest chord stays in view, all at the usual size of text.
- The sound. test/listen.mjs renders the built page, and follows each voice's pitch. It tries each voice pinned through changes of chord, both ends of every range, quick presses, and presses during and after a fade. Nothing may clip, and everything has to fade. The click has to be short, and softer than a chord. test/hold.mjs holds every note of the bass's range: after two seconds, its level has to stay within 3 dB and its fundamental within 6. Nobody has judged it by ear yet.

To check it all, run `stet prove --thorough` and `stet test --thorough --scripts`, which needs Chromium.

## Other things you may notice

- Once a song is full, the pencil adds no more.
- Each half beat adds a fifth of a one-beat chord's width, so widths show which chord is longer, but aren't in proportion. A chord's beads and name are at its start.
- A new speed, length or rest is heard from the next half beat. If the page is held up, the playback skips what it missed, and stays on the beat.
- The stage doesn't follow the playback while a chord's menu is open. A new length or rest ends a drag.
- An arrow key that's held on the speed is one slide. An example plays at your speed.
- While you tap the rhythm, the pads shrink to make room, and Space taps wherever the focus is. A new key or speed changes the song, so it abandons the tapping. A dimmed pad, Share and Help don't. "Tap the rhythm" starts again from the first chord.
- Higher and Lower are beside the stage, or on an upright phone, beside the key. They stay lit when a move would be refused, and say why when pressed.
- A move doesn't turn the top voice into melody notes. So, as in any song, a later edit can send the chords after it down new paths, wherever you haven't drawn or pinned a note.
- Undo goes back 200 steps, until the tab is closed or reloaded.
- Each chord keeps the pins that it was played with, and the next one takes over the latest chord's. So the pin buttons change only the latest chord, and removing that brings back the pins of the one before.
- A melody has one note for each chord, and can't move a pinned soprano.
- A dragged melody note follows the pointer's height anywhere in the column where the drag began, and the margin on the left counts as the first column. If the drag goes on to another, that note goes back to where the pointer left its bead, so a tune keeps its first note and its peaks.
- If the latest chord is in view, it stays in view when the window changes size.
- The stage stands still from the moment that a drag begins. The drag ends if the window changes size, a full song drops its oldest chord, or the mouse comes back with its button up.
- A white key always has its plain name, so E♯ is shown as F.
- The browser keeps your song and one previous song. When Clear or an edit of a shared song replaces yours, yours becomes the previous one, unless it has no chords or is an example that you haven't edited. A new key, a new speed or a reload isn't an edit, and any song with just an example's chords, notes, pins and rhythm counts as one. "Bring back my previous song" swaps the two, even if yours is an example or a shared song is showing, and leaves no previous song if yours was empty. Undo and Redo put both back.
- Every tab has the same two songs. Another tab's change stops the playback, and is a step that Undo can take back. A tab that's showing a shared song carries on, but its Undo then leads only to your newest song, and to any changes that have just been set aside.
- A tab that couldn't save follows another's save all the same. Its unsaved changes are set aside, which it says until it next saves, and Undo leads back to them.
- A shared song is shown in place of yours, and replaces it only once you change its chords, pins, melody or rhythm. An example that's played from a link with no chords is such a song too.
- Back and Forward show the song that's in the address, or your own if it has none or a broken one. Each is a step that Undo can take back. An edit takes the link out of the address, since the song is then yours. Whenever an unedited shared song is showing, even by Undo or Redo, its link is in the address. Undo and Redo add no steps for Back.
- A message takes the hint's place for 5 seconds, or 15 if it's a warning, and a newer one replaces it. A full song's warning stays in front of it. A failed save is reported there until a save works, or another tab's takes its place.
- Both songs are saved as one text. If either can't be read, the page says so and starts afresh. The old text is kept in the browser's storage, under `song.unread`.
- Anything that makes a sound of its own stops the playback, and so do Undo, Redo, Clear, bringing back a song and removing a chord.

## Limits

Reviews found these, and they remain. REVIEWS.md has the steps.

- A link to your own song counts as a shared one. Editing it replaces the previous song, with no warning.
- A new speed or key on an unedited shared song is gone after a reload.
- One slide of the speed can be dozens of Undos in another tab, which count toward its 200.
- The columns go on past the stage's edges, so a drag that overshoots draws on chords that can't be seen.
- A small slip on the soprano's knob pins it to a note of the chord, and erases a melody note that was outside it.
- If no chord fits the pins and a note of the key, the pencil adds nothing, and doesn't say why.
- A song whose tune or pin is at the end of its range can't move that way at all. Lower and then Higher may not give the same lower voices back, and an edit can send a moved tune back up.
- In a long, fast song, the stage can be seconds behind the playback when the loop comes round. A move there can skip a chord.
- The last chord isn't led into the first, so there may be parallel fifths or octaves where the loop comes round.
- A short rest is heard as a dip, and not as silence.
- The pads' letters are right only on QWERTY. On Dvorak, P plays a pad and not the song.
- With larger text, a phone scrolls sideways, and Help and Share may be off its screen.

## The code

| In site/src | What it has |
|-|-|
| music/ | The rules, with no vars or views. Start with step.stet, and then arrange.stet, taste.stet and song.stet. Higher and Lower are in transpose.stet |
| sound/ | The synthesizer, and how long a chord lasts |
| views/ | The pads, the stage, Higher and Lower, and the buttons for tapping, each with its style sheet |
| session, playback, tapping, saving and commands | The page's state, and what changes it |

It uses Stet's look, icons, menus, dialog, tooltips, shortcuts and extra/undo. These parts were left:

- widgets/toasts and the notice of a failed save float over the page, and warnings pile up. A phone has no corner that they wouldn't cover.
- widgets/shortcuts isn't used for the pads' letters, which go by a key's position and have to hear its release.
- Nor is it used for Space in tapping, which has to come before whichever button has the focus.
- widgets/menus could tuck Higher and Lower away, but there's room for them, and a popover would cover the stage, the hint or the pads.
- extra/sortable could reorder the chords, and extra/zoomable could pan the stage, but a drag there already draws the melody.
