# One Finger Chord Pads

This web page lets you make a song without knowing any music. You press big chord pads, and four synthesized voices each find a short path to their next note. Their paths flow across the screen as ribbons. You can draw a melody on top, give the song a rhythm, and share it as a link or a MIDI file.

It's written in Stet, whose pages are experimental. It has been tried only in Chromium.

## Make a first song

You need Stet, and Node 22.15 or later. Run this in the project's folder, and open http://127.0.0.1:8080.

    stet run --watch

The page starts with an empty song in C major. If it shows a song from an earlier visit, press **Clear**, and choose C major.

1. Press the pads **C**, **F**, **G7** and **C**. You hear each chord, and the stage shows these notes. The beads give only their letters, and C4 is middle C.

   | Voice | C | F | G7 | C |
   |-|-|-|-|-|
   | Soprano, the gold ribbon | C5 | C5 | B4 | C5 |
   | Alto | E4 | F4 | F4 | E4 |
   | Tenor | G3 | A3 | G3 | G3 |
   | Bass | C3 | F2 | G2 | C3 |

2. Press the pin button marked **Alto**, on the right. The hint says "Pinned: alto on E. 8 pads fit. Unpin to get the rest back." The other pads go dim, and say "has no E".
3. Press **Am**. The alto stays on E4, and from the bass up the new chord is A2 A3 E4 C5.
4. Drag the first gold bead up until it says D. The gold ribbon is now D5 C5 B4 C5 C5.
5. Press **Play** to hear the song loop. It's already saved in your browser, and **Share** gives a link or a MIDI file.

Press `?` for help, and for the keyboard's shortcuts.

## What is proved, and what is only tested

Stet's prover has checked these things for every song. The rules below that are marked **Proved** say exactly how far that goes.

- Every chord keeps the voices in range and in order, has its root and any third, and holds your pins and melody notes.
- A pad is refused only when it can't be sung around the pins.
- An edit keeps the chords, pins, melody notes and rhythm that it isn't meant to change, though the voices may find new paths.
- A song reads back unchanged from its link or its saved text.
- Clear keeps your song as the previous one, unless it's only an example.

Most of those proofs cover an action that finishes, and don't rule out its stopping with an error. Reading a song's code, previewing a pad and unpinning are proved never to stop that way.

The proofs stop at the song's own values, so **a rule without that mark is only tested.** That includes:

- whether each control does the right thing, and whether the page draws, dims and sings what the song holds;
- whether each pad has the notes that its name says, and whether the voices' paths are graceful;
- which column the pointer is in, and which note a drag or a knob lands on;
- Undo, the playback, the timing of taps, MIDI files, and when the page saves, opens a link or follows another tab;
- the layout, at the usual size of text;
- the sound, which is measured from the built page. Nobody has judged it by ear yet.

## The rules

A rule that's marked **Always** has to go on holding, whatever else is changed.

### Voices and chords

A **melody note** is a top note that you've drawn. Where you haven't drawn or pinned one, the page chooses the top note, and may choose again when you edit that chord or an earlier one. So a rule that keeps your melody notes doesn't keep the rest of the gold ribbon.

- **Proved:** every chord in a song is *allowed*, which means all of the following. One from a link or the storage is checked as it's read, and one bad chord refuses the whole song.
  - The voices stay in their ranges: bass E2 to C4, tenor C3 to G4, alto G3 to D5, and soprano C4 to A5.
  - Each voice is strictly above the one below it, so they never cross or share a note.
  - The chord has its root, and its third unless it's a suspended chord, which has none. Only a plain fifth may be left out.
  - A pinned voice is on exactly its pinned note, and the soprano is on its melody note.
  - Every note is in the chord, except that a melody note may lie outside it, and the soprano can be pinned there. Such a note is in the key that the chord was played in, and doesn't clash.
  - A note clashes if it's a semitone above one of the chord's, or has the same letter as one, as G has in E7. It may be a semitone below, as B is over Fm.
- The page scores arrangements for small steps, and against parallel fifths and octaves, from the first chord to the last. These are preferences, which a pin, a melody or a move to the end of a range can override.
- After an edit or a removal, the later chords find short paths again.
- A white key always has its plain name, so E♯ is shown as F.

### Pressing pads and removing chords

- A new key changes only the board, and doesn't transpose the song.
- The letters Q to U, A to J and Z to M play the pads, even in the key list. A chord rings for as long as it's held.
- **Proved:** a pad is refused exactly when it has no allowed arrangement around the pins, and a refused press changes nothing.
- Such a pad is dimmed, and says why. With no pins, no pad of any key is dimmed.
- **Proved:** a press adds the pad's chord, in the allowed arrangement that scores best after the latest one. It moves no pinned voice and loses no pin. The earlier chords stay just as they were, unless the song is full.
- A pad that's pressed twice gets a new arrangement, if the pins leave one.
- **Proved:** a song is full at 128 chords, and never has more. Each press then drops only its oldest chord, and the hint begins by saying that it's full.
- Click a chord's name to set its length and its rest, to remove it, or to release its pins or its melody note.
- **Proved:** removing a chord leaves those before it as they were. The later ones may be rearranged, but keep their names, pins and melody notes.

### Pins

- Pin a voice with its button, or slide its knob to pin it to another note. You can also Tab to a knob, and use the up and down arrows.
- Each chord keeps the pins that it was played with, and the next one takes over the latest chord's. So the buttons change only the latest chord, and removing that brings back the pins of the one before.
- **Proved:** pinning, by button or by knob, keeps the earlier chords and the other pins. It may rearrange the latest chord, but never replaces it, and it keeps the melody note unless the soprano is pinned to another.
- **Proved:** a pin is refused only if there's no chord yet, or nothing is allowed around it. Pinning a voice where it stands moves nobody.
- **Proved:** an arrow key never sends a pin the wrong way, and moves it if any note that way will do.
- **Proved:** unpinning removes that one pin, and changes nothing else.

### The melody

- Drag the gold ribbon into a melody, which has one note for each chord, and can't move a pinned soprano. Pull the pencil at its end to go further, and chords are chosen for you until the song is full.
- You can also Tab to a melody note or the pencil, and use the up and down arrows. Enter on a melody note sounds its chord.
- **Proved:** setting or erasing one melody note replaces no chord, and changes no pin and no other melody note. An arrow key never sends the note the wrong way.
- **Proved:** a drag, however long, removes no chord, changes no pin and erases no melody note. It replaces no chord, except one that it has just added at the end. Every chord that it leaves behind has a melody note.
- **Always:** a drag draws only on the chords that the pointer moves across while it's held. That's **proved,** given which columns the pointer was in.
- The stage stands still from the moment that a drag begins.
- A note follows the pointer's height anywhere in the column where the drag began. If the drag goes on to another, that note goes back to where the pointer left its bead, so a tune keeps its first note and its peaks.
- A rest is part of its chord's column, and the margin on the left counts as the first column.
- A drag of the melody or a knob ends at Higher or Lower, at a new length or rest, when a full song drops its oldest chord, or when the mouse comes back with its button up. A change in the window's size ends only a drag of the melody.

### Rhythm and speed

- Each chord has a length of ½ to 8 beats, and a rest after it of 0 to 8, in half beats. An example's last chord has two beats.
- In a rest the voices let go, and the ribbons have a gap. The next chord is still led from the one before.
- The speed, from 30 to 160, belongs to the song. An example plays at your speed. **Proved:** Clear keeps it.
- **Always:** rhythm and notes never disturb each other.
  - **Proved:** setting lengths or rests, by menu or by tapping, changes nothing else.
  - **Proved:** no press, pin, drag, melody note or removal changes the speed, or the length or rest of a chord that stays. A chord from a pad or the pencil has one beat and no rest.
  - A new speed changes no chord, note or pin.

### Tapping the rhythm

- "Tap the rhythm" always starts from the first chord. Press Tap or Space for each chord, and once more where the loop comes round. The pads shrink to make room, and Space taps wherever the focus is.
- **Proved:** the first tap is beat 0, and each later moment is rounded to the nearest half beat from there, ties going later. A chord lasts until Rest or the next tap, and its rest runs from Rest to that tap. Each is then brought within its limits. Earlier chords keep what was tapped for them, and a second Rest changes nothing.
- The song changes only at the finish. Done finishes early, and a chord whose next tap hasn't come keeps its old rhythm.
- Anything else that changes the song, even a new key or speed, abandons the tapping, and so does anything that would stop the playback. A dimmed pad, Share and Help don't.
- After the tap that finishes, the buttons stay for two seconds, looking finished, while Tap, Rest and Space do nothing. More taps don't lengthen that, so a later one presses the pad that's back under it. Done, or anything that would abandon the tapping, closes them at once and keeps the new rhythm.

### Higher and Lower

These buttons move the whole song a semitone, to where you can sing it. An empty song can't be moved.

- **Always,** and **proved:** a move takes the board's key, and each chord's key, root, top note, pins and melody note, by exactly a semitone, with C above B. It keeps the kinds of chord, the modes, the rhythm and the speed, and adds or loses no chord, pin or melody note.
- **Proved:** if a chord's four voices stay in range, they all move by the semitone. Otherwise that chord alone is rearranged. Its bass keeps its moved note, in some octave, if any allowed arrangement does, and then as few voices as possible take another note or octave.
- **Proved:** a move is refused exactly when some chord has no allowed arrangement around its moved top note and pins, as when one of those would leave its range. The song is then unchanged.
- The buttons stay lit even so. A refusal names the first such chord and says why, and the playback or the tapping goes on.
- Each chord is spelled as its new key's board spells it.
- A move doesn't turn the top voice into melody notes, and doesn't move the previous song.

### Playback and sound

- Play loops the song. Anything that makes a sound of its own stops it, and so do Undo, Redo, Clear, bringing back a song, removing a chord and another tab's change.
- It carries on through a new speed, length or rest, which is heard from the next half beat.
- It carries on through Higher or Lower, which is heard from the next chord. If nothing is playing, a move sounds the latest chord briefly.
- **Always:** the playback doesn't drift. If the page is held up, it skips what it missed, and stays on the beat.
- **Proved,** by Stet's experimental model of a page: the synthesizer is only given notes that are in range and in order.
- Each voice is in tune, nothing clips, and everything fades. The tapping's click is short, and softer than a chord. Two seconds into any held bass note, its level stays within 3 dB, and its fundamental within 6.

### Undo

- Undo goes back 200 steps, until the tab is closed or reloaded. Undo and Redo put back both your song and the previous one.
- A whole drag, a move, a finished tapping and a slide of the speed are each one step, in the tab where they were made. An arrow key that's held on the speed is one slide.
- Back, Forward and another tab's change are steps too.

### Saving

- **Always:** a reload gives the chords that were showing, unless the page has said that it couldn't save. **Proved** of the saved text and a shared song's link, which together read back as those chords and their rhythm.
- **Always:** what you hear, even after a move, is what a reload, a link and the MIDI file give, beat for beat. Each voice's MIDI track ends where the loop does. The one exception is a new speed on a shared song, which is among the limits.
- **Always:** no saved song is lost to an unedited example, or to another tab's failed save.
- The browser keeps your song and one previous song, as one text. **Proved:** that reads back as the same two songs, and a text from before there was a previous song reads as the song that it holds.
- If either can't be read, the page says so and starts afresh. The old text is kept in the browser's storage, under `song.unread`.
- A failed save is reported until a save works, or another tab's takes its place.
- **Proved:** a song's code, which is what's saved or put in a link, reads back as the same song, with its rhythm and speed. It's refused if it's cut short anywhere.
- **Always:** every link and saved song that opened before there was rhythm still opens, with the same notes. **Proved:** it has speed 60, and two beats on its last chord.
- Such an old link that's cut exactly between two chords can open as a shorter song. An older build needn't read what this one saves.

### Shared songs

- A song from a link is shown in place of yours, and so is an example that's played from a link with no chords.
- **Proved:** a shared song replaces yours only once you *edit* it, by changing a chord, a pin, the melody, a length or a rest, as Higher and Lower do too. A new key or speed isn't an edit.
- Whenever an unedited shared song is showing, even by Undo or Redo, its link is in the address. An edit takes the link out, since the song is then yours. Undo and Redo add no steps for Back.
- Back and Forward show the song that's in the address, or your own if it has none or a broken one.

### The previous song

- **Proved:** when Clear or an edit of a shared song replaces your song, yours is kept exactly, in place of any older previous song, unless it has no chords or is an unedited example. No other edit changes the previous song, and there's never an empty one.
- Any song with just an example's chords, notes, pins and rhythm counts as that example, even after a new key, a new speed or a reload. Telling an example from another song is only tested.
- **Proved:** playing an example never changes the previous song, or a song of yours that has chords.
- **Proved:** "Bring back my previous song" swaps the two, and shows the one that came back, even if yours is an example or a shared song is showing. It leaves no previous song if yours was empty.

### Several tabs

- Every tab has the same two songs, and follows what the others save.
- A tab that's showing a shared song carries on, playback and all. Its Undo then leads only to your newest song, and to any changes that have just been set aside.
- A tab that couldn't save follows another's save all the same. Its unsaved changes are *set aside*, which it says until it next saves, and Undo leads back to them.

### The stage and its messages

- Each half beat adds a fifth of a one-beat chord's width, so widths show which chord is longer, but aren't in proportion. A chord's beads and name are at its start.
- The stage follows the playback, except while a chord's menu is open.
- If the latest chord is in view, it stays in view when the window changes size.
- The page fits a phone, though one that's 320 pixels wide may scroll. Higher and Lower are beside the stage, or on an upright phone, beside the key.
- A message takes the hint's place for 5 seconds, or 15 if it's a warning, and covers and shifts nothing. A newer one replaces it, and a full song's warning stays in front of it.

## Limits

- A link to your own song counts as a shared one. Editing it replaces the previous song, with no warning.
- A new speed or key on an unedited shared song is gone after a reload.
- One slide of the speed can be dozens of Undos in another tab, which count toward its 200.
- The columns go on past the stage's edges, so a drag that overshoots draws on chords that can't be seen.
- A small slip on the soprano's knob pins it to a note of the chord, and erases a melody note that was outside it.
- If no chord fits the pins and a note of the key, the pencil adds nothing, and doesn't say why.
- A song whose tune or pin is at the end of its range can't move that way at all.
- Lower and then Higher may not give the same lower voices back, though Undo does. An edit can send a moved tune back up, wherever you haven't drawn or pinned it.
- In a long, fast song, the stage can be seconds behind the playback when the loop comes round. A move there can skip a chord.
- The last chord isn't led into the first, so there may be parallel fifths or octaves where the loop comes round.
- A short rest is heard as a dip, and not as silence.
- The pads' letters are right only on QWERTY. On Dvorak, P plays a pad and not the song.
- With larger text, a phone scrolls sideways, and Help and Share may be off its screen.

## The code

    stet prove --thorough              # proves the claims
    stet test --thorough --scripts     # runs the tests, and needs Chromium
    stet release                       # writes the site to site/dist

| In site/src | What it has |
|-|-|
| music/ | The rules and their claims, with no vars or views. Start with step.stet, and then arrange.stet, taste.stet and song.stet. A drag is in stroke.stet, Higher and Lower in transpose.stet, and the previous and shared songs in version.stet |
| app.stet | The page, put together from its views |
| session.stet | The open song, each edit, Undo, and what a save or another tab's save does |
| drags.stet | Which changes make one step for Undo, and the signal that ends a drag |
| saving.stet, address.stet, sharing.stet | The browser's storage; the link in the address; copied links and MIDI files |
| playback.stet, tapping.stet, commands.stet, messages.stet | Play, tapping, the shortcuts and the messages |
| sound/ | The synthesizer, and how long a chord lasts |
| views/ | The pads, the stage and the buttons, with their style sheets. score.stet is the part that scrolls. It leaves the pointer to drawing.stet, the scrolling to scrolling.stet, and measuring to sheet.stet |

A file's tests are in the .tests file of the same name, and those that span several are in other_tabs.tests and previous_song.tests. The first song above is in app.tests.

The scripts in test/ try the built page in Chromium, which test/chromium/launch.mjs starts. drag.mjs makes drags in real time. listen.mjs follows each voice's pitch through pins, the ends of the ranges, quick presses and fades, and hold.mjs holds every note of the bass's range.

The page uses Stet's look, icons, menus, dialog, tooltips, shortcuts and extra/undo. These parts were left:

- widgets/toasts and the notice of a failed save float over the page, and warnings pile up. A phone has no corner that they wouldn't cover.
- widgets/shortcuts isn't used for the pads' letters, which go by a key's position and have to hear its release. Nor is it used for Space in tapping, which has to come before whichever button has the focus.
- widgets/menus could tuck Higher and Lower away, but there's room for them, and a popover would cover the stage, the hint or the pads.
- extra/sortable could reorder the chords, and extra/zoomable could pan the stage, but a drag there already draws the melody.
