# Lines of Hot Type

This is a puzzle game in a web page. Someone has dropped a newspaper's headline, and you put its metal letters back in order and print the front page. You go only by the letters' widths, and by clues that name the letters in certain columns.

- A **story** is one headline's puzzle. Stories are numbered from 1 in each of four **editions**.
- The **frame** holds the headline. It has a few lines, which are divided into columns.
- A **piece** is a metal letter, "!" or space. What it shows is its **face**.
- Each line has a **tray**, which holds its pieces until you **set** them in the frame.
- A **probe** runs down one column of the frame. Its **ticket**, above it, names the faces that it crosses in the answer.
- A **crossing** is where a probe passes through a line. You can pencil in a **note** there, which means "the probe meets one of these faces here".
- Your **work** on a story is its set pieces and its notes, and a **draft** is that work as it's saved.
- **Back issues** lists the stories that you've solved and printed.

## Play a first story

The page is written in Stet, whose pages are experimental. With Stet and Node installed, run this in the project's folder, and open the address that it prints.

    stet run --watch

A newcomer gets Morning No. 1, which has three lines of 16 columns.

1. Look at the tickets. The first says C, N and O, so column 4 has those three letters, one in each line.
2. Press **Hint**. The sentence under the frame begins "Line 3’s M must go in columns 8–11", since the M is four columns wide, and anywhere else it would cross a probe that names no M.
3. Press **Set it**. The M goes into the frame, and three tickets cross off their M.
4. You can reason out the rest in the same way. To see the end now, type `lobster`, `snubs1a` and `1comet1`, with nothing between them. Each `1` is a space that's one column wide. The frame fills like this, where a letter is repeated in each column that it covers and a dot is a space.

   ```
   Probes     |  ||| ||   |
   Line 1  LLOOOBBSSTTEERRR
   Line 2  SSNNNUUUBBSS.AAA
   Line 3  .CCCOOOMMMMEETT.
   ```

5. All seven tickets turn green, and the sentence says "Every probe agrees. Roll the press!"
6. Press **Print**. The front page of The Daily Quoin appears, headed LOBSTER SNUBS A COMET, and **Next story** takes you to No. 2.

## The rules

### The puzzle

- A piece is one to four columns wide. Each line uses all its pieces once, and fills the frame exactly.
- A ticket names its faces in alphabetical order, and doesn't say which line has which. It names a space, but not its width.
- The pieces and the probes allow just one answer, so no knowledge of words is needed. Swapping two identical pieces gives the same answer.
- Every story can be solved one forced piece at a time.
- Morning, Evening and Late Final grow from three lines to five. Cipher swaps each letter for another of the same width, so that words are no help.
- A story never changes. A headline may come twice, as it does in Morning Nos. 68 and 85.

### Playing

- You set a piece by dragging it from its tray, or by choosing it and then its place. You can also type it, with 1 to 4 for the spaces.
- With a piece in hand or the pencil on, a tap and a click at the same point of the frame do the same thing.
- A ticket crosses off its faces as you set them, and turns red at one that doesn't belong.
- There's a right hint until the story is solved. Hint points out a wrong piece, or else a wrong note, or else explains a piece that's forced, which doesn't depend on your notes. Rarely, right pieces that were set early hide every forced move, and it gives the solver's next step from an empty frame. That's worded like any other hint, though its reason may take more thought.
- Each change to the pieces or to a note is one step for Undo and Redo. Undo keeps 1,000 steps, except as Links with work says.
- Clear lifts the pieces and leaves the notes. With no pieces set, it rubs out all the notes.
- Print prints whatever fills the frame. A wrong headline is a misprint, which names the columns of the probes that disagree. It doesn't go in Back issues, or count below as printed.

### Notes

- A note may list any faces that both the ticket and that line's pieces have, set or not. It shows them in the ticket's order.
- The Pencil button, or the "." key, turns the pencil on and off. Escape, taking a piece from a tray, or changing story turns it off. Hint, Undo, Redo and Clear leave it on.
- The pencil starts at the crossing that's nearest to the typing cursor, and leaves the cursor where it was. Turning it on lets go of a held piece.
- While it's on, a click on a line chooses the nearest crossing, and offers its faces to tick and untick. A set piece can't be picked up, and a click on one writes under it.
- The arrows take the pencil from crossing to crossing. Typing a face adds or removes it, with any of 1 to 4 for a space. Backspace or Delete rubs out the note.
- Writing notes never moves a piece, or changes a ticket's color, whether the story is solved, or what prints. Notes are never printed.
- At each probe, a line claims the face of its piece there, or else its note's face if it has only one. A note *clashes* if a piece covers it whose face it lacks, or if it's uncovered and claims a face that more lines claim than the ticket names.
- A clash has a ✕, and blocks nothing. The sentence under the frame gives the first clash, leftmost and then topmost, unless it has a hint, a held piece or a red ticket to tell of.
- A piece hides the notes that it covers until it's lifted, unless they clash. A solved frame shows no notes or clashes.
- Each uncovered one-face note that doesn't clash underlines one of that face on its ticket, among those that aren't crossed off.
- A note is *wrong* if it lacks the answer's face, and only Hint says so. It picks the leftmost and then topmost, which "Rub it out" removes. While the pieces are right and no note is wrong, no note clashes, and no hint calls one wrong.

### Going from story to story

- The address always names the story that's showing, so it gives a friend the same puzzle, without your work. So does "Copy puzzle link" on the front page. Anything else in the address is dropped as the story opens.
- Opening a story never changes its pieces or notes, and changing story adds no step to Back.
- Each edition remembers your *place*, which is its story that you last opened or worked on, however you got there.
- An address that names no story opens the one that was last opened or worked on in any tab, or Morning No. 1 for a newcomer. If it had an edition or a story, the page says that it names none.
- To go to any story of the edition, type over its number in the header, and press Enter. Escape or leaving the field cancels. Keys that are pressed there never reach the frame, and Enter and Escape hand the keys back to it.
- While an edition's name has the focus, Left and Right change edition.

### Links with work

- Copy my work copies a link with exactly the open story's pieces, right or wrong, and all its notes, even hidden ones. If the browser won't copy, the page shows the link. The button is disabled while there's no work.
- Copying changes nothing, and later moves don't alter a link. Past the page's own address, a link has at most 400 characters.
- A link opens its story as this browser has it, and asks whether to carry on from the link's work. If you have other work on the story, it says how much would be replaced. It always asks unless you already have just that work, and it may ask about work that differs only in which of two identical pieces was used.
- Carry on puts the link's work in place of yours, as one step for Undo, and that work is then yours like any other. None of the sender's Undo steps come with it, and nothing is printed.
- Only Undo keeps the work that was replaced, in the tab where you chose Carry on, until you reload or leave the story. Until then that tab's Undo forgets nothing. Another tab's change to the story is a step there too, which Undo takes back and Redo returns. Like a change of your own, it ends what could be redone.
- Declining, by its button or Escape, changes nothing. A reload never brings the link's work again, even if you hadn't answered, so follow the link again for that. Back may show an unanswered question again.
- No link, however mangled, breaks the page, or gives a piece or a note that you couldn't have put there yourself.
- A link is damaged if its work is cut short, altered or another story's, or has a stray last character such as a full stop. It opens its story with your own work and none of the link's, and says "The work in that link is damaged." If a link names no story, its work is ignored.

### Keeping your work

- Your work, back issues and places are kept in the browser, and so is all that an earlier release saved. Notes are kept even if no piece is set.
- The page never drops work on a story that hasn't been printed, whatever is done in other stories or tabs. The one exception is when two tabs differ because one couldn't save, as below.
- Each edition also keeps the drafts of the 50 printed stories that you last opened, worked on or printed. An older one's draft may go, and the story stays in Back issues.
- Two tabs on one story show the same work. A change in one empties the other's Undo, unless you chose Carry on in that other. Two tabs that save in the same instant can lose a change.
- The browser's storage holds about 5 MB, which is some 3,000 full frames, or fewer with notes. Near that, a move takes about 0.2 s.
- When a save fails, the page says so, goes on showing your work, and drops no unprinted work to make room. Once there's room, however it was made, your next change in that tab saves all its unsaved work and back issues. That save keeps other tabs' work on every other story.
- If you couldn't save a story's pieces or notes, and another tab has saved its own since, yours still show. They replace that tab's if your next change is on that story, and are given up if it's on another.
- After a crash of the browser, saved work and back issues that were five seconds old come back, a moment after the page opens. A move made in that moment is kept, unless the crash had hidden later work on the same story, which then takes its place. The page has chosen its story by then, so an address that names none may open one from a minute before the crash.
- Outlasting a crash takes a backup in the browser's files (IndexedDB). If the browser refuses that, or has no room, work is saved without one, and the page doesn't say so.
- Saved work that can't be read is set aside without a word.

### Screens

- On a 390 by 800 phone, every edition's tickets, frame, trays, sentence and buttons show without scrolling. No other screen is promised not to scroll.
- In a light or a dark contrast theme, the frame, the probes, the cursor and the notes take the theme's colors. A satisfied ticket is filled in, and a wrong one has a broken edge. A piece has a border if it's hinted at, held, or the cause of a red ticket.
- Screen readers hear each note that shows, its clash, and which of a ticket's faces are noted.

## What's proved

`stet prove` proves these things about the game's rules, for every input.

**Puzzles**

- Every line of every puzzle fills the frame, and no other order of the lines' pieces satisfies the probes. Each puzzle is checked for this as it's made, and thrown away if it fails. The check is proved to pass every fair puzzle, and no other.
- Every story can be solved from an empty frame by moves that are each forced by the ones before. This too is checked as it's made, by a solver that's proved never to guess.
- Lines are accepted exactly when each uses its own pieces once and every probe agrees.

**The frame and the tickets**

- A tray starts with just its line's pieces. Setting, lifting and clearing never lose or add one, and setting one disturbs only those that it lands on. Pieces never overlap or stick out.
- Typing a face uses a copy that's in the tray, or already in the way at the cursor. Only if there's neither does it move one from elsewhere in the line, and then it's the rightmost.
- The frame can be read for printing exactly when its trays are empty. Each line then fills the frame, uses all its pieces once, and has each where it was set.
- It counts as solved exactly when every piece is where the answer has such a piece.
- A frame that's rebuilt from its saved moves has every piece where it was. Even damaged moves give a frame that keeps these rules.
- Each probe has a ticket, which lists just what it crosses, as many times, in sorted order. Each piece that's set there crosses off its face once, or turns the ticket red if there's none left to cross off.
- Right pieces never turn a ticket red. With the trays empty, every ticket is green if the frame is solved, and otherwise at least one is red.

**Notes**

- A crossing offers just the faces that both its ticket and its line have, once each, in the ticket's order. Ticking one adds or removes just that face, and neither that nor rubbing out touches another note. Even damaged saved notes have only faces that are offered.
- A note clashes in exactly the two cases that the rules give, and never while the pieces are right and no note is wrong.
- A note shows exactly when the frame isn't solved, and it's uncovered or clashes. Those that show are listed leftmost first and then topmost.
- A face that's crossed off is never underlined.
- Clear lifts every piece and leaves the notes, or with no piece set, rubs them all out.

**Hints**

- Whatever you've set, there's a hint until the story is solved.
- A hint points out a wrong piece whenever there is one, and never calls a right piece wrong.
- With the pieces right and the story unsolved, it points out a wrong note whenever there is one. It picks the leftmost and then topmost, and that note is showing. It never calls a note wrong that has the answer's face.
- Any other hint is what it would be without notes, and takes a piece from its tray to empty columns where the answer has it.
- While the set pieces are right, a forced move is the answer's move, and its reason is true. The piece has too few other places, or nothing else can cover the column that's named, or that column's probe can't do without it.

**Links with work**

- Work that's written for a link is read back with every piece in the same place, and the same faces at every crossing.
- Reading a link's work never crashes, whatever the text. What it gives has just the story's pieces, with none overlapping or sticking out, and only faces that are offered.
- Work that's cut short or added to is refused. Each time that work is read, it's checked to be just what copying would have written.
- A link has at most 400 characters past the page's address, for any work on any story.

**Drafts and places**

- Saving a draft never drops the work on another story that hasn't been printed. It only drops a printed one of the same edition, once 50 of that edition's printed stories have been touched since.
- Laying unsaved changes over what's stored adds each of them, and keeps what's stored for every other story.
- Marking a story as your place makes it the latest, and leaves every other edition's place as it was.

The compiler keeps a few more rules. A piece's type is only a face and a width from 1 to 4, so identical pieces can't be told apart in an answer. Writing is given only the notes, while the tickets' colors, the verdict and the press are given only the pieces. A new draft is only made by a change to your work, by Undo or by Redo.

The proofs have these limits.

- They don't rule out an endless search, or a crash except where that's said.
- They don't cover the browser's storage, which can be full or damaged, or its backup.
- They suppose that the frame has the open puzzle's pieces, and that the notes have only offered faces. Restoring, noting, setting, lifting and clearing are proved to keep that true, but changing story isn't.
- When a hint falls back on the solver, its move is proved right, but its reason isn't proved true of your frame.

## What's only tested

Everything else is only tested, including that the page's keys, buttons and drawing use the proved rules correctly. `stet test` runs the tests, and `stet test --scripts` adds those in test/. They need Chromium, which is the only browser that has been tried.

- **Stories.** The tests write a few hundred, to see that a puzzle of its edition's size is found within a limit on the work. To catch any change, they record all of the first 25 of each edition, the answer to the last of each, and the word lists. They also check the order of a tray, the cipher, and the wording of complaints, hints, headlines and articles.
- **Input.** They try the mouse, touch, the keys, Undo, the clipboard and the story number. They compare a tap with a click at 135 drawn points, with emulated fingers of many sizes.
- **Notes.** They check that the pencil's keys and clicks do nothing but write, that the right faces are underlined, that the sentence gives the first clash, and that saved notes come back as they were.
- **Links.** They check that a link names the open story and has the work that's showing, and that the checksum catches a changed character or another story's work. They check that the rest of a mangled address can't break the page, that it asks before replacing your work, and that Carry on puts the link's work in your frame. Random play in two tabs checks that Undo brings your own back.
- **Drafts and places.** They check which stories count as printed, and the order that they were touched in. They check that opening, working and printing each mark your place, and that opening a story or a link changes no work. They record a draft, a back issue and a link with work, as those are written.
- **Full storage and crashes.** Random play in two tabs checks which unsaved changes are laid over what's stored, and when. Work is seen to come back after Chromium is killed, and after its storage is taken back to drawn moments. A power cut hasn't been tried.
- **Screens.** A story of each edition, and the longest kind of hint, are tried on an emulated phone. Contrast themes are checked by their pixels in light and dark emulation. What screen readers hear is tested by its labels, and not with one. The print styles are tested on a screen, and their PDF has only been checked by eye.
- **The page's state.** After each event of the page tests, the frame and any link's work must belong to the open story, the work must match its draft, and the address must name it. The pencil must never be on with a piece in hand.

## The code

The program is in site/src, with its tests beside it. `stet release` writes the site to site/dist.

- rules/ has the puzzle, the frame, the notes and the deduction, with their claims. The longer proofs are in rules/proofs/.
- news/ makes stories. Like rules/, it has no vars or views.
- game.stet holds the open story, its work and Undo, and desk.stet goes from one story to another.
- keys.stet, pointing.stet and carry.stet turn keys, clicks and drags into moves, by way of cursor.stet, hand.stet and pencil.stet.
- hinting.stet shows hints, press.stet prints, and links.stet and handover.stet write links and follow them.
- drafts.stet, archive.stet and places.stet each keep lists through saving.stet. backlog.stet recovers from full storage, and backup.stet from a crash.
- app.stet and views/ draw the page.
- player.tests and samples.tests have what the page tests share. The scripts in test/, at the project's top, drive Chromium themselves.

The page uses Stet's look, icons, dialog, tabs, toasts, tooltips, shortcuts, extra/undo, and the dragging from extra/sortable. It leaves out `Sortable`, which closes up gaps, `dialog.confirm`, whose words can't change, and menus and MultiSelect, which would take the pencil's keys. carry.stet, views/offer.stet and views/face_picker.stet give the reasons in full.
