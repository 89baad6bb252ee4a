# Lines of Hot Type

Someone has dropped the headline. Put its metal letters back in the frame, going only by their widths and by probes that name what they cross, and then print the front page.

- **Set a piece** by dragging it from its tray, or by choosing it and then its place. You can also type it, with 1 to 4 for the spaces. With a piece in hand or the pencil on, a tap in the frame does just what a click at that point does.
- **Watch the tickets.** Each names what its probe crosses, in alphabetical order. It crosses letters off as you set them, and turns red at one that doesn't belong.
- **Pencil in notes** when you know which line gives a ticket its letter, but not where the piece stands. See Notes, below.
- **Hint** points out a wrong piece, or else a wrong note, or else explains a piece that's forced. **Print** prints whatever fills the frame, even a misprint, which names the columns of the probes that disagree.
- **There are four editions.** Morning, Evening and Late Final grow from three lines to five. Cipher swaps each letter for another of the same width, so that words are no help.
- **Your work and your back issues are kept in the browser.** Work on a story is never dropped until that story is in Back issues, which a misprint isn't. Each edition also keeps the drafts of the 50 printed stories that you last opened, worked on or printed. An older one's pieces and notes may go, and it stays in Back issues.
- **The address names the open story,** so it gives a friend the same puzzle, and changing story adds no step to Back. An address that names none opens the story that was last opened or worked on in any tab, or Morning No. 1 for a newcomer, and says so if it had an edition or a story. Anything else in the address is dropped, once any work in it has been read.
- **Copy my work** gives a link with your pieces and notes in it, to carry on in another browser or to show a friend. See Links with work, below.
- **Go to any story** of the edition by typing over its number in the header, and pressing Enter. Escape or leaving the field cancels, and keys pressed there never reach the frame. Enter and Escape hand the keys back to the frame.
- **Each edition remembers your place,** which is its story that you last opened or worked on, however you got there.
- Two tabs on one story show the same pieces and notes. A change in one empties the other's Undo, unless you chose Carry on in that other.
- On a 390 by 800 phone, every edition's tickets, frame, trays, sentence and buttons show without scrolling. No other screen is promised not to scroll.
- In a light or a dark contrast theme, the frame, the probes, the cursor and the notes take the theme's colors. A satisfied ticket is filled in, a wrong one has a broken edge, and a piece that's hinted at, held or stray has a border.
- While an edition's name has the focus, Left and Right change edition.

It's written in Stet, whose pages are experimental. It has only been tried in Chromium.

    stet run --watch       # serves the page
    stet test              # runs the tests
    stet test --scripts    # also runs those in test/, which need Node and Chromium
    stet prove             # proves the claims
    stet release           # writes the site to site/dist

## Notes

A note belongs to a crossing, where a probe passes through a line. It lists faces (letters, "!" or a space), and means "the probe meets one of these here". It may have any that both the ticket and that line's pieces have, set or not, and shows them in the ticket's order.

- **Writing.** The Pencil button, or the "." key, turns the pencil on and off. Escape, taking a piece from a tray, or changing story turns it off. While it's on, a click or a tap on a line chooses its nearest crossing, and offers its faces to tick and untick. The arrows go from crossing to crossing. Typing a face adds or removes it, with any of 1 to 4 for a space, and Backspace or Delete rubs out the note.
- **The pencil** starts at the crossing that's nearest to the typing cursor, and leaves the cursor where it was. Turning it on lets go of a held piece. While it's on, a set piece can't be picked up, and a click on one writes under it. Hint, Undo, Redo and Clear leave it on.
- **Pieces** hide the notes that they cover, unless those clash, and the notes are back when they're lifted. A solved frame shows no notes or clashes, and notes are never printed.
- **Clashes.** At each probe, a line claims the face of its piece there, or else its note's face if it has only one. A note clashes if a piece covers it whose face it lacks, or if it's uncovered and claims a face that more lines claim than the ticket names. A clash has a ✕, and blocks nothing. The sentence under the frame gives the first, leftmost and then topmost, unless it has a hint, a held piece or a red ticket to tell of.
- **Tickets.** Each uncovered one-face note that doesn't clash underlines one of that face on its ticket, among those that aren't crossed off.
- **Hints.** A note is wrong if it lacks the answer's face, and only Hint says so. Wrong pieces come first, and then the first wrong note, in the order of clashes, which "Rub it out" removes. Otherwise the hint is what it would be without notes.
- **Undo and Clear.** Each change to a note is one step, in the same Undo and Redo as the pieces. Clear lifts the pieces and leaves the notes. With no pieces set, it rubs out all the notes.
- **Notes are work.** They're kept with their story and shared between tabs, just as its pieces are, even if no piece is set. A link from Copy my work carries them, and a puzzle link doesn't.
- **Screen readers** hear each note that shows, its clash, and which of a ticket's faces are noted.

## Links with work

- **Copying.** Copy my work copies a link to the open story, with its pieces where they're set, right or wrong, and all its notes, even hidden ones. If the browser won't copy, the page shows the link. The button is disabled while there's no piece set and no note. Copying changes nothing, and later moves don't alter a link. Past the page's own address, a link has at most 400 characters. "Copy puzzle link" on the front page gives only the puzzle.
- **Following.** The link opens its story as this browser has it, and asks whether to carry on from the link's work. It always asks, since opening a story never changes it (rule 9), unless you already have just that work. It may ask about work that differs only in which of two identical pieces was used. If you have other work on the story, it says how much would be replaced.
- **Carrying on** puts the link's pieces and notes in place of yours, as one step that Undo takes back. They're then kept and shared between tabs like any others. None of the sender's Undo steps come with them, and nothing is printed.
- **Replaced work is kept only by Undo,** in the tab where you chose Carry on, until you reload or leave the story. Until then that tab's Undo forgets nothing, where it would otherwise keep 1,000 steps. Another tab's change to the story is a step there too, which Undo takes back and Redo returns. Like a change of your own, it ends what could be redone.
- **Declining,** by its button or Escape, changes nothing. The work is dropped from the address as the story opens, so a reload never brings it again, even if you hadn't answered. Follow the link again for that. Back may show an unanswered question again.
- **A damaged link,** whose work is cut short, altered or another story's, opens its story with none of that work, and says "The work in that link is damaged." Your own work stays. A stray last character, such as a full stop, damages a link too. If a link names no story, its work is ignored.

## Saving

- **When a save fails,** the page says so, and goes on showing your work. Once there's room, however it was made, your next change in that tab saves all the pieces and notes that it shows, and its other unsaved work and back issues.
- **Other tabs' work is kept** by that save, on every other story. If you couldn't save a story's pieces or notes, and another tab has saved its own since, yours still show. They replace that tab's if your next change is on that story, and are given up if it's on another.
- **After a crash of the browser,** saved pieces, notes and back issues that were five seconds old come back, a moment after the page opens. A move made in that moment is kept, unless the crash had hidden later work on the same story, which then takes its place. The page has chosen its story by then, so an address that names none may open one from a minute before the crash.
- **Saved work that can't be read** is set aside without a word.

## Limits

- **A headline may come twice,** since stories never change. Morning Nos. 68 and 85 have the same words.
- **A hint that falls back on the solver,** as described under Hints, is worded like any other, though its reason may take more thought.
- **The browser's storage holds about 5 MB,** which is some 3,000 full frames, or fewer with notes. Past that the page says that it can't save, and drops no unprinted work to make room. Near it, a move takes about 0.2 s.
- **Outlasting a crash takes a backup** in the browser's files (IndexedDB). If the browser refuses that, or has no room, work is saved without one, and the page doesn't say so.

## The rules

1. Letters and spaces are one to four units wide.
2. Each line uses all its pieces once, and fills the frame exactly.
3. A probe names what it crosses, and not in which line. It names a space, but not its width.
4. The pieces and the probes allow just one answer, so no knowledge of words is needed.
5. Swapping two identical pieces is the same answer.
6. Every puzzle can be solved one forced piece at a time, and there's a right hint until it is.
7. A story never changes, since links, drafts and back issues find it by its edition and number.
8. The page never drops pieces or notes on a story that hasn't been printed, whatever is done in other stories or tabs. If two tabs' work on one story differs because one couldn't save, Saving, above, says which is kept.
9. The address always names the story that's showing, and opening a story never changes its pieces or notes.
10. While the pieces are right and no note is wrong, no note clashes, and no hint calls one wrong.
11. Writing notes never moves a piece, or changes a ticket's color, whether the story is solved, or what prints.
12. A link brings exactly the pieces and notes that it was copied from.
13. No link, however mangled, breaks the page, or gives a piece or a note that you couldn't have put there yourself.
14. With a piece in hand or the pencil on, a tap and a click at the same point of the frame do the same thing.
15. Until you reload or leave the story, Undo can bring back the work that Carry on replaced.
16. All the work, back issues and places that an earlier release saved are still there.

## What's proved

The proofs are about the game's rules. That the page's keys, buttons and drawing use those rules correctly is only tested. See Where the proofs stop, below.

**Puzzles**

- Every line of every puzzle fills the frame, and no other order of the lines' pieces satisfies the probes. Each puzzle is checked for this as it's made, and thrown away if it fails. The check is proved to pass every fair puzzle, and no other.
- Every story can be solved from an empty frame by moves that are each forced by the ones before. This too is checked as it's made, by a solver that's proved never to guess.
- Lines are accepted exactly when each uses its own pieces once and every probe agrees.

**The frame**

- A tray starts with just its line's pieces. Setting, lifting and clearing never lose or add one, and setting one disturbs only those that it lands on. Pieces never overlap or stick out.
- Typing a letter or a space uses a copy that's in the tray, or already in the way at the cursor. Only if there's neither does it move one from elsewhere in the line, and then it's the rightmost.
- The frame can be read for printing exactly when its trays are empty. Each line then fills the frame, uses all its pieces once, and has each where it was set.
- It counts as solved exactly when every piece is where the answer has such a piece.
- A frame that's rebuilt from its saved moves has every piece where it was. Even wrong moves give a frame that keeps these rules.

**Drafts and places**

A draft is your saved work on one story.

- Saving a draft never drops the pieces or the notes of another story that hasn't been printed. It only drops a printed one of the same edition, once 50 of that edition's printed stories have been touched since. Finding which stories have been printed, and keeping them in the order that they were touched, are only tested.
- A new draft is only made by a change to the frame or the notes, Undo or Redo. That opening a story or a link does none of those is only tested, and so is putting drafts back after a crash.
- Laying unsaved changes over what's stored adds each of them, and keeps what's stored for every other story. Which changes are laid over it, and when, is only tested.
- Marking a story as your place makes it the latest, and leaves every other edition's place as it was. That opening, working and printing each mark it is only tested.

**Tickets**

- Each probe has a ticket, which lists just what it crosses, as many times, in sorted order. Each piece that's set there crosses off its face once, or turns the ticket red if there's none left to cross off.
- A frame that has only right pieces never turns a ticket red.
- With the trays empty, every ticket is green if the frame is solved, and otherwise at least one is red.

**Notes**

- A crossing offers just the faces that both its ticket and its line have, once each, in the ticket's order. Ticking one adds or removes just that face, and neither that nor rubbing out touches another note. Even damaged saved notes have only faces that are offered. That saved notes come back as they were is only tested.
- A note clashes in exactly the two cases under Notes, above. It shows exactly when the frame isn't solved, and it's uncovered or clashes. Those that show are listed leftmost first and then topmost. That the sentence gives the first clash of that list is only tested.
- While the pieces are right and no note is wrong, no note clashes.
- A face that's crossed off is never underlined. Which of the others are underlined is only tested.
- Clear lifts every piece and leaves the notes, or with no piece set, rubs them all out.

**Links with work**

- Work that's written for a link is read back with every piece in the same place, and the same faces at every crossing. That the link names the open story and has the work that's showing, and that Carry on puts it in your frame, is only tested.
- Reading a link's work never crashes, whatever the text. What it gives has just the story's pieces, with none overlapping or sticking out, and only faces that are offered. That the rest of a mangled address can't break the page is only tested.
- Work that's cut short or added to is refused. Each time that work is read, it's checked to be just what copying would have written. That the checksum catches a changed character, or another story's work, is only tested.
- A link has at most 400 characters past the page's address, for any work on any story.

Nothing is proved about your own work on the link's story. That the page asks before replacing it, and that Undo brings it back, are only tested.

**Hints**

- A hint points out a wrong piece whenever there is one, and never calls a right piece wrong.
- With the pieces right and the story unsolved, it points out a wrong note whenever there is one. It picks the leftmost and then topmost, and that note is showing. It never calls a note wrong that has the answer's face.
- Any other hint is what it would be without notes, and takes a piece from its tray to empty columns where the answer has it.
- Whatever you've set, there's a hint until the story is solved.
- While the pieces that are set are right, a forced move is the answer's move.
- A forced move's reason is true. The piece has too few other places, or nothing else can cover the column that's named, or there's a probe in that column which can't do without it.
- Rarely, right pieces that were set early hide every forced move, and the hint falls back on the solver's next step from an empty frame. That move is proved right, but its reason isn't proved true of your frame.

Rules 1 and 5 are kept by the type of a piece, which is only a face and a width from 1 to 4. Rule 11 is kept by types too, since writing is given only the notes, and the tickets' colors, the verdict and the press are given only the pieces. That the pencil's keys and clicks do nothing but write is only tested.

**Where the proofs stop**

- They don't rule out an endless search, or a crash except where that's said.
- They don't cover the browser's storage. It can be full or damaged, and two tabs that save in the same instant can lose a change. Nor do they cover its backup.
- They suppose that the frame has the open puzzle's pieces, and that the notes have only offered faces. Restoring, noting, setting, lifting and clearing are proved to keep that true, but changing story isn't.
- Four things are only tested, after each event of the page tests: the frame belongs to the open story, the frame and the notes match its draft, the address names it, and the pencil is never on with a piece in hand.

## What's only tested

- That a puzzle is found for every story, within a limit on the work, and has its edition's size. The tests write a few hundred.
- That stories don't change. The tests record all of the first 25 of each edition, the answer to the last of each, the word lists, a draft and a back issue as they're saved, and a link with work.
- The order of a tray, the cipher, and the wording of complaints, hints, headlines and articles.
- That the page fits a 390 by 800 phone. The tests try a story of each edition, and the longest kind of hint, in Chromium's emulation. What screen readers hear is tested by its labels, and not with one.
- That a tap does what a click does, at 135 drawn points, with emulated fingers of many sizes.
- That Undo reaches replaced work, and that saving recovers from full storage, in random play in two tabs.
- That work outlasts a crash, both by killing Chromium and by taking its storage back to drawn moments. A power cut hasn't been tried.
- That the bench can be seen in contrast themes, by its pixels in Chromium's light and dark emulation.
- All that's drawn, and the mouse, touch, keys, undo, saving, back issues, the clipboard, following links, places and the story number. The print styles are tested on a screen, and their PDF has only been checked by eye.

## The code

In site/src, rules/ has the puzzle, the frame, the notes and the deduction, and news/ makes stories. Neither has vars or views. The main claims about tickets and hints are in rules/play.stet, those about notes are in rules/notes.stet, clashes.stet and work.stet, those about links are in rules/shorthand.stet, and the longer proofs are in rules/proofs/. The page's state is at the top, and views/ draws it.

Notes are saved apart from the pieces, under "notes", so that a tab that's still running an earlier release can't drop them.

Drafts, notes, back issues and places are each a slot, which saving.stet writes even after a failure, and backup.stet copies to a file. They don't use Stet's `:unsent` area, which also outlasts a crash. Moving there would need a second copy of them in the same 5 MB, and would hide the work of a tab that's still running an earlier release.

The scripts in test/ drive Chromium themselves, for what a page test can't do: size a finger, force colors, and kill the browser.

A link's work follows `&work=`. It has a letter or a digit for each piece and each crossing, and then a CRC-32 of those and the story's name. That catches accidents, and anyone can forge one. Links that have been sent depend on this format, so a new one needs a new name in the address.

A story comes from its edition and number alone. So a change to the words or the generator would change what old links, drafts and back issues open, which news/published.tests is there to catch.

The page uses Stet's look, icons, dialog, tabs, toasts, tooltips, shortcuts, extra/undo, and the dragging from extra/sortable. It leaves out `Sortable` itself, since a sortable list closes up its gaps, and here a piece has to stand at a column before its neighbors are known. A link's question is a dialog of the page's own and not `dialog.confirm`, since what it would replace can change in another tab while it waits. The story number says what's wanted just under itself, since a phone's keyboard would cover a toast. The pencil's faces are plain checkboxes in a row of their own. A menu or a floating panel would cover the crossings that are tapped next, and a menu or a MultiSelect would take the arrows and the letters that the pencil needs.
