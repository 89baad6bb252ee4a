# Reviews

## 2027-01-08, at 4687aef

I found no wrong answer, panic or slow case. I found three small bugs, all in the question that a link asks. The first can lose work.

LINK, below, is `/?edition=morning&story=1&work=60130000000000000000000000000003000000000028eb024e`, which has LOB and one note.

### Bugs

1. **The question promises an Undo that a second tab takes away, and the replaced work is lost.**
   - Input: in tab A, type `lobstersnubs1a1` in Morning No. 1. Open LINK in a new tab B, as a click in a message does. It says "That would replace your own 15 pieces. Undo can take it back, until you reload or leave the story." Choose Carry on. Go back to A, and type `c`. Try Undo in both tabs.
   - Right: B was neither reloaded nor taken off the story, so its Undo brings back the 15 pieces. Or else the question doesn't promise that. README.md says that a change in one tab empties the other's Undo, but the player agrees to the loss on the question's word, and the story is unprinted (rule 8).
   - Seen: B's Undo is disabled, and A's goes back only as far as the link's work. The 15 pieces are in neither tab, nor in storage. The promise also fails in one tab, after 1,100 changes, since Undo goes back only 1,000.
2. **Back brings an unanswered question again.**
   - Input: open LINK, and don't answer. Go to another page in that tab, and press Back.
   - Right: README.md says that "a reload or Back never brings it again, even if you hadn't answered".
   - Seen: when Chromium restores the page from its back-forward cache, the question is there, and Carry on takes up the work. Nothing is lost, so it may be the README that should change.
3. **A link asks to replace work with the same work.**
   - Input: type `lobsters` in Morning No. 1, and copy your work. In another browser, type `lobster`, and set the second S of tray 2 in columns 1–2 of line 2. Open the link there.
   - Right: no question. README.md says that it doesn't ask if "you already have just that work", and identical pieces are the same (rule 5).
   - Seen: "It has 8 pieces for Morning No. 1. That would replace your own 8 pieces." The two frames look the same.

### For the owner to decide

These look deliberate, or are named as gaps, but could hurt a player.

- **Should work that a link replaces be kept somewhere?** Only that tab's Undo has it. After a reload or a look at another story it's gone, though the story is unprinted. A player who only wants to see where a friend is stuck has to put their own work at that risk, since the question shows just a count.
- **Should the work stay in the address until the question is answered?** It goes as the story opens. So a reload, a bookmark or passing the address on to another browser gives the empty puzzle, without a word.
- **Should a link survive a stray last character?** With `.`, `)`, `/` or a space after it, all its work is there, but it's called damaged. One that's cut before the end of `&work` opens the empty puzzle, and isn't called damaged.
- **Should the page say when its saved drafts can't be read?** I cut three characters off "drafts" by hand, and the story opened with an empty frame and no warning. The next move put the old text under "drafts.unread", which the page never offers. I found no way for the page to cause this itself.

### What I tried

I used the built site in Chromium, with a mouse, keys and emulated touch.

- **Links.** 22 odd or mangled addresses, with bad escapes, emoji, 9,000 extra characters, repeated names and the last story number. None broke the page. I also tried a double click and keys in the question, plain HTTP, and a clipboard that refuses.
- **Random play.** About 2,000 drags, taps and keys across the four editions. Each of 22 links from that play gave a fresh browser the same pieces and notes.
- **Keeping work.** Two tabs, Back over later moves, and full storage, where the page says that it can't save.
- **The 390 by 800 phone.** 1,000 stories with the pencil on and a hint, and every hint of 300 stories. None scrolled. The slowest story opened in under half a second.
- **Hints.** They solved all 300 of those stories, and Late Final No. 619 with an N set early. In a test of the rules, they also solved 984 frames that had right pieces set at random, and none of those 27,301 hints fell back on the solver.

I didn't try another browser, a real phone or a screen reader.

## 2027-01-08, a second look, at 92f9d24

I looked where the review above didn't, and left links alone. I found three bugs, and no wrong puzzle, panic or slow case. The first is in ordinary play on a phone.

### Bugs

1. **On a phone, a tap next to a set piece goes to the wrong column, and knocks that piece out.**
   - Input: on a 390 by 800 touch screen, in Late Final No. 7, type `4joy4as34frozen4squid`, press Right, and type `hugs`. Line 3 now lacks only the 1-unit space in column 13. Tap that space in its tray, and then tap the very middle of column 13 in line 3.
   - Right: the space fills the gap, and nothing else moves. README.md says that you set a piece "by choosing it and then its place". A mouse click at that point does so, and so does a drag by touch.
   - Seen: the space goes in column 14, and the H goes back to its tray. I tapped each of the gap's 15 pixels, and 14 of them knocked out the D or the H. Undo mends it.
   - It needs only one neighbor. In that story with just `4` typed, tap the J and then the middle of line 1's column 5. The J goes in columns 4–5, and knocks out the space. In Morning No. 1 with `lobstersnubs` typed, the 1-unit space knocks out the S if the tap is 2 pixels left of the middle of line 2's column 13.
   - The pencil goes wrong too. In Late Final No. 7 with just `4` typed, a tap right on the probe in line 1, column 5 chooses column 4, and not "its nearest crossing".
2. **Once a save has failed, making room from another tab stops this tab from saving, and a reload loses its work.**
   - Input: solve and print Late Final No. 7. In tab A, type `lob` in Morning No. 1. Fill the browser's storage, which I did with a key of my own. Type `s`, and dismiss "Your changes couldn't be saved on this device." In tab B, press Clear in Late Final No. 7, which makes room. In A, type `tersnubs1a1`, and reload.
   - Right: 15 pieces, since there was room for them and the story is unprinted (rule 8). That's what happens if the Clear is pressed in A. Or else A says again that it isn't saving.
   - Seen: 3 pieces. A saved none of its later moves, and said nothing more. If the notice isn't dismissed it stays up, and the same 12 pieces are lost. With B on the same story, the two tabs also go on showing different pieces. Few players will fill their storage.
3. **In high-contrast mode, the frame and the probes are invisible.**
   - Input: open any story with `forced-colors: active`, which Windows' contrast themes turn on. I emulated it, in light and in dark.
   - Right: the lines, their columns and the probes can be seen, since the puzzle is about which piece a probe passes through.
   - Seen: between the tickets' letters and the column numbers there's only blank page, while the sentence says "Drag each tray’s pieces into its line." A probe shows only where it lies over a set piece.

### For the owner to decide

- **Should work outlast a crash of the browser?** I set 15 pieces, one every 2 seconds, waited 5 more, and killed Chromium. When it started again the story had 3, and the page said nothing. `stet doc storage` says that a killed browser can undo a minute of saves. README.md says that unprinted work is never dropped, and doesn't name this gap.
- **Should the game fit a phone on its side?** At 844 by 390, Late Final's frame alone is 522 pixels tall, and the page is 1,094. The tickets and the trays are never on the screen together. Only 390 by 800 is promised. Late Final also scrolls on a 768 by 1024 tablet, and at 320 wide the page scrolls sideways by 6 pixels.
- **Should Right change the edition, once the typing cursor is showing?** Click Evening, press Down, which shows the cursor, and then press Right. Late Final opens. No work is lost.

### What I tried

I used the built site in Chromium, with a mouse, keys and emulated touch.

- **The spec's rules.** A solver of my own, given only the trays and the tickets that the page draws, found exactly one answer to each of 218 stories across the four editions. It gave up on 14 more, after 20 seconds each. The page accepted each answer and printed that headline, or in Cipher, a one-for-one decoding of it.
- **Keeping work.** Up to 60 printed stories in an edition, where only drafts older than the last 50 went. Also 3,000 back issues, blocked storage, a frozen tab, and story numbers past 2^53. With back issues, places or notes cut short, the page still opened with its pieces, and gave no warning.
- **Two tabs at once,** which README.md names as a gap. Moves that a script made in the same millisecond, on two different stories, lost 21 of 42 pieces. At 0.1 s apart they lost none, so I don't think that a player can meet it.
- **Input.** Keys behind each dialog and during a drag, a second finger or the right button during a drag, and double clicks on Print, Put it down and Next story. Also Dvorak, AZERTY, QWERTZ and Russian key events, and 15 odd story numbers.
- **Looks.** Eleven window sizes, and a 24-pixel default font. The front page prints on one sheet of Letter or sideways A4, and from Back issues too. On A5 it takes two, and the break cuts through the picture's box.

I didn't try another browser, a real phone or a screen reader.
