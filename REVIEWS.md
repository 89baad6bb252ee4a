# Reviews

## 2027-01-08, at 4687aef

I found no wrong answer, panic or slow case. I found three small bugs, all in the question that a link asks. The first can lose work.

LINK, below, is `/?edition=morning&story=1&work=60130000000000000000000000000003000000000028eb024e`, which has LOB and one note.

### Bugs

1. **The question promises an Undo that a second tab takes away, and the replaced work is lost.**
   - Input: in tab A, type `lobstersnubs1a1` in Morning No. 1. Open LINK in a new tab B, as a click in a message does. It says "That would replace your own 15 pieces. Undo can take it back, until you reload or leave the story." Choose Carry on. Go back to A, and type `c`. Try Undo in both tabs.
   - Right: B was neither reloaded nor taken off the story, so its Undo brings back the 15 pieces. Or else the question doesn't promise that. README.md says that a change in one tab empties the other's Undo, but the player agrees to the loss on the question's word, and the story is unprinted (rule 8).
   - Seen: B's Undo is disabled, and A's goes back only as far as the link's work. The 15 pieces are in neither tab, nor in storage. The promise also fails in one tab, after 1,100 changes, since Undo goes back only 1,000.
2. **Back brings an unanswered question again.**
   - Input: open LINK, and don't answer. Go to another page in that tab, and press Back.
   - Right: README.md says that "a reload or Back never brings it again, even if you hadn't answered".
   - Seen: when Chromium restores the page from its back-forward cache, the question is there, and Carry on takes up the work. Nothing is lost, so it may be the README that should change.
3. **A link asks to replace work with the same work.**
   - Input: type `lobsters` in Morning No. 1, and copy your work. In another browser, type `lobster`, and set the second S of tray 2 in columns 1–2 of line 2. Open the link there.
   - Right: no question. README.md says that it doesn't ask if "you already have just that work", and identical pieces are the same (rule 5).
   - Seen: "It has 8 pieces for Morning No. 1. That would replace your own 8 pieces." The two frames look the same.

### For the owner to decide

These look deliberate, or are named as gaps, but could hurt a player.

- **Should work that a link replaces be kept somewhere?** Only that tab's Undo has it. After a reload or a look at another story it's gone, though the story is unprinted. A player who only wants to see where a friend is stuck has to put their own work at that risk, since the question shows just a count.
- **Should the work stay in the address until the question is answered?** It goes as the story opens. So a reload, a bookmark or passing the address on to another browser gives the empty puzzle, without a word.
- **Should a link survive a stray last character?** With `.`, `)`, `/` or a space after it, all its work is there, but it's called damaged. One that's cut before the end of `&work` opens the empty puzzle, and isn't called damaged.
- **Should the page say when its saved drafts can't be read?** I cut three characters off "drafts" by hand, and the story opened with an empty frame and no warning. The next move put the old text under "drafts.unread", which the page never offers. I found no way for the page to cause this itself.

### What I tried

I used the built site in Chromium, with a mouse, keys and emulated touch.

- **Links.** 22 odd or mangled addresses, with bad escapes, emoji, 9,000 extra characters, repeated names and the last story number. None broke the page. I also tried a double click and keys in the question, plain HTTP, and a clipboard that refuses.
- **Random play.** About 2,000 drags, taps and keys across the four editions. Each of 22 links from that play gave a fresh browser the same pieces and notes.
- **Keeping work.** Two tabs, Back over later moves, and full storage, where the page says that it can't save.
- **The 390 by 800 phone.** 1,000 stories with the pencil on and a hint, and every hint of 300 stories. None scrolled. The slowest story opened in under half a second.
- **Hints.** They solved all 300 of those stories, and Late Final No. 619 with an N set early. In a test of the rules, they also solved 984 frames that had right pieces set at random, and none of those 27,301 hints fell back on the solver.

I didn't try another browser, a real phone or a screen reader.
