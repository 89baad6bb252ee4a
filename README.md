# Lines of Hot Type

Someone has dropped the headline. Put its metal letters back in the frame, going only by their widths and by probes that name what they cross, and then print the front page.

- **Set a piece** by dragging it from its tray, or by choosing it and then its place. You can also type it, with 1 to 4 for the spaces.
- **Watch the tickets.** Each names what its probe crosses, in alphabetical order. It crosses letters off as you set them, and turns red at one that doesn't belong.
- **Hint** points out a wrong piece, or else explains one that's forced. **Print** prints whatever fills the frame, even a misprint.
- **There are four editions.** Morning, Evening and Late Final grow from three lines to five. Cipher swaps each letter for another of the same width, so that words are no help.
- Your work and your back issues are kept in the browser, including the 50 latest drafts of each edition. A story's link gives a friend the same puzzle.

It's written in Stet, whose pages are experimental. It has only been tried in Chromium.

    stet run --watch    # serves the page
    stet test           # runs the tests
    stet prove          # proves the claims
    stet release        # writes the site to site/dist

## The rules

1. Letters and spaces are one to four units wide.
2. Each line uses all its pieces once, and fills the frame exactly.
3. A probe names what it crosses, and not in which line. It names a space, but not its width.
4. The pieces and the probes allow just one answer, so no knowledge of words is needed.
5. Swapping two identical pieces is the same answer.

## What's proved

- Every line of every puzzle fills the frame, and no other order of the lines' pieces satisfies the probes. This is checked each time that a puzzle is made, by a search that's proved to miss no second answer. A puzzle that fails is thrown away.
- Lines are accepted exactly when each uses its own pieces once and every probe agrees.
- A ticket's list has just what its probe crosses, as many times, in sorted order.
- A tray starts with just its line's pieces. Setting or lifting one never loses or adds a piece, and disturbs only those that it lands on. Pieces never overlap or stick out.
- A line that's read from the frame is as wide as the frame, and has each piece where it was set.

Rules 1 and 5 are kept by the type of a piece, which is only a face and a width from 1 to 4.

## What's only tested

- That a puzzle is found for every story. The tests try about a hundred.
- That each can be solved one forced piece at a time, with no guessing, and that hints are right.
- That a frame can be printed once its trays are empty.
- Crossing letters off the tickets, the cipher, and the wording of headlines and articles.
- All that's drawn, and the mouse, touch, keys, undo, saving and links. Printing on real paper isn't tested.

## The code

In site/src, rules/ has the puzzle, the frame and the deduction, and news/ makes stories. Neither has vars or views. The page's state is at the top, and views/ draws it.

A story comes from its edition and number alone. So a change to the words or the generator changes what old links, drafts and back issues open. If two tabs are on the same story, the last move wins.

The page uses Stet's look, icons, dialog, tabs, toasts, tooltips, shortcuts, extra/undo, and the dragging from extra/sortable. It leaves out `Sortable` itself, since a sortable list closes up its gaps, and here a piece has to stand at a column before its neighbors are known.
