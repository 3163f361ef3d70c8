# Reviews

Mended since: the first review's bug, the second's bugs 1 and 2, and the owner's items 3 and 9. In items 3 and 8, a name with a space now gets a note. The owner has accepted item 5.

## 2027-01-08, of 35e3fea

**Tried,** on the built page in Chromium: 36 rounds of random votes, Undo, changed votes and knockouts against a plain model, past the end of the starter list. Keys under dialogs, mouse drags, and double clicks and taps on Settings. About 80 pairs of spellings, names in five alphabets, odd lists, and 4,000 names pasted, shared and marked. Two tabs, full storage, a save cut short, and saves made by the page that had one knockout. The brief's three rules held, apart from the known gaps below.

### One bug, a small one

**Start over leaves both people's votes in the browser, if their save came from the page that had one knockout.**

- **Input.** On that page (1833eca), both love Ada and Wren, and Sam vetoes Otto. Ada wins the knockout, and they press "Play round 2". On today's page, Sam votes on one card, and then presses Settings, "Start over" and "Erase everything".
- **Right answer.** No vote is left. The question says "This erases both people's votes and your shared list", and README.md's only exception is a save that couldn't be read. This one was read.
- **What it did.** The welcome screen shows, but localStorage's `names-we-both-like.replaced` still has their names and both ballots, Sam's veto included, even after a reload. The page never shows it. Nothing is left if the old save had no knockout winner, or if the game began on today's page.

### For the owner to decide

README.md names or allows each of these, but they could hurt a user.

1. **A vetoed name returns in a common spelling.** Sam vetoes Muhammad, Zachary and Catherine, and Jo adds Mohammad, Zachery and Katharine. All three are in Sam's next hand.
2. **Different names count as one, with no warning when each person types one of them.** Sam loves Cian and Mary, and Jo loves Siân and Marie. The reveal has "Cian, or spelled Siân" and "Mary, or spelled Marie", each with "You both love it". And if Sam vetoes Cian, they can't share Siân unless Sam gives up that veto.
3. **A list with tabs, spaces or "or" between its names is one name.** Sam vetoes "Ada⇥Otto⇥Hugo", as a spreadsheet's row is pasted, and "Iris or Leo". There's no note, and the receipt reads "Saved as “Veto”: Ada Otto Hugo". Jo adds Ada and Leo, and Sam is dealt both.
4. **A card can give the partner's like away.** With "Girls’ names" in Settings, Sam loves Otto, and Jo is dealt it among names for a girl or either. It can only be Sam's, though Add names says that such names "look like any other".
5. **A name that's off the shared list is still marked and counted.** Sam vetoes Otto in round 2, and Jo's My votes still says "Shared" beside it. This is README.md's open question. It does keep the veto secret.
6. **Three saves in Settings show Sam's votes as Jo's.** After Sam to X, Jo to Sam and X to Jo, "Jo’s turn" lists Sam's veto.
7. **A list that's typed but not added is lost when the turn ends,** with no warning. README.md mentions only a reload.

## 2027-01-08, a second review, of b722bfa

**Tried,** on the released page in Chromium, where the first review didn't look. Swipes and pinches by emulated touch, the other mouse buttons, and double taps on Undo and the curtain at eight screen sizes. Spellings on cards, with Undo. Scrolling, sorting, searching and changing 200 votes by keyboard. Ctrl+Z in the partner's text box, composed Japanese, and kind menus for names in three other scripts. Back, a frozen tab, blocked storage, a save from the first version (b6ff235), an old tab and a rollback. Ten rounds of two set tastes, where hands were full, mixed, and leaned toward what both liked. The brief's three rules held, apart from the gaps in these reviews.

### Three bugs, all small

**1. After a right-click on a card, a plain click casts a vote.**

- **Input.** In a turn, right-click the name, and close the browser's menu. With no button held, move the mouse 120 pixels to the right, and click the card. I sent the right press with no release, since a menu that opens on the press takes the release, as on Linux and macOS. That was in headless Chromium, and not with a real menu.
- **Right answer.** No vote. README.md says that votes are given by button, key or swipe, and this is none of them.
- **What it did.** The card followed the mouse, and the click saved a love for Jasper. Moving left saved a no for Henry. A whole drag with the right or the middle button also votes.

**2. Undo brings a card back in a spelling that the voter had changed.**

- **Input.** On Catherine's card, Sam chooses Kathryn and presses Love. On the next, Caitlin, Sam chooses Katelyn and presses Maybe. Sam presses Undo twice.
- **Right answer.** Katelyn, and then Kathryn. Undo takes back the vote, and Sam hasn't changed the spelling. It's the spelling that the reveal and the copy show.
- **What it did.** Katelyn, and then Catherine. Undoing a whole hand kept only the last of five chosen spellings.

**3. My taste counts some starter names under an ending that they don't have.**

- **Input.** Sam adds Margot and Dafne as loves, and opens My taste. In another game, Sam adds Margaux. All three are spellings on the starter list.
- **Right answer.** Margot and Margaux under -o, and Dafne under -y/-ie/-i. The same screen says "Endings go by sound, not spelling".
- **What it did.** It counted Margot under -t, Margaux under -s and Dafne under -n.

### More for the owner to decide

8. **The copied list can't be pasted back.** In Add names, it's saved with no note as Girls, Ada Okafor, Iris Okafor, Boys and Otto Okafor, and Jo is dealt all five. A name with the surname is another name, so Sam can veto "Hugo Okafor" and still be dealt Hugo.
9. **A choice in Settings at the hand-over misses the turn that's about to begin.** On "Over to Sam", they choose "Girls’ names", under "New suggestions begin with the next turn". Sam is still dealt Arlo, Rhys, Omar, Mateo, Otto and Amir, none of which Jo had liked.
10. **A fresh start after a rollback hides the game for good.** README.md names this. If they start afresh on the page that had one knockout, today's page then opens that empty game. The real votes are only in localStorage's `names-we-both-like.unread`, where they stay even after "Erase everything". An old tab that's left open is safer than README.md says: it offered no fresh start, warned that it couldn't save, and overwrote nothing.
