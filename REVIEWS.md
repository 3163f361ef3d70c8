# Reviews

## 2027-01-08, of 35e3fea

**Tried,** on the built page in Chromium: 36 rounds of random votes, Undo, changed votes and knockouts against a plain model, past the end of the starter list. Keys under dialogs, mouse drags, and double clicks and taps on Settings. About 80 pairs of spellings, names in five alphabets, odd lists, and 4,000 names pasted, shared and marked. Two tabs, full storage, a save cut short, and saves made by the page that had one knockout. The brief's three rules held, apart from the known gaps below.

### One bug, a small one

**Start over leaves both people's votes in the browser, if their save came from the page that had one knockout.**

- **Input.** On that page (1833eca), both love Ada and Wren, and Sam vetoes Otto. Ada wins the knockout, and they press "Play round 2". On today's page, Sam votes on one card, and then presses Settings, "Start over" and "Erase everything".
- **Right answer.** No vote is left. The question says "This erases both people's votes and your shared list", and README.md's only exception is a save that couldn't be read. This one was read.
- **What it did.** The welcome screen shows, but localStorage's `names-we-both-like.replaced` still has their names and both ballots, Sam's veto included, even after a reload. The page never shows it. Nothing is left if the old save had no knockout winner, or if the game began on today's page.

### For the owner to decide

README.md names or allows each of these, but they could hurt a user.

1. **A vetoed name returns in a common spelling.** Sam vetoes Muhammad, Zachary and Catherine, and Jo adds Mohammad, Zachery and Katharine. All three are in Sam's next hand.
2. **Different names count as one, with no warning when each person types one of them.** Sam loves Cian and Mary, and Jo loves Siân and Marie. The reveal has "Cian, or spelled Siân" and "Mary, or spelled Marie", each with "You both love it". And if Sam vetoes Cian, they can't share Siân unless Sam gives up that veto.
3. **A list with tabs, spaces or "or" between its names is one name.** Sam vetoes "Ada⇥Otto⇥Hugo", as a spreadsheet's row is pasted, and "Iris or Leo". There's no note, and the receipt reads "Saved as “Veto”: Ada Otto Hugo". Jo adds Ada and Leo, and Sam is dealt both.
4. **A card can give the partner's like away.** With "Girls’ names" in Settings, Sam loves Otto, and Jo is dealt it among names for a girl or either. It can only be Sam's, though Add names says that such names "look like any other".
5. **A name that's off the shared list is still marked and counted.** Sam vetoes Otto in round 2, and Jo's My votes still says "Shared" beside it. This is README.md's open question. It does keep the veto secret.
6. **Three saves in Settings show Sam's votes as Jo's.** After Sam to X, Jo to Sam and X to Jo, "Jo’s turn" lists Sam's veto.
7. **A list that's typed but not added is lost when the turn ends,** with no warning. README.md mentions only a reload.
