# Names We Both Like

A baby name chooser for two people and one screen. It's a web page with no server, and votes stay in the browser. It's written in Stet, whose pages are experimental, and has only been tried in Chromium.

1. **Vote in private.** A turn is twelve names, each shown with the surname. Say love, maybe, no or veto, by button or by key (L, M, N, V, and U to undo), or swipe for love and no. In your turn you can also add names, change any of your votes, and see what the page has learned of your taste.
2. **Reveal together.** After both turns, the names that you share are turned over, with the starter names' meanings. Each is for a girl, a boy or either, and you can change which.
3. **Hold the knockouts.** There's one for girls' names and one for boys', and in each, up to eight shared names meet two by two. Stop at the winners, or play another round.

```sh
stet run --watch    # serves the page
stet test --scripts
stet prove
stet release        # writes the site to site/dist
```

## The rules, and what's proved

Each rule here is proved, except where it says otherwise. Three gaps apply to them all:

- **What's on the screen is only tested.** The proofs cover what the page is given to show. Tests check that it draws that, and passes on the name and the vote that were pressed.
- **Which spellings count as one name is a guess, and can be wrong.** So a veto on Muhammad doesn't stop Mohammad, and likes for Mary and Marie make a match. See Limits.
- **Saving and reloading are only tested.** The proofs follow one game from its start, and don't cover an older save or one that's edited by hand. A save is checked each time it's read, and isn't opened if it has a vetoed name in a hand, or a knockout with a name that isn't shared or is of the wrong kind.

### The brief's three rules

- **A name is shared only when both have said love or maybe.** The shared list has exactly those names, in the spellings that the two voted on. It says that you both love one only if you do.
- **A vetoed name never returns unless its vetoer relents.** It isn't dealt, shared or put in a knockout. Your votes change only in your own turn, when you vote on that name or undo its card.
- **Neither person's votes are shown in the other's turn.** Your partner's votes affect just two things in your turn: which cards you're dealt, as the brief asks, and the "Shared" marks, which come from the last reveal. Voting, adding a name and Undo tell you nothing more. The cards can still be a clue, since one that isn't on the starter list, or is of a kind that Settings leaves out, is probably your partner's. That their likes are mixed in among fresh names is only tested.

### Taking turns

The curtain is the screen that covers a turn or the reveal until someone presses "I’m Sam" or "We’re both here".

- **A turn can be seen and played only once the curtain is lifted for that person, in that round.** Ending the turn lowers it. The reveal also has to be uncovered before you can see it, change it or move on. Only tested: that each button lifts the curtain for the person it names, and that it falls on Hide, on a reload, when the page is put away in a turn, and when another tab saves.
- **Play goes first person, second person, reveal, and then the next round.** No step is skipped or gone back to, and knockouts come only after the reveal.
- **Undo never changes a vote that was given in Add names or My votes.** It takes back only a vote that was given on a card and hasn't been replaced, and puts that card on top, in the spelling that it was voted in. Only tested: that it's the latest such card, that it offers the same spellings as before, that those it passes over still count as done, and that it's disabled when there's none.
- **My votes marks a name exactly when it was shared at the last reveal and you still say love or maybe.** So a no or a veto is never marked. The count has each marked name once, and the marks change no vote, hand, shared list or knockout.
- **No single save in Settings puts one person's votes under the name that the other had.** Three saves can, as Limits explains. A save is refused only for that, for an empty name, or for two names alike, and then nothing changes. An accepted save changes only the details on the form, and a hand as the next rule says.
- **Once a turn has been uncovered, no save in Settings changes its cards.** Before that, a different choice of names to suggest deals its hand again, and nothing else in Settings does. Only tested: that the new hand suits the choice, and that uncovering a turn is saved.
- **Start over erases only after you've answered yes to a question.** Only tested: that it leaves no name or vote of a game that could be read anywhere in the browser's storage, and that starting from the welcome screen never replaces a game that can be read. The copy of a save that couldn't be read stays, as Limits explains.

### Knockouts

A name fits a knockout if it's of that kind, girl or boy, or is for either.

- **A knockout's names, and the winner shown for it, are shared and fit it.** A name has a crown exactly when it's that knockout's latest winner, is still shared and fits, and Settings doesn't hide the knockout. A hidden knockout can't be started.
- **Playing one knockout never changes the other's winner, places or bracket.**
- **The last winner keeps its place, and names that haven't played go in before those that have.** That's among the shared names that fit. A knockout counts, for its winner and for who has played, exactly when you leave it with a winner. Only tested: the order within each group, that a knockout starts, and that its bouts go in order and to the name that you pick.
- **A name's kind changes only when you change it at the reveal.** That changes no vote and no other name, and lasts until you change it again. Only tested: the kind that a name begins with.

### Typing names

- **Two spellings are one name if they differ only in capitals, or have the same letters.** So are two that the page hears as the same sound, if neither is on the starter list. Only that list can join two different sounds. Only tested: working out a spelling's letters and sound, and that each listed spelling leads to its starter name.
- **A typed list loses no entry.** It's cut at every comma, semicolon, tab, line break, "&" and word "and" or "or", and nowhere else. Each entry that isn't blank is kept, or counted as a spelling of an earlier one, or refused. Only tested: which words count as "and" or "or", when Or is kept as a name, which text can be a name, and how it's tidied, as by dropping a list marker.
- **A list is added whole or not at all.** If any entry is refused, no vote changes. Otherwise every name in it gets your vote, and no other vote changes.
- **Notes warn you before a list is added.** There's one for each refused entry, each entry with a space, each spelling that's dropped for an earlier one, and each vote of yours that will be replaced. Another spelling of a starter name gets one too, unless it replaces a vote or a note already links it to the usual spelling.

**Also only tested:** that a card gets a vote only from its buttons, its keys or a swipe; what's learned of a taste; that hands are full and have no repeats; the order of the shared list and its groups, and the copy's text; which button is bold on a winner's screen; that names side by side line up, and that the marks fit a phone; the warning when a save fails; and that a tab which has missed a save changes nothing. The starter list's origins and meanings are the commonly given ones, and weren't checked against a reference.

## Where the brief is silent

- **The curtain is on trust.** There's no password. It falls at each hand-over, on Hide, on a reload, and when the page is put away during a turn.
- **Once play has begun, the order of turns is fixed.** Settings only corrects what each person is called, and they keep their votes and their place. A save that would give either person the name that the other has now is refused whole, with the reason. Capitals and surrounding spaces don't count, but accents do. To change who goes first, start over.
- **A hand** has up to five names that the partner liked, two at random, and the rest chosen to suit both tastes, all shuffled. When fresh names run out, it's filled with more of the partner's likes, and then with starter names that they said no to.
- **A choice of names to suggest applies to a turn until it's first uncovered.** After that it begins with the following turn, even after Hide or a reload. A turn that was saved before the page kept track of this keeps its hand.
- **Cards show no meanings,** since an added name has none and would stand out as the partner's.
- **A name that your partner has vetoed stays among your own votes,** and can even be added. Refusing or hiding it would show you their veto. It goes no further.
- **A vote covers every spelling.** Spellings are folded by the starter list and by rules of English sound, which can be wrong. The page says when a typed name will be folded into a starter name, one of your own, or an earlier one in the same list. In a list, the first spelling is kept, and the same spelling twice is one name, whatever its capitals. If you chose different spellings, the reveal and the copied list show both.
- **A list can be typed or pasted as people write it.** A tab, "&", and "and" or "or" as a word of its own in any capitals, part names as a comma does. Rock-and-Roll is one name. So is Or when it's a whole entry, as in "Or, Orla" or "Ada or Or". One marker at the start of an entry is dropped (-, –, *, •, or digits and then "." or ")"), and then a final full stop if it's the only one left. What remains is skipped if it's blank, and can have 24 characters. A name in lower case is capitalized after each space, hyphen or full stop, and one with three or more capitals and no small letters is tidied in the same way, so O'BRIEN becomes O'brien. Mixed capitals, and spellings already saved, stay as they are.
- **A name can't have an invisible character or a styled letter, or mix Latin, Greek and Cyrillic,** since it would look like a vetoed name without counting as it. The page asks for it to be retyped. A styled letter is one such as a ligature or a half-width kana, apart from five that Armenian, Thai and Lao are normally typed with. Other look-alikes still make a different name.
- **A swipe is a drag by finger, by pen, or with the mouse's main button held throughout.** Nothing else drags a card. Letting go of that button while another is down puts the card back with no vote, and so does a release that the browser's menu takes.
- **If a save fails, play goes on,** under a warning that stays until a later save works. A reload before then loses what wasn't saved, which includes that a turn was uncovered.
- **In a tab that has missed another's save,** a press that would save only brings it up to date, with the curtain down. Start over still erases everything.
- **If an earlier version's Start over left a copy of the game,** that's removed when the page opens with no game, or else at the next Start over.
- **In a turn that an earlier version saved, the cards already done can't be undone,** since that save doesn't say where their votes were given. My votes can still change them.
- **A veto teaches nothing about taste,** since it's usually about a person.

## A name for a girl and a name for a boy

- **Each shared name is for a girl, a boy or either.** A starter name begins with the starter list's kind, and any other as either. It can be changed only at the reveal. A change covers every spelling, changes no vote, and lasts even if the name leaves the shared list and returns. Turns show no kinds or winners, and hands are dealt by the starter list's kinds.
- **Each knockout draws on the shared names of its kind and those for either.** With fewer than two, a hint takes its button's place. They're played one at a time, in any order and as often as you like, and one name can win both.
- **A knockout is finished if it has a winner when you leave it,** for the list or the next round. Otherwise it counts for nothing.
- **Each knockout has its own eight places.** They go to its last winner, then to names that have never played in a finished one, and then to the rest. In each group, names that you both love go first, and the shared list's order breaks ties. The bracket is drawn in that order: its own last winner, new names, and then those you both love. The other knockout plays no part in any of this.
- **A winner is shown and crowned only while it's shared and its kind fits.** If it qualifies again before another has won that knockout, it's the winner again.
- **"Girls’ names" or "Boys’ names" in Settings hides the other knockout,** with its hint and its winner, in the copy too. Every shared name is still listed, and switching back loses nothing. A knockout that's under way can be played out.
- **The lists and the copy are grouped under Girls, Boys and Either,** with winners first in each group. The copy begins with the winners' lines. On a winner's screen, both already count that winner, unless its knockout is hidden. New names' cards aren't grouped, and have winners first too.
- **On a winner's screen, "Back to the list" is the bold button** while the list would offer the other knockout and show no winner for it. Otherwise the next round's is.
- **A save from when there was one knockout** keeps every vote. Its latest winner, even one still on its winner's screen, becomes the last winner of each knockout that its kind fits, and names that have played count as having played in both. If it was made in a knockout, it opens at the reveal.

## Shared names in My votes

- **A name is marked "Shared" if it was on the list at the last reveal, and you still say love or maybe to it.** That's in your own spelling, whatever its kind, its wins or Settings. Your no or veto takes the mark away at once, and changing back in that turn restores it. Your partner's votes since that reveal don't change the marks, which would give them away. Nothing is marked in round 1. Where there's no room beside a name, the mark goes under it.
- **A line above the search box counts the marked names,** whatever is being searched for. With none, there's no line. Searching and sorting ignore the marks.

## Limits

- **The sound rules miss some spellings, and join a few that differ.** Someone who has vetoed Catherine, Chloe, Phoebe, Ka'iulani or Max is still dealt Katharine, Cloe, Phœbe, Kaʻiulani with an ʻokina, or an all-Cyrillic Мах, if their partner adds it. Ellen and Elin count as one name, so a like for each makes a match.
- **A space doesn't part names,** because of Mary Jane. So a veto on "Ada Otto" or "Hugo Okafor" doesn't stop Ada, Otto or Hugo. Such an entry gets a note, which doesn't stop it from being added.
- **Settings doesn't remember earlier names.** Three saves (Sam to X, Jo to Sam, X to Jo) put Sam's votes under Jo's name. Nor can it tell a corrected name from another person, as in Sam to Joanna and Jo to Samuel.
- **The page that had one knockout can't read this one's saves.** If it's loaded after a rollback, it offers a fresh start, which sets the game aside as unreadable. In a tab that was left open, it only warns that it can't save, and overwrites nothing.
- **Endings in My taste are a guess.** Margot counts under -t, Margaux under -s and Dafne under -n.
- **The copied list can't be pasted back into Add names,** since its headings and surnames are read as names.
- **A list that's typed but not added is lost** on a reload, and when the turn ends.
- **"Erase everything" leaves any copy that was set aside as unreadable,** even after a rollback. That stays in the browser, where the page never shows it, and is the only way to recover those votes.

## The code

site/src/rules has the rules and their proofs, with no vars or views. The proofs are for calls that return. The votes are private to session.stet, and the page sees and plays a turn only through the curtain in privacy.stet. The compiler refuses a call that goes around that, or a view that reads the storage. state.stet saves the session and keeps the curtain, and views/ draws. Page tests are in site/src, and site/test/swipes.py tries the mouse's buttons in Chromium. Votes are saved under a starter name's first spelling, or an added name's sound, so changing either of those needs a migration, as does adding a starter name. A digest in folding.tests pins the keys of the starter list and of about 2,000 made-up names. In the code, a contest is the girls' or the boys' run of knockouts. rules/old_saves.stet reads saves from when there was only one.

The page uses Stet's look, icons, tabs, dialog, menus, toasts, shortcuts, data_table and gestures. It leaves out:

- **combobox,** for adding names. Its suggestions would either offer a vetoed name, or give the veto away by omitting it.
- **toasts, within a turn,** since one could outlast the hand-over.
- **extra/undo,** whose history is separate from the session. Here Undo is one of the session's own steps, so the proofs cover it.
- **tooltips,** since the page is meant for a phone, and its hints are written out.
