# Names We Both Like

A baby name chooser for two people and one screen. It's a web page with no server, and votes stay in the browser. It's written in Stet, whose pages are experimental, and has only been tried in Chromium.

1. **Vote in private.** A turn is twelve names, each shown with the surname. Say love, maybe, no or veto, by button or by key (L, M, N, V, and U to undo), or swipe for love and no. In your turn you can also add names, change any of your votes, and see what the page has learned of your taste.
2. **Reveal together.** After both turns, the names that you share are turned over, with the starter names' meanings. Each is for a girl, a boy or either, and you can change which.
3. **Hold the knockouts.** There's one for girls' names and one for boys', and in each, up to eight shared names meet two by two. Stop at the winners, or play another round.

```sh
stet run --watch    # serves the page
stet test
stet prove
stet release        # writes the site to site/dist
```

## A question for the owner

**Is it right that the marks in My votes follow the last reveal?** Marks that kept up with both people's votes would break the brief's rule that neither's votes are shown in the other's turn. A mark that appeared would say that the partner likes a name, and one that vanished, that they'd turned it down. So a new match isn't marked until it's been revealed, and if Sam vetoes Otto in round 2, Jo's Otto stays marked until that round's reveal.

## The rules, and what's proved

The proofs are in site/src/rules, and are for calls that return. The votes are private to session.stet. The page sees and plays a turn only through the curtain in privacy.stet, and the compiler refuses a call that goes around it, or a view that reads the storage. No claim can say what a view draws.

### The brief's three rules

- **A name is shared only when both have said love or maybe.** The shared list has exactly those names, in the spellings that the two voted on, and marks one as loved by both only if it is. Each knockout's entrants and shown winner are among them.
- **A vetoed name never returns unless its vetoer relents.** It's on no card that's waiting, on no shared list and in no knockout. A person's votes change only in their own turn, when they vote on that name or undo its card.
- **Neither person's votes are shown in the other's turn.** Once the cards are dealt, the scene of a turn is the same however the partner has voted, and stays so after any vote, addition or Undo. The one thing that it takes from both is the list that they saw together at the last reveal, for the marks in My votes. Which cards are dealt does depend on the partner's votes, as the brief asks.

### What those rest on

- **The page is given a ballot only for the person who lifted the curtain,** in their turn and in that round. Only their votes can be cast or undone, and only their turn ended, which leaves the curtain down. The reveal has to be uncovered too, before it's shown, has a kind changed, or is left for a knockout or the next round. Only the two curtain screens can lift the curtain. Only tested: that their buttons lift it for the person they name, and that it falls on Hide, on a reload, when the page is put away and when another tab saves.
- **A name is marked in your votes exactly when it was shared at the last reveal and you still say love or maybe.** So one that you've said no to or vetoed never is. The list that's counted has each marked name once, and no others. Working it out only reads the session, so it changes no vote, hand, shared list or knockout. Only tested: that the word and the line are drawn from that list, and that a save keeps the last reveal.
- **Undo never changes a vote that was given in Add names or My votes.** It takes back only a vote that was given on a card and not replaced since, and puts that card on top. Only tested: that it's the latest such card, that those it passes over still count as done, that it's disabled with none, and that a reload changes none of this.
- **Play goes first person, second person, reveal, and then the next round.** It starts with the first person, no step skips a phase or goes back, and ending a turn or a round does move it on. A knockout comes only after the reveal. Starting over replaces the session, and is outside this proof, as is a save that's edited by hand.
- **A knockout's entrants, and the winner shown for it, are shared, unvetoed, and of its kind or either.** A name is crowned exactly when it's that knockout's latest winner, meets those conditions, and isn't hidden by Settings. A hidden knockout can't be started. Only tested: the kind that a name begins with.
- **Playing one knockout never changes the other's winner, places or bracket.** Those depend only on the votes, the kinds, which names are new, and its own finished knockouts.
- **In each knockout, apart from its last winner, no name that has played there takes a place while a fitting shared name that hasn't is left out.** The last winner has a place if it's still shared and fits. A knockout gives a new last winner, and counts its names as having played, exactly when it's left with a winner. Only tested: the order within each group.
- **A kind changes only at the reveal, for the one shared name that was chosen.** That changes no vote, and no other step of play undoes it.
- **Spellings fold by their letters and their sound.** Two spellings are one name if they're the same in lower case, or have the same letters, or have the same sound and neither is on the starter list. A name from outside that list never covers a spelling with another sound. Only tested: working out a spelling's letters and sound, and that each listed spelling leads to its starter name. Those tests try every listed spelling, every name that a set of syllables makes, and generated capitals, accents and punctuation.
- **A typed list loses no name.** It's cut at every comma, semicolon, line break, "&" and word "and", and nowhere else. Each entry that isn't blank is kept, or folded into the first spelling of its name, or unreadable. Each fold, unreadable entry, vote to be replaced and other spelling of a starter name gets a note, though a name gets just one of the last two. Where the starter's usual spelling is the one dropped, the fold's note stands in for the last, so no two read as opposites. If nothing is unreadable, adding the list gives the vote to every name in it and changes no other vote. Otherwise no vote changes. Only tested: which words count as "and", what's dropped as a list marker or a full stop, which text can be a name, how it's tidied, and how the notes are worded and drawn.
- **No single save in Settings puts one person's votes under the name that the other had.** A save is refused only for that, for an empty name or for two names alike, so votes play no part in it. A refused save changes nothing, and an accepted one changes only the details on the form.
- **Start over erases only after a question has been answered yes.** Only tested: that starting from the welcome screen never replaces a session that can be read.

**Checked at run time:** a saved session isn't opened if it has a vetoed name waiting in a hand, or a knockout with a name that isn't shared or doesn't fit.

**Also only tested:** that the views draw what they're given, and pass on the name and the vote that were pressed; what's learned of a taste; that hands are full, well mixed and without repeats; the order of the shared list and its groups, and the copy's text; what an older save opens as; which button is bold on a winner's screen; that names side by side line up, and that the marks fit a phone; that a knockout starts, and that its bouts go in order and to the name that's picked; keeping the session in the browser, and the warning when that fails; and that a tab which has missed a save changes nothing. The starter list's origins and meanings are the commonly given ones, and weren't checked against a reference.

## Where the brief is silent

- **The curtain is on trust.** There's no password. It falls at each hand-over, on Hide, on a reload, and when the page is put away during a turn.
- **Once play has begun, the order of turns is fixed.** Settings only corrects what each person is called, and they keep their votes and their place. A save that would give either person the name that the other has now is refused whole, with the reason. Capitals and surrounding spaces don't count, but accents do. To change who goes first, start over.
- **A hand** has up to five names that the partner liked, two at random, and the rest chosen to suit both tastes, all shuffled. When fresh names run out, it's filled with more of the partner's likes, and then with starter names that they said no to.
- **Cards show no meanings,** since an added name has none and would stand out as the partner's.
- **A name that your partner has vetoed stays among your own votes,** and can even be added. Refusing or hiding it would show you their veto. It goes no further.
- **A vote covers every spelling.** Spellings are folded by the starter list and by rules of English sound, which can be wrong. The page says when a typed name will be folded into a starter name, one of your own, or an earlier one in the same list. In a list, the first spelling is kept, and the same spelling twice is one name, whatever its capitals. If you chose different spellings, the reveal and the copied list show both.
- **A list can be typed or pasted as people write it.** "&", and "and" as a word of its own in any capitals, part names as a comma does. Rock-and-Roll is one name. One marker at the start of an entry is dropped (-, –, *, •, or digits and then "." or ")"), and then a final full stop if it's the only one left. What remains is skipped if it's blank, and can have 24 characters. A name in lower case is capitalized after each space or hyphen, and one with three or more capitals and no small letters is tidied in the same way, so O'BRIEN becomes O'brien. Mixed capitals, and spellings already saved, stay as they are.
- **A name can't have an invisible character or a styled letter, or mix Latin, Greek and Cyrillic,** since it would look like a vetoed name without counting as it. The page asks for it to be retyped. A styled letter is one such as a ligature or a half-width kana, apart from five that Armenian, Thai and Lao are normally typed with. Other look-alikes still make a different name.
- **If a save fails, play goes on,** under a warning that stays until a later save works. A reload before then loses what wasn't saved.
- **In a tab that has missed another's save,** a press that would save only brings it up to date, with the curtain down. Start over still erases everything.
- **In a turn that an earlier version saved, the cards already done can't be undone,** since that save doesn't say where their votes were given. My votes can still change them.
- **A veto teaches nothing about taste,** since it's usually about a person.

## A name for a girl and a name for a boy

- **Each shared name is for a girl, a boy or either.** A starter name begins with the starter list's kind, and any other as either. It can be changed only at the reveal. A change covers every spelling, changes no vote, and lasts even if the name leaves the shared list and returns. Turns show no kinds or winners, and hands are dealt by the starter list's kinds.
- **Each knockout draws on the shared names of its kind and those for either.** With fewer than two, a hint takes its button's place. They're played one at a time, in any order and as often as you like, and one name can win both.
- **A knockout is finished if it has a winner when you leave it,** for the list or the next round. Otherwise it counts for nothing.
- **Each knockout has its own eight places.** They go to its last winner, then to names that have never played in a finished one, and then to the rest. In each group, names that you both love go first, and the shared list's order breaks ties. The bracket is drawn in that order: its own last winner, new names, and then those you both love. The other knockout plays no part in any of this.
- **A winner is shown and crowned only while it's shared and its kind fits.** If it qualifies again before another has won that knockout, it's the winner again.
- **"Girls’ names" or "Boys’ names" in Settings hides the other knockout,** with its hint and its winner, in the copy too. Every shared name is still listed, and switching back loses nothing. A knockout that's under way can be played out.
- **The lists and the copy are grouped under Girls, Boys and Either,** with winners first in each group. The copy begins with the winners' lines. On a winner's screen, both already count that winner, unless its knockout is hidden. New names' cards aren't grouped, and have winners first too.
- **On a winner's screen, "Back to the list" is the bold button** while the list would offer the other knockout and show no winner for it. Otherwise the next round's is.
- **A save from when there was one knockout** keeps every vote. Its latest winner, even one still on its winner's screen, becomes the last winner of each knockout that its kind fits, and names that have played count as having played in both. If it was made in a knockout, it opens at the reveal.

## Shared names in My votes

- **A name is marked "Shared" if it was on the list at the last reveal, and you still say love or maybe to it.** That's in your own spelling, whatever its kind, its wins or Settings. Your no or veto takes the mark away at once, and changing back in that turn restores it. Nothing is marked in round 1. Where there's no room beside a name, the mark goes under it.
- **A line above the search box counts the marked names,** whatever is being searched for. With none, there's no line. Searching and sorting ignore the marks.

## Limits

- **The sound rules miss some spellings, and join a few that differ.** Someone who has vetoed Catherine, Chloe, Phoebe, Ka'iulani or Max is still dealt Katharine, Cloe, Phœbe, Kaʻiulani with an ʻokina, or an all-Cyrillic Мах, if their partner adds it. Ellen and Elin count as one name, so a like for each makes a match.
- **Settings doesn't remember earlier names.** Three saves (Sam to X, Jo to Sam, X to Jo) put Sam's votes under Jo's name. Nor can it tell a corrected name from another person, as in Sam to Joanna and Jo to Samuel.
- **The page that had one knockout can't read this one's saves.** In a tab left open since then, or after a rollback, it offers a fresh start. Reload instead.
- **A list that's typed but not yet added is lost on a reload.**
- **Start over leaves the copy of a save that couldn't be read.** That stays in the browser, where the page never shows it, and is the only way to recover those votes.

## The code

site/src/rules has the rules, with no vars or views. state.stet saves the session and keeps the curtain, and views/ draws. Page tests are in site/src. Votes are saved under a starter name's first spelling, or an added name's sound, so changing either of those needs a migration, as does adding a starter name. A digest in folding.tests pins the keys of the starter list and of about 2,000 made-up names. In the code, a contest is the girls' or the boys' run of knockouts. rules/old_saves.stet reads saves from when there was only one.

The page uses Stet's look, icons, tabs, dialog, menus, toasts, shortcuts, data_table and gestures. It leaves out:

- **combobox,** for adding names. Its suggestions would either offer a vetoed name, or give the veto away by omitting it.
- **toasts, within a turn,** since one could outlast the hand-over.
- **extra/undo,** whose history is separate from the session. Here Undo is one of the session's own steps, so the proofs cover it.
- **tooltips,** since the page is meant for a phone, and its hints are written out.
