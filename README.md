# Names We Both Like

This is a baby name chooser for two people who share one screen. You take turns to vote on names in private, and the page reveals only those that you both like. These then meet in two knockouts, one for a girl's name and one for a boy's.

It's a web page with no server, so the votes stay in your browser. It's written in Stet, whose pages are experimental, and it has only been tried in Chromium.

## Run it

```sh
stet run --watch      # serves the page, and prints its address
stet test --scripts   # needs Chromium and python3
stet prove
stet release          # writes the site to site/dist
```

## Play a round

A turn is twelve cards, each with a name and your surname. Say love, maybe, no or veto by button or by key (L, M, N, V, and U to undo), or swipe right for love and left for no. You can also add names, change your votes in My votes, and see what the page has learned in My taste.

This round skips the cards, so that it always ends the same way. A test in site/src/app.tests plays it too.

1. Enter Sam to go first, Jo to go second, and the surname Okafor. Press "Start the first round", and then "I’m Sam".
2. In Add names, type `Ada, Iris, Kathryn` and press "Add as love". Type `Otto` and press "Add as veto". Go back to Cards, and press "End turn".
3. Press "I’m Jo", add `Ada, Catherine, Otto` as loves, and end the turn.
4. Press "We’re both here". The reveal says "2 new names you both like", and shows Ada and Kathryn.
5. Press "Girls’ knockout", choose Ada, and press "Copy the shared list". The copy is this:

```text
For a girl: Ada Okafor

Girls
Ada Okafor
Kathryn Okafor (or spelled Catherine)
```

You can stop there, or play another round.

## The rules, and what's proved

A rule in **bold** is proved, and the others are only tested. The proofs have three gaps:

- They cover what the page is given to show. It's only tested that the page draws that, and passes on the name and the vote that were pressed.
- They follow one game from its start. Saving, reloading and opening an older or edited save are only tested.
- They take for granted which spellings are one name, and that's a guess, as [Limits](#limits) explains.

### The brief's three rules

- **The shared list has exactly the names to which you've both said love or maybe, in the spellings that you voted on. It says that you both love one only if you do.**
- **A vetoed name isn't dealt, shared or put in a knockout unless its vetoer relents. Your votes change only in your own turn, when you vote on that name or undo its card.**
- **Your partner's votes affect just two things in your turn: which cards you're dealt, and the "Shared" marks from the last reveal. Voting, adding a name and Undo tell you nothing more.** So a name that your partner has vetoed stays among your votes, and can even be added.

### Taking turns

- **Play goes from the first person to the second, to the reveal and any knockouts, and then to the next round. No turn or reveal is skipped or gone back to.** To change who goes first, start over.
- A curtain covers each turn and each reveal until someone presses "I’m Sam" or "We’re both here". There's no password. **A turn can be seen and played only once the curtain is lifted for that person in that round, and ending the turn lowers it. The reveal has to be uncovered before you can see it, change it or move on.** The curtain also falls on Hide, on a reload, when the page is put away in a turn, and when another tab saves.
- A hand is twelve different names, shuffled. Up to five are your partner's likes, two are random, and the rest suit both your tastes. When fresh names run out, it's filled with more of their likes, and then with starter names that they said no to. A veto teaches nothing about taste, since it's usually about a person.
- A turn shows no meanings, kinds or winners. An added name has no meaning, so it would stand out as your partner's.
- A card gets a vote only from its buttons, its keys or a swipe. A swipe is a drag by finger, by pen, or with the mouse's main button held throughout. It casts no vote if that button is let go while another is down, or if the browser's menu takes the release.
- **Undo takes back only a vote that was given on a card and hasn't been replaced in Add names or My votes. It puts that card on top, in the spelling that it was voted in.** It takes the latest such card, which offers the same spellings as before, and any that it passes over still count as done. It's disabled when there's none.
- **My votes marks a name "Shared" exactly when it was shared at the last reveal and you still say love or maybe. The count of marks has each name once, and the marks change no vote, hand, shared list or knockout.** A mark goes beside your own spelling, or under it if there's no room. The count is above the search box, unless it's zero. A search doesn't change it, and searching and sorting ignore the marks.

### Names and lists

- A vote covers every spelling of a name. **Two spellings are one name if they differ only in capitals, or have the same letters. So are two that the page hears as the same sound, if neither is on the starter list. Only that list can join two different sounds.** Working out a spelling's letters and English sound is only tested, as is that each listed spelling leads to its starter name.
- **A list is cut at every comma, semicolon, tab, line break, "&", "and" and "or", and nowhere else.** Those words count in any capitals, but only as words of their own, so Rock-and-Roll is one name. So is Or when it's a whole entry, as in "Or, Orla" or "Ada or Or".
- An entry loses one marker at its start (-, –, *, •, or digits and then "." or ")"), and then a final full stop if it's the only one left. What remains can have 24 characters.
- A name in lower case gets a capital at its start, and after each space, hyphen or full stop. One with three or more capitals and no small letters is tidied in the same way, so O'BRIEN becomes O'brien. Any other spelling is kept as it was typed or saved.
- A name has to be retyped if it has an invisible character or a styled letter, or mixes Latin, Greek and Cyrillic, since it could look like a vetoed name without counting as it. Styled letters are those such as ligatures and half-width kana, apart from five that Armenian, Thai and Lao are normally typed with.
- **Each entry that isn't blank is kept, or counted as a spelling of an earlier one, or refused. If any is refused, no vote changes. Otherwise every name in the list gets your vote, and no other vote changes.** The same spelling twice counts once, whatever its capitals.
- **Before a list is added, there's a note for each refused entry, each entry with a space, each spelling that's dropped for an earlier one, and each vote of yours that will be replaced. Another spelling of a starter name gets one too, unless it replaces a vote or a note already links it to the usual spelling.**

### The reveal and the knockouts

- The reveal turns over the new names, winners first and in no groups, with the starter names' meanings. Names that are side by side line up. The other lists and the copy are grouped under Girls, Boys and Either, with winners first in each group, and the copy begins with the winners' lines. If you chose different spellings, both are shown.
- Each shared name is for a girl, a boy or either, in all its spellings. It begins with the starter list's kind, or else as either, and hands are always dealt by the starter list's kinds. **A name's kind changes only when you change it at the reveal. That changes no vote and no other name, and lasts even if the name leaves the shared list and returns.**
- **A knockout has only shared names that fit it, by being of its kind or for either.** With fewer than two, a hint takes its button's place. You play one knockout at a time, in any order and as often as you like, and its bouts go in order, to the name that you pick. One name can win both. **Playing one never changes the other's winner, places or bracket.**
- **A knockout counts, for its winner and for who has played, exactly when it has a winner as you leave it for the list or the next round.** On a winner's screen, the list and the copy already count that winner, unless its knockout is hidden.
- **A knockout has up to eight places, which go to its last winner, then to names that have never played in one that counted, and then to the rest.** In each group, names that you both love go first, and the shared list's order breaks ties. The bracket is seeded with the last winner, then new names, and then those that you both love.
- **A name is crowned as a winner exactly when it's that knockout's latest winner, is shared and fits, and Settings doesn't hide the knockout.** So a name can lose its crown and get it back.
- On a winner's screen, "Back to the list" is the bold button while the list would offer the other knockout and show no winner for it. Otherwise the next round's button is.

### Settings

- Settings corrects what each person is called, and they keep their votes and their place. **A save is refused exactly when a name is empty, the two are alike, or either person would take the name that the other has now. So no single save puts one person's votes under the other's name.** The page gives the reason. Capitals and surrounding spaces don't count, but accents do.
- **A refused save changes nothing. An accepted one changes only the details on the form, except that a new choice of names to suggest deals the hand again if its turn has never been uncovered.** That hand suits the choice. Otherwise the choice begins with the next turn, even after Hide or a reload.
- Choosing "Girls’ names" or "Boys’ names" hides the other knockout, with its hint and its winner, in the copy too. **A hidden knockout can't be started,** though one that's under way can be played out. Every shared name is still listed, and switching back loses nothing.
- **Start over erases only after you've answered yes to a question.** It leaves no name or vote of a readable game anywhere in the browser's storage. A copy that an earlier version's Start over left behind goes too, as it does when the page opens with no game.

### Saving

- A save is checked each time it's read. It isn't opened if it has a vetoed name in a hand, or a knockout with a name that isn't shared or doesn't fit. Starting from the welcome screen never replaces a game that can be read.
- If a save fails, play goes on, under a warning that stays until a later save works. A reload before then loses what wasn't saved, which includes that a turn was uncovered.
- In a tab that has missed another's save, a press that would save only brings the tab up to date, with the curtain down. Start over is the exception, and still erases everything.
- A turn from an earlier version keeps its hand if its save doesn't say whether it was uncovered. If the save doesn't say where its votes were given, they can be changed in My votes, but not undone.
- A save from when there was one knockout keeps every vote, and opens at the reveal if it was made in a knockout. Its latest winner, even one still on its winner's screen, becomes the last winner of each knockout that it fits. Names that had played count as having played in both.

## Limits

- The sound rules miss some spellings. A veto on Muhammad, Catherine, Chloe or Phoebe doesn't stop Mohammad, Katharine, Cloe or Phœbe, if your partner adds it. Look-alikes that aren't refused get past too, such as an all-Cyrillic Мах for Max, or Kaʻiulani with an ʻokina for Ka'iulani.
- They also join a few names that differ, such as Mary and Marie, or Ellen and Elin. A like for each makes a match.
- A card can be a clue. One that isn't on the starter list, or is of a kind that Settings leaves out, is probably your partner's like.
- A space doesn't part names, because of Mary Jane. So a veto on "Ada Otto" or "Hugo Okafor" doesn't stop Ada, Otto or Hugo.
- The copied list can't be pasted back into Add names, since its headings and surnames are read as names.
- A list that's typed but not added is lost when the turn ends, and on a reload.
- Endings in My taste are a guess. Margot counts under -t, Margaux under -s and Dafne under -n.
- The starter list's origins and meanings are the commonly given ones, and weren't checked against a reference.
- Settings doesn't remember earlier names, so three saves (Sam to X, Jo to Sam, X to Jo) put Sam's votes under Jo's name. Nor can it tell a corrected name from another person, as in Sam to Joanna and Jo to Samuel.
- The page that had one knockout can't read today's saves. In a tab that was left open, it warns that it can't save, and overwrites nothing. If it's loaded again, as after a rollback, it offers a fresh start, which sets the game aside as unreadable.
- "Erase everything" leaves any copy that was set aside as unreadable, even after a rollback. The page never shows that copy, but it's the only way to recover those votes.

## The code

| In site/src | What's there |
|-|-|
| rules/ | The rules, their proofs and their tests, with no vars or views. Start at session.stet, whose parts are in session/. The proofs are for calls that return. |
| state.stet, state/ | What each press does, the saved session, and this tab's curtain. |
| views/ | The screens and their pieces. |
| *.tests | The page tests, by subject. Their shared steps are in playing.tests and saves.tests. |

site/test/swipes.py also tries the mouse's buttons in Chromium. In the code, a contest is the girls' or the boys' run of knockouts.

The votes are private to the session, and the page sees and plays a turn only through the curtain in rules/privacy.stet. The compiler refuses a call that goes around that, or a view that reads the storage.

Votes are saved under a starter name's first spelling, or an added name's sound. So changing either needs a migration, as does adding a starter name. A digest in rules/folding.tests pins those keys.

The page uses Stet's look, icons, tabs, dialog, menus, toasts, shortcuts, data_table and gestures. It leaves out four parts:

- A combobox in Add names would either suggest a vetoed name, or give the veto away by omitting it.
- A toast within a turn could outlast the hand-over.
- extra/undo keeps its history apart from the session, where the proofs wouldn't cover it.
- Tooltips don't suit a phone, so the hints are written out.
