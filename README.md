# Names We Both Like

A baby name chooser for two people and one screen. It's a web page with no server, and votes stay in the browser. It's written in Stet, whose pages are experimental, and has only been tried in Chromium.

1. **Vote in private.** A turn is twelve names, each shown with the surname. Say love, maybe, no or veto, by button or by key (L, M, N, V, and U to undo), or swipe for love and no. In your turn you can also add names, change any of your votes, and see what the page has learned of your taste.
2. **Reveal together.** After both turns, the names that you share are turned over, with the starter names' meanings.
3. **Hold a knockout.** Up to eight shared names meet two by two. Stop at the winner, or play another round.

```sh
stet run --watch    # serves the page
stet test
stet prove
stet release        # writes the site to site/dist
```

## The rules, and what's proved

These are proved of the session (site/src/rules/session.stet), for calls that return. The votes are private to that file, and the views get only what its `scene` gives them.

- **A name is shared only when both have said love or maybe.** The shared list has exactly those names, and a knockout's entrants and winner are among them.
- **A vetoed name never returns unless its vetoer relents.** It's on no card that's waiting, on no shared list and in no knockout. A person's votes change only in their own turn, when they vote on that name or undo its card.
- **Neither person's votes are shown in the other's turn.** Once the cards are dealt, the scene of a turn is the same however the partner has voted, and stays so after any vote or addition. Which cards are dealt does depend on the partner's votes, as the brief asks.
- **No single save in Settings puts one person's votes under the name that the other had.** A save is refused only for that, for an empty name or for two names alike, so votes play no part in it. A refused save changes nothing, and an accepted one changes only the details on the form.

It's also proved that Start over erases only after a question has been answered yes, and that reading a typed list loses no name: each is kept, or listed as folded into one that's kept, or listed as unreadable.

**Only tested:** which spellings count as one name, which the first three rules rest on; that the views draw what they're given; how a typed list is split and tidied, which text can be a name, that its kept names are all saved, and that its notes don't depend on the partner's votes; the curtain between turns; what's learned of a taste; that hands are full and well mixed; the order of the shared list and of the bouts; and saving. The starter list's origins and meanings are the commonly given ones, and weren't checked against a reference.

## Where the brief is silent

- **The curtain is on trust.** There's no password. It falls at each hand-over, on Hide, on a reload, and when the page is put away during a turn.
- **Once play has begun, the order of turns is fixed.** Settings only corrects what each person is called, and they keep their votes and their place. A save that would give either person the name that the other has now is refused whole, with the reason. Capitals and surrounding spaces don't count, but accents do. The rule has a limit, since the page can't always tell a corrected name from another person: it doesn't stop two people from trading names over several saves, or by other names, such as Sam to Joanna and Jo to Samuel. To change who goes first, start over.
- **A hand** has up to five names that the partner liked, two at random, and the rest chosen to suit both tastes, all shuffled. When fresh names run out, it's filled with more of the partner's likes, and then with starter names that they said no to.
- **Cards show no meanings,** since an added name has none and would stand out as the partner's.
- **A name that your partner has vetoed stays among your own votes,** and can even be added. Refusing or hiding it would show you their veto. It goes no further.
- **A vote covers every spelling.** Spellings are folded by the starter list and by rules of English sound, which can be wrong. The page says when a typed name will be folded into a starter name, one of your own, or an earlier one in the same list. In a list, the first spelling is kept, and the same spelling twice is one name, whatever its capitals. If you chose different spellings, the reveal shows both.
- **A veto teaches nothing about taste,** since it's usually about a person.
- **With more than eight shared names,** the last winner enters the knockout first, then new matches, then names that you both love.

## The code

site/src/rules has the rules, with no vars or views. state.stet saves the session and keeps the curtain, and views/ draws. Page tests are in site/src. Votes are saved under a starter name's first spelling, or an added name's sound, so changing either of those needs a migration.

The page uses Stet's look, icons, tabs, dialog, toasts, shortcuts, data_table and gestures. It leaves out:

- **combobox,** for adding names. Its suggestions would either offer a vetoed name, or give the veto away by omitting it.
- **toasts, within a turn,** since one could outlast the hand-over.
- **extra/undo,** whose history is separate from the session. Here Undo is one of the session's own steps, so the proofs cover it.
- **tooltips,** since the page is meant for a phone, and its hints are written out.
