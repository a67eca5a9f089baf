# Reviews

## 2027-01-07, of 19926d9
Keys are typed at 80 by 24, after Enter on the opening page. `^ v < >` are the arrows, `.` is Space and `t` is Tab.

**What I tried.** I played the built program on a terminal: bad, negative and extreme options, winning and carrying on, quitting from the notebook, shrinking the window, Ctrl-C, redirected output, and `p` twice over and with the sack. A throwaway player, from careful to nearly random, played about 2,000 whole weeks across all four. After each key it checked the screen, that the bags add up, that sales happen at the shop, that nobody jumps or walks through a wall, and that no errand drags on for five hours. There was no panic, and no fault in the sugar or the errands. In 400 more weeks I compared the map with people's moods, which found the one bug.

### Bugs
**1. A believer can be missing from the map for hours, with a calm person shown in their place.** It's a fault of the display alone, but the map is how she finds believers.
- Input: `--town 179`, then `zzz`, which is Monday 11:00.
- Right answer: Dot is on the map as `DO`. The notebook says that she's worried. README.md says "Believers are drawn in capitals", NOTES.md says "Everyone's mood shows on the map", and the sidebar says "Ask someone in CAPITALS who told them."
- What it did: the sidebar says "11 of 16 believe it", and the map has ten in capitals. Dot is nowhere on it, and nothing marks the spot that she shares. Pressing only Space, she's missing from 10:00 through 12:05.
- It can hide the last believer. In `--town 54`, type the keys below and then Space 83 times. It's Tuesday 17:15, and the sidebar says "1 of 16 believe it" and "Calm the rest before they shop", but nobody is in capitals. Dot is missing from 16:50 through 17:35.
  `asa<<<<^a^vvvvv>>>>>>>^^a^>>^^^avvvvvvvvva^^^^^^<<svvvvvv>>>>>>la^al^^^^^s<<<vv^^>>>>v.v`
- Pressing only Space, a calm person hid a believer for an hour or more in 16 of towns 1 to 200.

### For the owner to decide
These aren't counted as bugs, since an owner could have wanted each of them.
- **`p` ignores believers who aren't the messenger's friends.** This is the open question in NOTES.md. The ticket says "the nearest person who still believes the rumor", and SPEC.md keeps the retraction to friendships. In `--town 1880`, after the keys below, Mabel says "I've nobody to tell" while Jonah stands worried two steps from her, and the sidebar still offers `p`.
  `avvv>vvv>>>a^^^^^<<ala<a>>>>atalp^<<p`
- **A second `p` can cancel an errand without saying so.** In `--town 242`, the keys below send Dot to Mabel, calm Mabel with the sack, and press `p` again. Dot says only that she has nobody to tell, and gives up the errand, so Mabel can still be frightened again. Nothing on the screen shows who is already on an errand.
  `s^aslaat>>t>>>alavvv<<>vvv<<<a>>v>atla^<^s^^^^<<l<t<attlps>tv...^.<appv^>.<<.<<^vv.vv>vpptt>v<vlp>>p`
- **`n` on a closing page throws a won week away without asking,** though it opens the notebook on the street. In `--town 20`, type the keys below and then Enter, `n` and `q`. No "To carry on" line is left, so the month is lost unless she remembers the town and the bags. Ctrl-C leaves no line either.
  `asavvv^^^a<<<a>svvvvvv<<<<la>^^^>>>vvv>>>>>>>ala^^^^^<vv<<<<<a^^>alz`
- **One key's news can overflow its six rows, and can't be scrolled back.** It's rare. In `--town 1760`, the last step below never shows "Jonah is ready to name names", though the sidebar does say that he'll talk.
  `alavvv^<<<<^^<<<a>a>^^^^>>>>>>>>>>vvvvvavvvvv>>>^a^<^^^^<<<<sv>`
