# Reviews

## 2027-01-07, of 19926d9
Keys are typed at 80 by 24, after Enter on the opening page. `^ v < >` are the arrows, `.` is Space and `t` is Tab.

**What I tried.** I played the built program on a terminal: bad, negative and extreme options, winning and carrying on, quitting from the notebook, shrinking the window, Ctrl-C, redirected output, and `p` twice over and with the sack. A throwaway player, from careful to nearly random, played about 2,000 whole weeks across all four. After each key it checked the screen, that the bags add up, that sales happen at the shop, that nobody jumps or walks through a wall, and that no errand drags on for five hours. There was no panic, and no fault in the sugar or the errands. In 400 more weeks I compared the map with people's moods, which found the one bug.

### Bugs
**1. A believer can be missing from the map for hours, with a calm person shown in their place.** It's a fault of the display alone, but the map is how she finds believers.
- Input: `--town 179`, then `zzz`, which is Monday 11:00.
- Right answer: Dot is on the map as `DO`. The notebook says that she's worried. README.md says "Believers are drawn in capitals", NOTES.md says "Everyone's mood shows on the map", and the sidebar says "Ask someone in CAPITALS who told them."
- What it did: the sidebar says "11 of 16 believe it", and the map has ten in capitals. Dot is nowhere on it, and nothing marks the spot that she shares. Pressing only Space, she's missing from 10:00 through 12:05.
- It can hide the last believer. In `--town 54`, type the keys below and then Space 83 times. It's Tuesday 17:15, and the sidebar says "1 of 16 believe it" and "Calm the rest before they shop", but nobody is in capitals. Dot is missing from 16:50 through 17:35.
  `asa<<<<^a^vvvvv>>>>>>>^^a^>>^^^avvvvvvvvva^^^^^^<<svvvvvv>>>>>>la^al^^^^^s<<<vv^^>>>>v.v`
- Pressing only Space, a calm person hid a believer for an hour or more in 16 of towns 1 to 200.

### For the owner to decide
These aren't counted as bugs, since an owner could have wanted each of them.
- **`p` ignores believers who aren't the messenger's friends.** This is the open question in NOTES.md. The ticket says "the nearest person who still believes the rumor", and SPEC.md keeps the retraction to friendships. In `--town 1880`, after the keys below, Mabel says "I've nobody to tell" while Jonah stands worried two steps from her, and the sidebar still offers `p`.
  `avvv>vvv>>>a^^^^^<<ala<a>>>>atalp^<<p`
- **A second `p` can cancel an errand without saying so.** In `--town 242`, the keys below send Dot to Mabel, calm Mabel with the sack, and press `p` again. Dot says only that she has nobody to tell, and gives up the errand, so Mabel can still be frightened again. Nothing on the screen shows who is already on an errand.
  `s^aslaat>>t>>>alavvv<<>vvv<<<a>>v>atla^<^s^^^^<<l<t<attlps>tv...^.<appv^>.<<.<<^vv.vv>vpptt>v<vlp>>p`
- **`n` on a closing page throws a won week away without asking,** though it opens the notebook on the street. In `--town 20`, type the keys below and then Enter, `n` and `q`. No "To carry on" line is left, so the month is lost unless she remembers the town and the bags. Ctrl-C leaves no line either.
  `asavvv^^^a<<<a>svvvvvv<<<<la>^^^>>>vvv>>>>>>>ala^^^^^<vv<<<<<a^^>alz`
- **One key's news can overflow its six rows, and can't be scrolled back.** It's rare. In `--town 1760`, the last step below never shows "Jonah is ready to name names", though the sidebar does say that he'll talk.
  `alavvv^<<<<^^<<<a>a>^^^^>>>>>>>>>>vvvvvavvvvv>>>^a^<^^^^<<<<sv>`

## 2027-01-07, of 04c6cb1
A second review of the same code, which looks where the first didn't: at the words, the notebook, the family trees, how the retraction spreads by itself, and the terminal. Keys are written as above. The first review's findings are still open.

**What I tried.** A throwaway player played 4,000 whole weeks: towns 1 to 250, in all four weeks and four styles of play. I compared both trees on each closing page with the week's records (rows, parents, sources and times) and the notebook's sources with the first tellings, checked that someone who has held out talks just when the sidebar says so, and read through each kind of line that was said. On a terminal I tried Ctrl-Z and `fg`, SIGTERM, hanging up, pasted text, stray keys, `NO_COLOR` and other terminal types, a window of 200 by 60, resizing a scrolled closing page, replaying a week, and quitting in a negative town. There was no panic, and no fault in the trees, the notebook or the terminal. I found one bug, and repeated each input below in the built program.

### Bugs
**1. Someone who is set right can listen to a friend tell the rumor, and never mention the retraction.** The friend goes on believing it, and hoards.
- Input: `--town 136`, the keys below, and then Space 16 times, which is Monday 12:45. Olive has been set right, and the notebook lists Bert as her friend.
  `avvv<vv<^^^avvavv<^a^^^^vv>>>>>ala^al`
- Right answer: Olive sets Bert right when they talk, so he buys one bag. NOTES.md says "The original teller and the chatty seek out friends to pass the retraction on. Others mention it when they meet one." SPEC.md says that it "travels the same friendships".
- What it did: the news says `Bert, to Olive: "Don't spread it about, but the grocer is hiding sugar under his bed."` They stand together for a quarter of an hour, and Olive says nothing. Bert is still worried, and five Spaces later, at 13:10, he buys two bags.
- It happens to the original teller too, and can go on for hours. In `--town 226`, type the keys below, and Edgar says "I take it back, and I'll tell my friends so." Press Space 30 times, which is Monday 14:45. He has walked to his friend Bert's door, and stays within two steps of him until nightfall. They chat four times, each time about Bert's rumor, and on Tuesday morning Bert is still worried.
  `a>>>>>^av<<s>a>attta<<slavvv<<<<v<<a^^^^<^^^al`
- It's common. In 1,210 of the 4,000 weeks, a believer told the rumor to a friend who was already set right, and wasn't corrected. A calm friend's small talk goes unanswered in the same way, which leaves them free to take fright later. This may be part of the ticket's "People who are set right stand idle while a neighbor goes on hoarding."

### For the owner to decide
- **Mending that bug changes weeks in which `p` is never pressed,** which rule 14 in NOTES.md and the hundred recorded weeks forbid. Either that rule or "mention it when they meet one" has to give.
- **Someone stubborn promises a name that they don't have.** In `--town 36`, after `avv>svvl>p^^v^a`, Jonah says "Come back with a full sack, and I'll tell you who said there wasn't one." Nobody said so to him: the family tree has "Jonah saw Lil's basket". Rule 6 says that nobody lies about who told them, though the source that he gives in the end is true.
- **People who did believe it deny it over the ledger.** In `--town 20`, after the keys below, Ned has just owned up and taken it back. One more `l` gets "Very neat. I wasn't worried, you know." It may be meant as a joke.
  `asavvv^^^a<<<a>svvvvvv<<<<la>^^^>>>vvv>>>>>>>ala^^^^^<vv<<<<<a^^>al`
