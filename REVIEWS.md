# Reviews

## 2027-01-08, at f9c0842

Three bugs, all in how riders are put in camps. I found none in takedowns, stages, access or storage.

**Tried on the built server:**
- Takedowns against duplicates, the 2,000, closing and publishing. A repeated post before and after a restart.
- Strangers, riders and a dismissed planner on planners' routes. Odd text, names, cursors and closing times.
- Eight voters and two planners at once, with a kill or a SIGTERM, and then publishing. Every accepted vote was kept, and the tallies matched the riders' own votes.
- 2,100 posts racing for the 2,000 places, and a consultation of that size with 120,000 votes, through to publishing and a restart.
- Sixteen consultations of 300 noisy riders who follow the feed. Each found its two camps, and had no false common ground.

I also gave the search 9,000 random sets of blocs, and up to a million votes, through a caller that isn't committed. None panicked. I didn't try a full disk, a clock that's set back, or an earlier release's data.

### Bugs

Each input is a fresh consultation, whose statements are S1, S2 and so on, and their author doesn't vote. A ballot has a letter for each statement: `a` agree, `d` disagree, `p` pass, `-` unseen. Each was seen on the built server, in the up-to-date report, the front page and the published result.

**1. The only dispute is called common ground, if its opponents differ about something else.**
- *Input:* 100 × `aaaaaaa`, 9 × `daaaaaa`, 100 × `aaapppp`, 9 × `daapppp`.
- *Right answer:* S1 is a division, and isn't on the front page. It's the only statement that anyone disagrees with, and its sides have 200 and 18 riders, none a passer-by. NOTES.md says "The main dispute is reported as a division, even if the riders differ on just that statement, provided that each side has the riders that a camp needs."
- *What it did:* two camps of 109, no divisions, and S1 on the front page at 91.74%.
- *Also:* 72 × `aa`, 9 × `dd`, 4 × `ad` gives one camp, with S2 on the front page at 84.7% though 13 oppose it. With 72 × `aa`, 13 × `ad`, the same votes on S2 make it a division. So opponents lose their say by disagreeing with more.

**2. A group of under ten joins the camp that votes less like it, and changes the front page.**
- *Input:* 200 × `aaaaaaaaaa`, 5 × `ddaaaaaaaa`, 5 × `ddpaaaaaaa`, 5 × `aaaddaaaaa`. Without the last five, the camps are 200 and 10, and the front page has S4 to S10.
- *Right answer:* camps of 205 and 10, and the front page still has S4 to S10. README.md says "A group that falls short joins the camp that votes most like it." The five vote as the 200 do on eight statements, including both divisions, and as the ten do on only five or six.
- *What it did:* camps of 200 and 15. S3 became common ground at 66.66%, though only half of the ten agree with it. S4 and S5 left the front page, though all 200 and all ten agree with them.
- *Also:* 200 × `aaaaaaaaaa`, 6 × `aaapppaaaa`, 6 × `aaaaaapppa`. Each six matches the 200 on seven statements, and the other six on four. They were reported together as a camp of 12, and S4 to S9 left the front page, though nobody disagrees with anything.

**3. Passes hide the main dispute from the planners.**
- *Input:* 100 × `aaa`, 90 × `daa`, 100 × `paa`.
- *Right answer:* S1 is a division, by the same line of NOTES.md as in bug 1. Its sides have 100 and 90 riders.
- *What it did:* one camp of 290, which stands for and against nothing, and no divisions. So the published result doesn't mention S1 at all. With 99 × `paa`, S1 is a division.

### For the owner to decide

README.md or NOTES.md names each of the first seven. I tried them, and each could hurt a user.

1. **A home address that's noticed after publishing stays public.** The takedown gets 409 `published`. Should a takedown be allowed to blank the words in a published result?
2. **A statement that has duplicates can't be taken down in one step,** even if they're all taken down. It gets 409 `has_duplicates`, and stays public until each has been restored or moved. The ticket says 204.
3. **A few riders can empty the front page.** Beside 240 × `aaadddaaaa` and 160 × `dddaaaaaaa`, 10 × `ppppp-----` did it, and so did 5 × `pppppp--pp` with 30 × `------dd--`. Sign-up is open, so one person can be all ten.
4. **So can passers-by, through the quorum.** 150 × `adadaaaaaa`, 10 × `dadaaaaaaa` and 91 × `--dap-----` leave no common ground.
5. **Seventy opponents of 400 can be outvoted.** With 200 × `aaadddaaaa`, 40 × `aaadddaaad`, 130 × `dddaaaaaaa` and 30 × `dddaaaaaad`, S10 is common ground at 81.25%.
6. **A planner who knows when I voted can read my vote and my camp** from two reports. The log has the account behind each post and vote.
7. **A statement can look blank.** U+2800 alone is accepted, as NOTES.md's rule allows, and so is U+1D159.
8. **A statement's id says when it was posted,** to the microsecond, in its first 14 hex digits. So someone who learns later when I posted can find my statement in the public list. "What's hidden" doesn't say so.
9. **Two large recounts hold up every other consultation.** Behind two of 120,000 votes and twelve camps, one with a single statement took 12 s to be up to date, where README.md says about a second. The search alone took 110 s on a million votes with 30 camps.
