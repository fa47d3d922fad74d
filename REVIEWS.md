# Reviews

## 2027-01-08, at f9c0842

Three bugs, all in how riders are put in camps. I found none in takedowns, stages, access or storage.

**Tried on the built server:**
- Takedowns against duplicates, the 2,000, closing and publishing. A repeated post before and after a restart.
- Strangers, riders and a dismissed planner on planners' routes. Odd text, names, cursors and closing times.
- Eight voters and two planners at once, with a kill or a SIGTERM, and then publishing. Every accepted vote was kept, and the tallies matched the riders' own votes.
- 2,100 posts racing for the 2,000 places, and a consultation of that size with 120,000 votes, through to publishing and a restart.
- Sixteen consultations of 300 noisy riders who follow the feed. Each found its two camps, and had no false common ground.

I also gave the search 9,000 random sets of blocs, and up to a million votes, through a caller that isn't committed. None panicked. I didn't try a full disk, a clock that's set back, or an earlier release's data.

### Bugs

Each input is a fresh consultation, whose statements are S1, S2 and so on, and their author doesn't vote. A ballot has a letter for each statement: `a` agree, `d` disagree, `p` pass, `-` unseen. Each was seen on the built server, in the up-to-date report, the front page and the published result.

**1. The only dispute is called common ground, if its opponents differ about something else.**
- *Input:* 100 × `aaaaaaa`, 9 × `daaaaaa`, 100 × `aaapppp`, 9 × `daapppp`.
- *Right answer:* S1 is a division, and isn't on the front page. It's the only statement that anyone disagrees with, and its sides have 200 and 18 riders, none a passer-by. NOTES.md says "The main dispute is reported as a division, even if the riders differ on just that statement, provided that each side has the riders that a camp needs."
- *What it did:* two camps of 109, no divisions, and S1 on the front page at 91.74%.
- *Also:* 72 × `aa`, 9 × `dd`, 4 × `ad` gives one camp, with S2 on the front page at 84.7% though 13 oppose it. With 72 × `aa`, 13 × `ad`, the same votes on S2 make it a division. So opponents lose their say by disagreeing with more.

**2. A group of under ten joins the camp that votes less like it, and changes the front page.**
- *Input:* 200 × `aaaaaaaaaa`, 5 × `ddaaaaaaaa`, 5 × `ddpaaaaaaa`, 5 × `aaaddaaaaa`. Without the last five, the camps are 200 and 10, and the front page has S4 to S10.
- *Right answer:* camps of 205 and 10, and the front page still has S4 to S10. README.md says "A group that falls short joins the camp that votes most like it." The five vote as the 200 do on eight statements, including both divisions, and as the ten do on only five or six.
- *What it did:* camps of 200 and 15. S3 became common ground at 66.66%, though only half of the ten agree with it. S4 and S5 left the front page, though all 200 and all ten agree with them.
- *Also:* 200 × `aaaaaaaaaa`, 6 × `aaapppaaaa`, 6 × `aaaaaapppa`. Each six matches the 200 on seven statements, and the other six on four. They were reported together as a camp of 12, and S4 to S9 left the front page, though nobody disagrees with anything.

**3. Passes hide the main dispute from the planners.**
- *Input:* 100 × `aaa`, 90 × `daa`, 100 × `paa`.
- *Right answer:* S1 is a division, by the same line of NOTES.md as in bug 1. Its sides have 100 and 90 riders.
- *What it did:* one camp of 290, which stands for and against nothing, and no divisions. So the published result doesn't mention S1 at all. With 99 × `paa`, S1 is a division.

### For the owner to decide

README.md or NOTES.md names each of the first seven. I tried them, and each could hurt a user.

1. **A home address that's noticed after publishing stays public.** The takedown gets 409 `published`. Should a takedown be allowed to blank the words in a published result?
2. **A statement that has duplicates can't be taken down in one step,** even if they're all taken down. It gets 409 `has_duplicates`, and stays public until each has been restored or moved. The ticket says 204.
3. **A few riders can empty the front page.** Beside 240 × `aaadddaaaa` and 160 × `dddaaaaaaa`, 10 × `ppppp-----` did it, and so did 5 × `pppppp--pp` with 30 × `------dd--`. Sign-up is open, so one person can be all ten.
4. **So can passers-by, through the quorum.** 150 × `adadaaaaaa`, 10 × `dadaaaaaaa` and 91 × `--dap-----` leave no common ground.
5. **Seventy opponents of 400 can be outvoted.** With 200 × `aaadddaaaa`, 40 × `aaadddaaad`, 130 × `dddaaaaaaa` and 30 × `dddaaaaaad`, S10 is common ground at 81.25%.
6. **A planner who knows when I voted can read my vote and my camp** from two reports. The log has the account behind each post and vote.
7. **A statement can look blank.** U+2800 alone is accepted, as NOTES.md's rule allows, and so is U+1D159.
8. **A statement's id says when it was posted,** to the microsecond, in its first 14 hex digits. So someone who learns later when I posted can find my statement in the public list. "What's hidden" doesn't say so.
9. **Two large recounts hold up every other consultation.** Behind two of 120,000 votes and twelve camps, one with a single statement took 12 s to be up to date, where README.md says about a second. The search alone took 110 s on a million votes with 30 camps.

## 2027-01-08, second review, at dfa180a

Four more bugs: three in how riders are put in camps, and one in the feed. The code hasn't changed since the first review, so its three are still open.

**Tried on the built server:**
- Data from three earlier releases (4c3b237, c816e0b, 8226ca0), each killed and then upgraded. Votes and a published result were kept, old duplicates were mended, and an old post's repeat hid its taken-down words. The old releases refuse the new data.
- 864,000 votes on 2,000 statements of the longest kind, in 36 camps, through to publishing and a kill. The recount caught up two minutes after the last vote, and each reply that I timed took under a second.
- 10,000 riders, with ten kills and SIGTERMs during a recount. The report came out the same.
- Closing times at the ends of the calendar, very long ids and cursors, and an idempotency key reused on other routes.

In simulations that aren't committed, I set the clock back around a recount, and filled the disk for 100 hours. Recounts still followed, and every write to the full disk got 507, even a takedown. I also gave the search thousands of sets of blocs, and 80 noisy populations, through a caller that isn't committed. None panicked. I didn't try restoring a backup, or running short of memory.

### Bugs

Inputs are written as in the first review. Each was seen on the built server with an up-to-date report, and 4 to 6 also in the front page and the published result.

**4. On a long route, some stops' riders are outvoted, though others just like them get a camp.**
- *Input:* 40 statements, and 20 stops of 30 riders. The first stop's riders disagree with S1 and S2, the second's with S3 and S4, and so on. Everyone agrees with all the rest.
- *Right answer:* 20 camps of 30, 40 divisions and an empty front page. NOTES.md asks that a camp have "a pattern of its own", and says that "the search stops at about 40 camps". README.md allows for missing "a small or faint one", but every stop is as large and as clear as those that were found. With 50 riders a stop, or four more statements that everyone agrees with, all 20 are found.
- *What it did:* 14 camps of 30, and one of 180 that stands against nothing. Twelve statements that a whole stop opposes were on the front page at 83.33%.
- *Also:* 25 stops of 40, with four more statements that everyone agrees with, put 14 such statements there. With 30 stops of 60, ten more statements, and one vote in twenty cast at random, there were 15 camps, one had 952 riders, and over 30 such statements were there.

**5. When passers-by are given a camp, a statement that a camp hasn't seen counts as one that it disagrees with.**
- *Input:* 200 × `aaaaaaaaaaa--`, 10 × `daaaaaaaaaaaa`, 61 × `app--------aa`.
- *Right answer:* camps of 261 and 10, with S1 a division and not on the front page. It's the only dispute, its sides have 200 and 10 riders who aren't passers-by, and the 61 side with the 200 on it. NOTES.md says that the main dispute is a division, and its rule 3 that an unseen statement never counts as a disagreement.
- *What it did:* camps of 200 and 71, no divisions, and S1 on the front page at 85.91%. The camps are the same if the 200 disagree with S12 and S13. They're 261 and 10 if the 200 agree with them.
- *Also:* 40 × `aaaaaaaaaaaaa`, 30 × `daaaaaaaaaaa-`, 61 × `dp----------a`. The 61 were put with the 40, whom they oppose on S1, so both camps were mostly against it and there was no division. Again that's what happens if the 30 disagree with S13, and not if they agree.

**6. Riders who haven't seen the only dispute hide it from the planners.**
- *Input:* 226 × `aaaaaaa-`, 25 × `aaaaaaaa`, 25 × `aaaaaaad`, as when S8 is posted late.
- *Right answer:* S8 is a division, by the same line of NOTES.md. Each side has 25 riders, and nobody is a passer-by or has passed.
- *What it did:* one camp of 276, and no divisions, so the published result doesn't mention S8. With 225 × `aaaaaaa-`, it's a division.

**7. A whole camp can be given another camp's feed.**
- *Input:* 40 × `aaaaaaaaa`, 10 × `daaaaaa--`, 11 × `dp-----aa`. The report has camps of 51 and 10, and S8 and S9 await only the ten's votes. Each of the ten then asks for `next`.
- *Right answer:* S8 and S9, with `is_judged_by_camp` false. SPEC.md says that each rider gets what their camp hasn't judged. NOTES.md allows another camp's feed for "a borderline rider", but these ten vote exactly alike, and are all of their camp.
- *What it did:* told all ten that their camp had judged both. With ten more statements that nobody had voted on, their first batch left out S8 and S9.
- *Also, with no passers-by:* of 270 statements, 400 riders agree with the first 260. Ten disagree with S1, agree with S2 to S250, and are a camp. All ten were offered S261 to S270, as the 400 would be, and not S251 to S260. With 100 fewer of the statements that everyone agrees with, they got their own camp's feed.

### For the owner to decide

README.md or NOTES.md has the rule behind each of these. I tried them, and each could hurt a user.

10. **Chance votes can empty the front page when riders really agree.** A thousand riders each voted on 25 of 200 statements, and agreed except for one vote in ten cast at random. As one camp, they'd have all 200 as common ground. But twelve happened to disagree with one statement, which made it the main dispute. They became a camp, planners got a division with a gap of 94.82%, and the front page was empty. Should a main dispute need a share of the riders?
11. **A hundred riders who vote only on what concerns them get no camp.** With 450 × `aaaaaaaaaaaaaa` and 100 × `dddaaa--------`, the hundred are passers-by, so there are no divisions, and S1 to S3 are common ground at 81.81%. One more vote each makes them a camp.
12. **Once half the voters only look in, none of them is a passer-by.** Beside 60 × `aaadddaaaa` and 40 × `dddaaaaaaa`, 100 × `pp--------` are a camp and empty the front page. With 99, it has S7 to S10.
13. **An author can post the same words again as soon as they're taken down,** up to their 20, and they're public at once. Planners can't stop that without closing the consultation.
14. **A clock that's set back reopens a consultation that a planner has closed.** In a simulation, a step of five minutes let a vote in after closing. A step of 30 s made the front page say `open` while votes got 409 `closed`.
15. **A recount can take a minute well short of a million votes.** With 10,000 riders whose views shade into each other, 200,000 votes on 30 statements took 68 s, and gave 27 camps and no common ground.
