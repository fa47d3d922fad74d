# Notes

There are no open questions about the spec.

## Rules that must always hold
1. Nothing is called common ground unless enough people in my camp, and in every other, have voted on it, and most of them agree. Even then it isn't, if five or more in my camp disagree with it, and they cast at least a fifth of my camp's votes on it.
2. A statement is ranked by the camp that likes it least, however large the other camps are.
3. A statement that my camp or I haven't seen never counts as a disagreement, even when riders are given a camp.
4. The same votes always give the same camps, whoever cast them and in whatever order.
5. No reply to anyone else depends on which ballot is mine: if another rider and I had cast each other's votes, everyone else would be sent just the same. Nor does any depend on which statements I wrote. What my votes add to the totals isn't hidden, as README.md explains.
6. My vote counts once, even if I'm a passer-by. Only I can change it, and it isn't lost once it's accepted.
7. Nobody can change my statement's words. Only a planner can screen it out, take it down or put it back, and it comes back with all its votes.
8. A duplicate always names a live original, and no rider can change which. Only a planner can, or the server as it starts, where an earlier release left one naming another duplicate.
9. Nobody votes on their own statement, on a duplicate or on one that's taken down, and planners don't post or vote.
10. No camp is reported unless it has ten riders, at least five of whom aren't passers-by. Five are enough for a camp of any size.
11. Only a planner closes, reopens or publishes a consultation, and closing is never backdated. Nobody posts or votes while it's closed, and its result counts every accepted vote on its live statements.
12. Once a result is published, nothing changes it, or the front page or the report. That includes a later release that would count differently.
13. My camp is said to stand for or against a statement only if it has judged it, and most of its votes say so.
14. While a statement is taken down, its words are sent to nobody but planners.
15. The main dispute is a division if each side has the riders that a camp needs. A side counts whole, whatever else its riders differ on. A side with under a twentieth of the voters gets a camp for a dispute over one statement only if that camp would have judged at least half of the live statements, and otherwise that dispute isn't the main one. The one exception is where the riders on neither side fall short of a camp, and their passes leave no room for two majorities.

## Other rules
- A pass is a vote. It counts toward the quorum, and "most of them agree" means more than half of all the votes, passes included. A pass is never a disagreement.
- Everyone who has voted on a live statement is in a camp, even with a single vote. Camps belong to one consultation, and have no names that last from one recount to the next.
- A group that falls short passes over the camp most like it, if that camp would then lose its side of the main dispute, since rule 15 comes first. It joins the next most alike. If no camp can take it whole, its riders are shared between the two sides.
- When likeness is measured, a match on a statement counts toward a camp that has seen it, even if another camp hasn't. Comparing camps only on what both have seen would let one that has seen very little win on a single vote.
- A group of under ten may join another that falls short, and make a camp with it, if more of their votes match than differ.
- The main dispute may be over just one statement. A dispute counts for more if its minority is larger, or stands apart on other statements too. Any other camp needs a pattern of its own, and the search stops at about 40 camps.
- Riders who passed on the main dispute, or haven't seen it, become a camp of their own if they'd leave a side without a majority or a quorum.
- A statement isn't ranked until every camp has judged it. Support is rounded down to a hundredth of a percent, and a tie goes to the older statement.
- A new statement or title needs a letter, number, punctuation mark or symbol (Unicode categories L, N, P and S) that isn't a Default_Ignorable_Code_Point, or it gets the same 400 as an empty one. Accepted text is kept as it was sent. A blank that's already stored stays, and such a statement can be screened out and restored.
- A statement is live as soon as it's posted, and for as long as it's neither a duplicate nor taken down. Screening out and restoring never put it back, and putting it back never restores it.
- One that's taken down can't be named as an original, which gets 409 `bad_original`.
- If a rider repeats a post under its `idempotency-key` while the statement is taken down, they get 201 with its entry in the list, which has no words.
- A report that was published before there were takedowns has no `taken_down`, by rule 12.
- What a planner posted or voted as a rider stands.
- When an original is screened out too, its duplicates move to the statement that stays. They don't move back if it's restored.
- A duplicate's votes are neither counted nor moved to the original. They count again if it's restored.
- A rider's feed goes by the camp closest to their votes now, which may not be the one that counted them. After what that camp hasn't judged come the other statements that they haven't voted on. A rider with no camp gets the sharpest divisions first.
- A rider may post 20 statements in a consultation, counting any that aren't live, and it may have 2,000 live ones. A title has at most 200 characters.
- Refusals for sign-in, role, malformed input or an unknown id in the path come before a stage's refusal, and all others after it. So once a result is published, screening out gets `published` even if its `of` names no statement.
- A closing time follows RFC 3339's grammar, so it has a `T`, seconds, and `Z` or an offset such as `+02:00`. It's kept to the microsecond, and takes effect as its millisecond begins.
- Whether the closing time has come goes by the server's clock. If that's set back past it, the consultation is open until it comes again, unless it's published.
- Nothing is ever deleted: no account, statement or vote.
