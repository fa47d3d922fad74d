# Notes

There are no open questions about the spec.

## Rules that must always hold
1. Nothing is called common ground unless enough people in my camp, and in every other, have voted on it, and most of them agree. Even then it isn't, if five or more in my camp disagree with it, and they cast at least a fifth of my camp's votes on it.
2. A statement is ranked by the camp that likes it least, however large the other camps are.
3. A statement that my camp or I haven't seen never counts as a disagreement, even when riders are given a camp.
4. The same votes always give the same camps, whoever cast them and in whatever order.
5. No reply to anyone else depends on which ballot is mine: if another rider and I had cast each other's votes, everyone else would be sent just the same. Nor does any depend on which statements I wrote. What my votes add to the totals isn't hidden, as README.md explains.
6. My vote counts once, even if I'm a passer-by. Only I can change it, and it isn't lost once it's accepted.
7. Nobody can change my statement's words. Only a planner can screen it out, take it down or put it back, and it comes back with all its votes.
8. A duplicate always names a live original, and no rider can change which. Only a planner can, or the server as it starts, where an earlier release left one naming another duplicate.
9. Nobody votes on their own statement, on a duplicate or on one that's taken down, and planners don't post or vote.
10. No camp is reported unless it has ten riders, at least five of whom aren't passers-by.
11. Only a planner closes, reopens or publishes a consultation, and closing is never backdated. Nobody posts or votes while it's closed, and its result counts every accepted vote on its live statements.
12. Once a result is published, nothing changes it, or the front page or the report. That includes a later release that would count differently.
13. My camp is said to stand for or against a statement only if it has judged it, and most of its votes say so.
14. While a statement is taken down, its words are sent to nobody but planners.
15. The main dispute is a division if each side has the riders that a camp needs. A side counts whole, whatever else its riders differ on. A side with under a twentieth of the voters gets a camp for a dispute over one statement only if that camp would have judged at least half of the live statements, and otherwise that dispute isn't the main one. The one exception is where the riders on neither side fall short of a camp, and their passes leave no room for two majorities.

## Other rules

### Camps
- A voter is anyone with a vote on a live statement. Each is in a camp, even with a single vote. Of two middle values, the median voter's is the lower.
- Camps belong to one consultation, and have no names that last from one recount to the next.
- A side of a dispute is everyone who agrees, or everyone who disagrees. The rule of a twentieth, in rule 15, doesn't touch a camp with a pattern of its own.
- Riders who passed on the main dispute, or haven't seen it, become a camp of their own if they'd leave a side without a majority or a quorum.
- A group of any size that falls short counts in the camp that it joins, with its riders and its votes. Likeness is the votes that match less those that differ, and a tie goes to the larger camp.
- A statement that the group or a camp hasn't seen shows neither likeness nor difference for that camp, and counts as usual for the others. Comparing camps only on what all have seen would let one that has seen very little win on a single vote.
- The group passes over a camp if joining it would undo the main dispute's division, since rule 15 comes first, and joins the next most alike. If no camp can take it whole, its riders are shared between the two sides.
- A group of under ten may join another that falls short, and make a camp with it, if more of their votes match than differ.
- A release that changes the search recounts every unpublished consultation as it starts.

### Findings
- A pass is a vote, and never a disagreement. It counts toward the quorum, and among the votes of which most have to agree, or a fifth have to disagree.
- A statement isn't ranked until every camp has judged it. Its `support_percent` is rounded down to a hundredth, and a tie goes to the older statement.
- A barred statement keeps its support and its place in the ranking, and being barred doesn't make it a division.
- A division's `gap_percent` is the widest distance in support between a camp that's for it and one that's against. Where a camp hasn't judged a statement, only its number of votes is shown.
- A camp `stands_for` up to three divisions and `stands_against` up to three, starting with those that most set it apart. For the first list, that's its support minus the highest in any other camp, and for the second, the lowest in any other camp minus its own. Only camps that have judged the statement are compared. A difference of zero or less still counts, and a tie goes to the older statement.
- A rider's feed goes by their votes now, so its camp may not be the one that counted them. After what that camp hasn't judged come the other statements that they haven't voted on. A rider with no camp gets the sharpest divisions first.

### Statements
- A new statement or title needs a letter, number, punctuation mark or symbol (Unicode categories L, N, P and S) that isn't a Default_Ignorable_Code_Point, or it gets the same 400 as an empty one. Accepted text is kept as it was sent. A blank that's already stored stays, and such a statement can be screened out and restored.
- A statement is live as soon as it's posted. What a planner posted or voted as a rider stands, and no account, statement or vote is ever deleted.
- A duplicate's votes aren't moved to the original. When an original is screened out too, its duplicates move to the statement that stays, and don't move back if it's restored.
- Taking down and putting back each give 204, and repeating either changes nothing. Putting back or restoring gets 409 if that would make more than 2,000 live.
- A statement that's taken down leaves the feed, the front page and the report's findings at once. It keeps its place in the public list, with `"taken_down": true` and no `text`. The report's `taken_down` has each one's `id` and `text`, oldest first, unless the report was published before there were takedowns (rule 12).
- A vote on it gets 409 `taken_down`, though riders still see their earlier ones. Naming it as an original gets 409 `bad_original`. If its author repeats the post under its `idempotency-key`, they get 201 with its entry in the list, which has no words.
- Being a duplicate and being taken down are done and undone separately, so neither changes the other.
- Taking down a statement that has duplicates gets 409 `has_duplicates`, by rule 8. A duplicate that's abusive too can be taken down and then restored, which keeps it hidden.

### Closing and publishing
- The list of consultations and the front page give the `stage`, which is `open`, `closed` or `published`, and `closes_at` if there is one.
- A closing time follows RFC 3339's grammar, so it has a `T`, seconds, and `Z` or an offset such as `+02:00`. It's kept to the microsecond, comes back in UTC, and takes effect as its millisecond begins, even if the server is down then.
- A time that has passed is saved as the time of the request, or changes nothing if the consultation is already closed.
- Whether the closing time has come goes by the server's clock. If that's set back past it, the consultation is open until it comes again, unless it's published.
- While it's closed, posts and votes get 409 `closed`, but riders can still read their own votes. Planners can still screen out, restore, take down and put back statements, and the results follow. Reopening keeps all its votes.
- Publishing gets 409 `not_closed` while it's open, and 409 `counting` until the report `is_up_to_date`. Publishing twice changes nothing. After it, screening out, restoring, taking down, putting back, and setting or removing the closing time get 409 `published`.
- The result gives everyone 404 `not_published` until then. It has the `title`, `closes_at` and `published_at`, and the report's `camps`, `common_ground` and `divisions`. Its `statements` counts those that are live, `unranked` those of them that await votes, and `voters` the riders in all the camps, unless there are no camps, when it's left out. The rest of the report stays with the planners.
- Refusals for sign-in, role, malformed input or an unknown id in the path come before a stage's refusal, and all others after it. So once a result is published, screening out gets `published` even if its `of` names no statement.
