# Notes

## Open questions
The spec leaves these open. Each has the answer that the program gives today.
- **How small is a tiny camp?** Fewer than 10 riders. They join the camps that vote most like them, so their votes still count.
- **How many votes are enough?** A tenth of the camp, but at least 5 and at most 30.
- **Is a pass a vote?** Yes. It counts toward "enough", and "most of them agree" means more than half of all the votes, passes included. A pass is never a disagreement.
- **What if there's only one camp?** It may hide an opposition that's too small to report, so a statement also needs fewer than 5 votes against it. Beside two or more camps, a tiny one has no such protection, and can be outvoted in the camp that it joins.
- **Who is a rider?** Anyone who signs up. Nothing checks that one person has only one account.

## Rules that must always hold
1. Nothing is called common ground unless enough people in my camp, and in every other, have voted on it, and most of them agree.
2. A statement is ranked by the camp that likes it least, however large the other camps are.
3. A statement that I haven't seen never counts as one that I disagree with.
4. The same votes always give the same camps, whoever cast them and in whatever order.
5. No tiny camp is reported by itself, and nobody else is shown which votes are mine.
6. My vote counts once, only I can change it, and it isn't lost once it's accepted.
7. Only a planner can screen out my statement, and nobody can change its words.
