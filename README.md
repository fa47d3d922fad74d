# Common Ground on Bus Routes

An HTTP service for consulting riders on a route change. Riders post short statements, and agree, disagree or pass on each other's. The service finds camps of riders who vote alike, ranks each statement by its support in the camp that likes it least, and gives the front page to the statements that every camp supports.

## Running it

    stet build
    PLANNER_NAME=lead PLANNER_PASSWORD='a long password' tmp/main

That adds the lead planner on the first start. `HOST` and `PORT` default to 127.0.0.1 and 8080, and the data is saved in the folder `DATA`, or else in data/. In another shell:

    api=127.0.0.1:8080
    field() { python3 -c "import json, sys; print(json.load(sys.stdin)['$1'])"; }
    enter() { curl -s $api/$1 -d name=$2 -d 'password=a long password' | field token; }
    call() { token=$1; shift; curl -s -H "Authorization: Bearer $token" "$@"; }
    lead=$(enter login lead); ann=$(enter join ann); bo=$(enter join bo)

    route=$api/consultations/$(call $lead $api/consultations --json '{"title":"Route 12"}' | field id)
    id=$(call $ann $route/statements --json '{"text":"Every stop needs a shelter"}' | field id)
    call $bo $route/next
    call $bo -X PUT $route/statements/$id/vote --json '{"vote":"agree"}'
    call $lead $route/report
    curl -s $route

There are no camps, and so no common ground, until ten riders have voted.

## Routes

`…` stands for `/consultations/:id`. The two lists take `limit` (up to 200) and `from`, which is the last page's `next`. An error is `{"error": code, "message": text}`.

| Route | Who | What it does |
|-|-|-|
| `POST /join`, `POST /login` | Anyone | Takes `name` and `password`, and returns a bearer `token` |
| `POST /logout` | Signed in | Ends the session |
| `PUT`, `DELETE /planners/:name` | Lead planner | Appoints or dismisses a planner |
| `GET /consultations` | Anyone | Lists them, newest first |
| `POST /consultations` | Planner | Opens one with a `title` |
| `GET …` | Anyone | The front page: the `common_ground`, best supported first |
| `GET …/statements` | Anyone | Lists them, oldest first, with duplicates marked |
| `POST …/statements` | Rider | Posts a `text` of up to 280 characters |
| `PUT`, `DELETE …/statements/:id/duplicate` | Planner | Screens it out as a duplicate `of` another, which also gets its duplicates, or restores it |
| `GET …/next?limit=10` | Rider | What to vote on, starting with what their camp hasn't judged |
| `PUT …/statements/:id/vote` | Rider | Casts or changes a `vote`: `agree`, `disagree` or `pass` |
| `GET …/my-votes` | Signed in | The caller's own votes |
| `GET …/report` | Planner | The `camps`, `common_ground`, `divisions`, full `ranking`, and what's `awaiting_votes` |
| `GET /healthz` | Anyone | Says that the server is up |

A *camp* needs ten riders, at least five of whom aren't passers-by. A *passer-by* has voted on fewer than seven live statements, and also on fewer than half as many as the median voter has. A voter is anyone with a vote on a live statement, a pass is a vote, and of two middle values the median is the lower. A group that falls short joins the camp that votes most like it, and its riders and votes count there.

A camp has *judged* a statement once its `quorum` has voted on it: a tenth of the camp, but at least 5 and at most 30. `support_percent` is the share of votes that agree in the least keen camp. A *division* has one camp mostly for and another mostly against, and `gap_percent` is the distance between their support.

A statement is *common ground* if every camp has judged it, most of each camp's votes agree, and no camp bars it. A camp *bars* it if at least five of its votes on it disagree, and those are at least a fifth of them, passes included. A barred statement keeps its support and its place in the ranking, and being barred doesn't make it a division.

Votes are recounted in the background, and `is_up_to_date` is false until the results have caught up. That takes about a second. A million votes take from a few seconds, with two clear camps, to a minute or more with many or blurred ones. A release that changes the search recounts every consultation as it starts.

## Limits

- **Riders who leave can still hold up the front page.** Votes can't show who will come back. Ten riders who vote a little more than passers-by and then leave can be a camp that judges nothing else. So can a crowd of passers-by, if the search puts five other riders with them, who may just not have seen the same statements. Passers-by also raise the quorum of the camp that they join: 91 of them beside ten other riders make it 11.
- **Opponents can still be outvoted,** if they cast under a fifth of their camp's votes on a statement, or there are fewer than five of them in it.
- **Sign-up is open.** Nothing checks that one person has only one account, and one address may make 600 an hour. Ten accounts can hold up the front page, and a hundred can use up a consultation's 2,000 statements. Planners can't remove an account or an abusive statement.

## What's hidden

Nobody else can tell which ballot is yours, or which statements you wrote, from what the service sends. If you and another rider had cast each other's votes, everyone else would get the same replies.

The totals aren't hidden, and they're live. So someone who knows from elsewhere just when you voted can compare the results before and after. A planner's two reports can differ by your vote alone, even among hundreds of riders, and then they show the vote and your camp. The front page's percentages and the feed's order give away less, but not nothing. Someone who knows your camp also knows your vote wherever that camp was unanimous. The data folder has everyone's votes and statements by account. The log has the account id behind each post and vote, in order, so whoever reads it can match statements to accounts. Keep both from planners.

## What's proved, and what isn't

The proofs are for every input. They trust Stet's store, and say nothing of a call that panics.

**What any route or job can save:**
- Only you can cast or change your vote, and no vote is removed.
- Nobody votes on their own statement or on a duplicate, and planners don't post or vote.
- Only a planner opens a consultation, or screens out or restores a statement. Nobody removes a statement, or alters its words or its author.
- Every new statement or title has a character that shows. Which characters those are is only tested.
- No change leaves a duplicate naming a statement that isn't live.
- Only a planner changes which original a duplicate names, apart from the server's mending of those whose original isn't live. The rules refuse that to anyone who is signed in, and package.stet lets only src/main.stet call it.

These are also checked at each change. They take the caller and the role from sign-in. That's only tested, and so is which roles count as a planner's.

**From the stored votes to the camps:**
- A recount has one ballot for each rider who has voted on a live statement, with exactly that rider's votes on the live statements.
- Once ten riders have voted, each is in exactly one camp, and a camp's size and tallies are those of its own members. Before that there are no camps.
- A statement's tallies add up to exactly the votes that were stored on it. So an unseen statement never counts as a disagreement.
- The same votes on the same statements give the same camps, whoever cast them and in whatever order.
- No saved camp has fewer than ten riders, and each camp of a recount has at least five who aren't passers-by.

The job that reads the votes, counts them and saves the count is proved a step at a time. That it runs those steps after every change, and after a crash, is only tested.

**From the last saved recount to the replies:**
- The front page has a live statement if and only if there are camps, every one has judged it, most of each camp's votes agree, and no camp bars it.
- The report has the same common ground. Every live statement is either ranked or awaiting votes, and it's a division if and only if one camp is mostly for it and another mostly against.
- No list has a statement twice, and each statement has its own words, support, gap and tallies. The ranking and the common ground are in order of support in the least keen camp, and the divisions in order of their widest gap.
- The report breaks down a camp's votes on a statement only once the camp has judged it, which takes at least five.
- The feed offers only other people's live statements that the rider hasn't voted on, and leaves one out only if the batch is full. Given a rider's camp, each is rightly marked as judged or not, and all that the camp hasn't judged comes before anything that it has.
- None of today's GET routes depends on anyone else's stored votes, except through the recount and whether it's up to date. That includes their refusals, but not their timing.

These stop at the record that a handler returns. That a handler passes the right caller and consultation, and the percentages and JSON that it sends, are only tested.

**Checked at each change, but not proved:** the two quotas of statements.

**Only tested:**
- That the camps found are good ones. Every proof above would hold for any way of grouping the riders that gives each camp its ten and its five. The search is tested on planted camps, and can miss a small or faint one, whose riders can then be outvoted.
- Which camp a group that falls short joins.
- Placing a rider in a camp for their feed, and the rest of the feed's order.
- That a tie goes to the older statement.
- Who may call each route, and that fair requests are accepted. Votes, screening and changes of role are compared with a plain model.
- That no route, whether it reads or writes, shows whose ballot is whose or who wrote a statement. Those tests have two camps, and find new routes by themselves.
- That votes survive crashes.
- That the server, as it starts, mends any duplicate that an earlier release left naming another duplicate, and recounts the camps that an earlier search found.

NOTES.md has the rules, and the choices that were made where SPEC.md is silent.
