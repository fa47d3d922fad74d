# Common Ground on Bus Routes

An HTTP service for consulting riders on a route change. Riders post short statements, and agree, disagree or pass on each other's. The service finds camps of riders who vote alike, ranks each statement by its support in the camp that likes it least, and gives the front page to the statements that every camp supports. Planners then close the consultation and publish its result.

## Running it

    stet build
    PLANNER_NAME=lead PLANNER_PASSWORD='a long password' tmp/main

That adds the lead planner on the first start. `HOST` and `PORT` default to 127.0.0.1 and 8080, and the data is saved in the folder `DATA`, or else in data/. In another shell:

    api=127.0.0.1:8080
    field() { python3 -c "import json, sys; print(json.load(sys.stdin)['$1'])"; }
    enter() { curl -s $api/$1 -d name=$2 -d 'password=a long password' | field token; }
    call() { token=$1; shift; curl -s -H "Authorization: Bearer $token" "$@"; }
    lead=$(enter login lead); ann=$(enter join ann); bo=$(enter join bo)

    route=$api/consultations/$(call $lead $api/consultations --json '{"title":"Route 12"}' | field id)
    id=$(call $ann $route/statements --json '{"text":"Every stop needs a shelter"}' | field id)
    call $bo $route/next
    call $bo -X PUT $route/statements/$id/vote --json '{"vote":"agree"}'
    call $lead $route/report
    curl -s $route

There are no camps, and so no common ground, until ten riders have voted.

## From opening to publishing

A consultation's `stage` is `open`, `closed` or `published`, and only planners change it. The list of consultations and the front page give the stage, and `closes_at` if there is one.

1. **Open it,** as above. Send a `closes_at` with the title, or set one later. It's an RFC 3339 time with an offset, and comes back in UTC.

       call $lead -X PUT $route/closing --json '{"closes_at":"2099-06-01T17:00:00+02:00"}'

2. **Let it close.** It does so at that instant, even if the server is down then. To close it now, send any time that has passed. That's saved as the time of your request, or changes nothing if it's already closed.

       call $lead -X PUT $route/closing --json '{"closes_at":"2020-01-01T00:00:00Z"}'

   Posts and votes now get 409 `closed`, and the feed is empty, but riders can still read their own votes. To reopen it with all its votes, set a future time, or remove the time with `DELETE $route/closing`.

3. **Check the report.** You can still screen out, restore, take down and put back statements, and the results follow. This is your last chance to take one down.

       call $lead $route/report

4. **Publish it.** This gets 409 `not_closed` while it's open, and 409 `counting` until the report `is_up_to_date`, so then try again. Publishing twice changes nothing.

       call $lead -X POST $route/publish
       curl -s $route/result

**Publishing is final.** Screening out, restoring, taking down, putting back, and setting or removing the closing time then get 409 `published`. The result, the front page and the report stay as they were published, even under a later release that would count differently.

The result gives everyone 404 `not_published` until then. It has:
- `title`, `closes_at` and `published_at`
- `voters`, the riders in all the camps, which is left out if there are no camps
- `statements`, the number that are live, and `unranked`, the number of those that await votes
- `camps`, `common_ground` and `divisions`, exactly as in the report

## Taking a statement down

A planner can take down an abusive statement, and put it back, until the result is published. Each gives 204, and repeating it changes nothing.

    call $lead -X PUT $route/statements/$id/takedown
    call $lead -X DELETE $route/statements/$id/takedown

It leaves the feed, the front page and the report's findings at once, and the next recount leaves out its votes. A vote on it gets 409 `taken_down`, though riders still see their earlier ones. It comes back with the same words and all its votes.

**Only planners can still read it,** in the report's `taken_down`, which has each `id` and `text`, oldest first. Not even its author can. It keeps its place in the public list, with `"taken_down": true` and no `text`. Its words stay in the data folder and its backups, and with anyone who had already read them.

- It still counts toward its author's 20 statements, but not the consultation's 2,000. Putting it back gets 409 if that would make more than 2,000 live.
- A duplicate can be taken down, and keeps its `duplicate_of`. Putting it back leaves it a duplicate, and restoring it leaves it taken down.
- **A statement that has duplicates gets 409 `has_duplicates`,** since a duplicate has to name a live original. If they're abusive too, take each one down and then restore it, which keeps it hidden. Otherwise restore them, or give them another original. Then take down the statement.

## Routes

`…` stands for `/consultations/:id`. The two lists take `limit` (up to 200) and `from`, which is the last page's `next`. An error is `{"error": code, "message": text}`.

| Route | Who | What it does |
|-|-|-|
| `POST /join`, `POST /login` | Anyone | Takes `name` and `password`, and returns a bearer `token` |
| `POST /logout` | Signed in | Ends the session |
| `PUT`, `DELETE /planners/:name` | Lead planner | Appoints or dismisses a planner |
| `GET /consultations` | Anyone | Lists them, newest first |
| `POST /consultations` | Planner | Opens one with a `title`, and perhaps a `closes_at` |
| `PUT`, `DELETE …/closing` | Planner | Sets `closes_at`, or removes it |
| `GET …` | Anyone | The front page: the `common_ground`, best supported first |
| `GET …/statements` | Anyone | Lists them, oldest first, with duplicates and takedowns marked |
| `POST …/statements` | Rider | Posts a `text` of up to 280 characters |
| `PUT`, `DELETE …/statements/:id/duplicate` | Planner | Screens it out as a duplicate `of` another, which also gets its duplicates, or restores it |
| `PUT`, `DELETE …/statements/:id/takedown` | Planner | Takes it down, or puts it back |
| `GET …/next?limit=10` | Rider | What to vote on, starting with what their camp hasn't judged |
| `PUT …/statements/:id/vote` | Rider | Casts or changes a `vote`: `agree`, `disagree` or `pass` |
| `GET …/my-votes` | Signed in | The caller's own votes |
| `GET …/report` | Planner | The `camps`, `common_ground`, `divisions`, full `ranking`, and what's `awaiting_votes` or `taken_down` |
| `POST …/publish` | Planner | Publishes the result of a closed consultation, for good |
| `GET …/result` | Anyone | The published result |
| `GET /healthz` | Anyone | Says that the server is up |

A statement is *live* unless it's a duplicate or taken down.

A *camp* needs ten riders, at least five of whom aren't passers-by. A *passer-by* has voted on fewer than seven live statements, and also on fewer than half as many as the median voter has. A voter is anyone with a vote on a live statement, a pass is a vote, and of two middle values the median is the lower. A group of any size that falls short joins the camp that votes most like it, or in a tie the larger, and its riders and votes count there. That goes by the votes that match less those that differ, and a statement that either hasn't seen is neither.

A camp normally has a pattern of its own, over several statements. But the *main dispute* is a division even if it's over just one, provided that each side has the riders that a camp needs. A side is everyone who agrees, or everyone who disagrees, whatever else they differ on. A group that falls short passes over a camp if joining it would undo that division.

**A side with under a twentieth of the voters gets a camp for a dispute over one statement only if that camp would have judged at least half of the live statements.** Otherwise that dispute isn't the main one. This keeps a few chance votes from emptying the front page, and doesn't touch a camp with a pattern of its own.

A camp has *judged* a statement once its `quorum` has voted on it: a tenth of the camp, but at least 5 and at most 30. `support_percent` is the share of votes that agree in the least keen camp. A *division* has one camp mostly for and another mostly against, and `gap_percent` is the distance between their support.

A statement is *common ground* if every camp has judged it, most of each camp's votes agree, and no camp bars it. A camp *bars* it if at least five of its votes on it disagree, and those are at least a fifth of them, passes included. A barred statement keeps its support and its place in the ranking, and being barred doesn't make it a division.

A camp `stands_for` up to three divisions that it has judged and on which most of its votes agree, and `stands_against` up to three on which most disagree. Those that most set it apart come first. For the first list, that's its support minus the highest in any other camp, and for the second, the lowest in any other camp minus its own. Only camps that have judged the statement are compared. A difference of zero or less still counts, and a tie goes to the older statement.

Votes are recounted in the background, and `is_up_to_date` is false until the results have caught up. That takes about a second. A million votes take from a few seconds, with two clear camps, to a minute or more with many or blurred ones. A release that changes the search recounts every unpublished consultation as it starts.

## Limits

- **Riders who leave can still hold up the front page.** Votes can't show who will come back. Ten riders who vote a little more than passers-by and then leave can be a camp that judges nothing else. So can a crowd of passers-by, if the search puts five other riders with them, who may just not have seen the same statements. Five are enough for a camp of any size. Passers-by also raise the quorum of the camp that they join: 91 of them beside ten other riders make it 11.
- **Opponents can still be outvoted,** if they cast under a fifth of their camp's votes on a statement, or there are fewer than five of them in it.
- **Sign-up is open.** Nothing checks that one person has only one account, and one address may make 600 an hour. Ten accounts can hold up the front page, and a hundred can use up a consultation's 2,000 statements. Planners can't remove an account.
- **Abuse that's noticed after publishing stays public,** since publishing is final.

### Where the search can be wrong

- **A camp can be missed** if it's small or faint, as when its riders differ on only two statements and many votes are random or unseen. Its riders can then be outvoted. Three stops of ten riders, who each oppose two of 80 statements, come out as two camps. The search also stops at about 40 camps, and any more share one.
- **Chance can still make a camp,** which holds up all that it hasn't judged. That takes a side with a twentieth of the voters, which is just ten riders among 200, or a few riders whose votes happen to look like a pattern.
- **A rider or a small group can be put in the wrong camp.** A rider whose votes say little goes to a larger camp. A group can be drawn to a camp that has seen more of what everyone agrees with, though it sides with another on what's disputed.
- **Only the main dispute is sure of a camp.** If 30 riders of 450 oppose just one statement, and 20 others just another, the second is common ground. So stops that each oppose only one statement can be outvoted, and so can a side that the rule of a twentieth leaves without a camp, even if its votes weren't chance.
- **The main dispute isn't always the largest.** It's chosen from the thirty with the largest minorities, and a smaller minority can come first if it stands apart on other statements too.
- **Passes can still hide the main dispute,** if the riders on neither side fall short of a camp, and their passes leave no room for two majorities. Beside ten riders on each side, that takes 19 passers-by.
- **A rider can get another camp's feed,** since it goes by the camp that's closest to their own votes, and favors a larger one. That can happen to every rider in a small camp: for example, if it differs on just one of hundreds of statements, or passers-by who vote like it have joined a larger one. They're then told that their camp has judged statements that it hasn't, and aren't offered those first, so the front page waits longer.

## What's hidden

Until a result is published, the public sees the titles, stages and closing times, the statements (without the words of any that are taken down), and the common ground with its support. **Publishing shows everyone part of what only planners saw:** how many riders voted, each camp's size and what it stands for and against, the divisions, and each camp's votes on the common ground and the divisions. Where a camp hasn't judged a division, that's just its number of votes. The full ranking, the list of what awaits votes, and the words of what's taken down stay with the planners.

Nobody else can tell which ballot is yours, or which statements you wrote, from what the service sends. If you and another rider had cast each other's votes, everyone else would get the same replies.

The totals aren't hidden, and they're live. So someone who knows from elsewhere just when you voted can compare the results before and after. A planner's two reports can differ by your vote alone, even among hundreds of riders, and then they show the vote and your camp. The front page's percentages and the feed's order give away less, but not nothing. Someone who knows your camp also knows your vote wherever that camp was unanimous, which a published result shows to anyone. The data folder has everyone's votes and statements by account. The log has the account id behind each post and vote, in order, so whoever reads it can match statements to accounts. Keep both from planners.

## What's proved, and what isn't

The proofs are for every input. They trust Stet's store, and say nothing of a call that panics. **They don't show that riders are put in the right camps,** so each rule about camps holds for whichever ones the search found.

**What any route or job can save:**
- Only you can cast or change your vote, and no vote is removed.
- Nobody votes on their own statement, on a duplicate or on one that's taken down, and planners don't post or vote.
- Nobody posts, votes or changes a vote once the closing time has come by the server's clock, or the result is published.
- No closing time is set in the past.
- A result is published only by a planner, when the consultation is closed and its recount is marked as up to date.
- A published result, front page and report are never changed or removed. Nor is that consultation's closing time, and no planner screens out, restores, takes down or puts back a statement in it.
- Only a planner opens a consultation, changes its closing time, or screens out, restores, takes down or puts back a statement. Nobody removes a statement, or alters its words or its author.
- Every new statement or title has a character that shows. Which characters those are is only tested.
- No change leaves a duplicate with an original that isn't live, unless an earlier release had left it so.
- Only a planner gives a duplicate another original. The one exception is the server, which mends those old duplicates as it starts.

These are also checked at each change. That sign-in gives the right caller and role is only tested, and so is which roles count as a planner's.

**From the stored votes to the camps:**
- A recount has one ballot for each rider who has voted on a live statement, with exactly that rider's votes on the live statements.
- Once ten riders have voted on live statements, each is in exactly one camp, and a camp's size and tallies are those of its own members. Before that there are no camps.
- If there are camps, a live statement's tallies add up to exactly the votes that were stored on it. So an unseen statement is never tallied as a disagreement.
- The same votes on the same statements give the same camps, whoever cast them and in whatever order.
- No saved camp has fewer than ten riders, and each camp of a recount has at least five who aren't passers-by.

Reading the votes, counting them and saving the count are each proved. That a recount follows every change, even after a crash, is only tested. So it's only tested that an up-to-date report, or a published result, counts every accepted vote.

**From the last saved recount to the replies** (or, once it's published, from the recount that it had then):
- The front page has a live statement if and only if there are camps, every one has judged it, most of each camp's votes agree, and no camp bars it.
- The report has the same common ground. Every live statement is either ranked or awaiting votes. It's a division if and only if, of the camps that have judged it, one is mostly for it and another mostly against.
- No list in the front page or the report has a statement twice, and each statement has its own words, support, gap and tallies. The ranking and the common ground are in order of support in the least keen camp, and the divisions in order of their widest gap.
- The report breaks down a camp's votes on a statement only once the camp has judged it, which takes at least five.
- A camp stands for or against only live divisions that it has judged, and on which most of its votes say so. Each list has the three with the largest differences, in that order, or all of them if there are fewer.
- The report's `taken_down` has just the statements that are taken down, once each and with their own words. They're nowhere else in the report, and not in the front page, the feed or the published result.
- The list of statements marks just those that are taken down, and leaves out their words.
- Publishing saves the front page and the report as they are at that moment, and a result with the report's camps, common ground and divisions. From then on the replies are just what was saved, and before then there's no result.
- The feed is empty unless the consultation is open. While it's open, it offers only other people's live statements that the rider hasn't voted on, and leaves one out only if the batch is full.
- The feed says rightly whether the rider's camp has judged each statement, and puts those that it hasn't first.
- Other riders' votes reach today's GET routes only through the recount, whether it's up to date, and what was published from it. That covers what the routes send, even a refusal, but not how long they take.

These are about the functions that make the replies. It's only tested that each route gives them the right caller, consultation and time, and sends their answer as the right percentages and JSON.

**Checked at each change, but not proved:** the two quotas of statements.

**Only tested:**
- That the camps found are good ones. The search is tested on planted camps, with up to 40 stops, and "Where the search can be wrong" gives its limits.
- That the main dispute is a division, and the rule for a side with under a twentieth of the voters.
- Which camp a group that falls short joins, and that an unseen statement doesn't count as a disagreement there.
- Placing a rider in a camp for their feed, the rest of the feed's order, and that it offers nothing twice.
- That the list of statements has all of them, oldest first, with the right `duplicate_of`.
- That a tie goes to the older statement, and that `taken_down` is oldest first.
- That screening out and restoring never put a statement back, and that taking down and putting back keep its `duplicate_of`.
- Who may call each route, and so that only planners get the report, with the words of what's taken down.
- That fair requests are accepted. Votes, screening, takedowns, stages and changes of role are compared with a plain model.
- Which refusal comes first, and which texts are RFC 3339 times.
- The result's title, times and three totals.
- That no route, whether it reads or writes, shows whose ballot is whose or who wrote a statement. Those tests have two camps, and find new routes by themselves.
- That no other reply, such as an error or the reply to a repeated post, has the words of a statement that's taken down.
- That votes survive crashes.
- That the server, as it starts, mends any duplicate that an earlier release left naming another duplicate, and recounts the camps that an earlier search found, unless they're published.

NOTES.md has the rules, and the choices that were made where SPEC.md is silent.
