# Common Ground on Bus Routes

This is an HTTP service for consulting riders on a route change. Riders post short statements, and agree, disagree or pass on each other's. The service finds camps of riders who vote alike, and gives the front page to the statements that every camp supports. Planners also see what divides the camps, and they publish the result at the end.

## Running a consultation

Build the server and start it. The first start adds the lead planner.

    stet build
    PLANNER_NAME=lead PLANNER_PASSWORD='a long password' tmp/main

It listens on 127.0.0.1:8080 and saves its data in data/, unless you set `HOST`, `PORT` or `DATA`. Run the rest in another shell, which needs curl and python3. These helpers sign people in and send their requests:

    api=127.0.0.1:8080
    field() { python3 -c "import json, sys; print(json.load(sys.stdin)['$1'])"; }
    enter() { curl -s $api/$1 -d name=$2 -d 'password=a long password' | field token; }
    call() { token=$1; shift; curl -s -H "Authorization: Bearer $token" "$@"; }
    post() { call $1 $route/statements --json "{\"text\":\"$2\"}" | field id; }
    vote() { call $1 -X PUT $route/statements/$2/vote --json "{\"vote\":\"$3\"}"; }

The planner opens a consultation, and a rider posts three statements.

    lead=$(enter login lead)
    route=$api/consultations/$(call $lead $api/consultations --json '{"title":"Route 12"}' | field id)
    ann=$(enter join ann)
    express=$(post $ann 'Run express')
    elm=$(post $ann 'Keep the Elm Street stop')
    shelters=$(post $ann 'Every stop needs a shelter')

Twelve riders want speed, ten want their stop, and they all want shelters.

    for n in $(seq 22); do
      rider=$(enter join rider$n)
      if [ $n -le 12 ]; then speed=agree stop=disagree; else speed=disagree stop=agree; fi
      vote $rider $express $speed; vote $rider $elm $stop; vote $rider $shelters agree
    done

The planner closes it by sending a time that has passed, waits for the votes to be counted, and publishes the result. **Publishing is final,** so this is the last chance to check the report and take down any abuse.

    call $lead -X PUT $route/closing --json '{"closes_at":"2020-01-01T00:00:00Z"}'
    while [ "$(call $lead $route/report | field is_up_to_date)" = False ]; do sleep 1; done
    call $lead -X POST $route/publish
    curl -s $route/result | python3 -m json.tool

The result has camps of 12 and 10 riders. Its common ground is "Every stop needs a shelter", and the other two statements are divisions.

## How it decides

- A statement is *live* unless a planner has screened it out as a duplicate or taken it down. Only live statements are counted.
- A *camp* needs ten riders, at least five of whom aren't passers-by. A group that falls short joins the camp that votes most like it.
- A *passer-by* has voted on fewer than seven live statements, and also on fewer than half as many as the median voter has.
- A camp has *judged* a statement once its *quorum* has voted on it. That's a tenth of the camp, but at least 5 and at most 30.
- A statement is *common ground* if every camp has judged it, most of each camp's votes agree, and no camp bars it. A camp *bars* it if at least five of its votes on it disagree, and those are at least a fifth of them.
- A statement's *support* is the share of votes that agree in the camp that likes it least, and the ranking goes by that.
- A *division* has one camp mostly for it and another mostly against.
- A camp normally has a pattern of its own, over several statements. But the sides of the *main dispute* get camps even if they differ on just one, so long as each has the riders that a camp needs.

NOTES.md has the exact rules, and the refusals and fields that aren't given here.

## Routes

`…` stands for `/consultations/:id`. The two lists and the feed take a `limit` of 1 to 200. The lists also take `from`, which is the last page's `next`. An error is `{"error": code, "message": text}`.

| Route | Who | What it does |
|-|-|-|
| `POST /join`, `POST /login` | Anyone | Takes `name` and `password`, and returns a bearer `token` |
| `POST /logout` | Signed in | Ends the session |
| `PUT`, `DELETE /planners/:name` | Lead planner | Appoints or dismisses a planner |
| `GET /consultations` | Anyone | Lists them, newest first |
| `POST /consultations` | Planner | Opens one with a `title` of up to 200 characters, and perhaps a `closes_at` |
| `PUT …/closing` | Planner | Sets `closes_at`, and reopens it if that's in the future |
| `DELETE …/closing` | Planner | Removes the closing time, and so reopens it |
| `GET …` | Anyone | Shows the front page, with the `common_ground`, best supported first |
| `GET …/statements` | Anyone | Lists them, oldest first, with duplicates and takedowns marked |
| `POST …/statements` | Rider | Posts a `text` of up to 280 characters |
| `PUT`, `DELETE …/statements/:id/duplicate` | Planner | Screens it out as a duplicate `of` another, or restores it |
| `PUT`, `DELETE …/statements/:id/takedown` | Planner | Takes it down, so that only planners can read it, or puts it back |
| `GET …/next?limit=10` | Rider | Offers a *feed* to vote on, starting with what their camp hasn't judged |
| `PUT …/statements/:id/vote` | Rider | Casts or changes a `vote`, which is `agree`, `disagree` or `pass` |
| `GET …/my-votes` | Signed in | Shows the caller's own votes |
| `GET …/report` | Planner | Shows the `camps`, `common_ground`, `divisions` and `ranking`, and what's `awaiting_votes` or `taken_down` |
| `POST …/publish` | Planner | Publishes the result of a closed consultation |
| `GET …/result` | Anyone | Shows the published result |
| `GET /healthz` | Anyone | Says that the server is up |

## Limits

### Size and speed

- A rider may post 20 statements in a consultation, counting any that aren't live, and it may have 2,000 live ones.
- Votes are recounted in the background, and `is_up_to_date` is false until that's done. It usually takes about a second. A million votes take a few seconds with two clear camps, and a minute or more with many or blurred ones.
- Only two recounts run at a time, so two large ones hold up every other consultation's.

### Abuse

- **Sign-up is open.** Nothing checks that one person has only one account, and one address may make 600 an hour. Ten accounts can hold up the front page, and a hundred can use up the 2,000 statements. Planners can't remove an account.
- **An author can post the same words again after a takedown,** and they're public at once.
- **A statement that has duplicates can't be taken down** until they've been restored or given another original.
- **Abuse that's noticed after publishing stays public.** Words that were taken down stay in the data folder and its backups, and with anyone who had read them.

### Riders who vote little

- **Riders who leave can hold up the front page.** Ten who vote a little more than passers-by can be a camp that judges nothing else. So can a crowd of passers-by of any size, if the search puts five other riders with them, who may just not have seen the same statements.
- **Passers-by raise the quorum of the camp that they join.** Beside ten other riders, 91 of them make it 11.
- **Once half of the voters only look in, none of them is a passer-by.** They can then be a camp, and empty the front page.
- **Many riders who vote only on what concerns them can all be passers-by, and get no camp.** If 100 vote on six statements and 450 on all fourteen, what the 100 oppose can be common ground.

### Where the camps can be wrong

- **Opponents can be outvoted,** if they cast under a fifth of their camp's votes on a statement, or there are fewer than five of them in it.
- **A small or faint camp can be missed,** as when its riders differ on only two statements and many votes are random or unseen. Three stops of ten riders, who each oppose two of 80 statements, come out as two camps. The search also stops at about 40 camps, and any more share one.
- **Chance can make a camp,** which holds up all that it hasn't judged. That takes a side with a twentieth of the voters, such as ten among 200, or a few riders whose votes happen to look like a pattern.
- **A rider or a small group can be put in the wrong camp.** A rider whose votes say little goes to a larger one. A group can be drawn to one that has seen more of what everyone agrees with, though it sides with another on what's disputed.
- **Only the main dispute gets a camp without a pattern,** so stops that each oppose only one statement can be outvoted. If 30 riders of 450 oppose just one statement, and 20 others just another, the second is common ground.
- **A side with under a twentieth of the voters can be outvoted,** even if its votes weren't chance. It gets a camp for one statement only if that camp would have judged at least half of the live statements.
- **The main dispute isn't always the largest.** It's chosen from the thirty with the largest minorities, and a smaller minority can come first if it stands apart on other statements too.
- **Passes can hide the main dispute,** if the riders on neither side fall short of a camp, and their passes leave no room for two majorities. Beside ten riders on each side, that takes 19 passers-by.
- **A rider can get another camp's feed,** since it goes by the camp that's closest to their votes, and favors a larger one. That can happen to a whole small camp, if it differs on just one of hundreds of statements, or passers-by who vote like it have joined a larger one. Its riders are then told that it has judged statements that it hasn't, and aren't offered those first, so the front page waits longer.

### Privacy

The public sees the titles, stages, closing times and statements, and the common ground with its support. Publishing adds the number of voters, each camp's size and what it stands for and against, the divisions, and each camp's votes on those and on the common ground. No reply says which ballot is yours or who wrote a statement, but there are ways to find out:

- **The totals are live,** so someone who knows when you voted can compare them before and after. A planner's two reports can show your vote and your camp, even among hundreds of riders. The front page's percentages and the feed's order give away less, but not nothing.
- **A statement's id shows when it was posted,** so someone who knows when you posted can find it.
- **Someone who knows your camp knows your vote wherever it was unanimous,** and a published result shows that to anyone.
- **The data folder and the log name accounts.** The folder has everyone's votes and statements, and the log has the account behind each post and vote, in order. Keep both from planners.

## What's proved, and what's only tested

`stet prove` checks the proofs, which hold for every input. They trust Stet's store, and say nothing of a call that panics. **They don't show that riders are put in the right camps,** so each rule about camps holds for whichever ones the search found.

**These are proved of all that any route or job can save:**
- Only you can cast or change your vote, and no vote is removed. Nobody votes on their own statement or on one that isn't live, and planners don't post or vote.
- Nobody posts or votes once the closing time has come by the server's clock, or the result is published. No closing time is set in the past.
- Only a planner opens a consultation, changes its closing time, or screens out, restores, takes down or puts back a statement. Nobody removes a statement, or alters its words or its author.
- A new statement or title has a character that shows.
- A duplicate names a live original, unless an earlier release left it otherwise. Only a planner gives it another, or the server as it mends those old ones.
- Only a planner publishes, and only when the consultation is closed and marked as up to date. What was published never changes, nor does the closing time or which statements are live.

**These are proved of a recount:**
- It has exactly the stored votes on the live statements, so an unseen statement is never tallied as a disagreement.
- There are no camps until ten riders have voted. Then each voter is in exactly one, whose size and tallies are its own members', and which has ten riders, five of whom aren't passers-by.
- The same votes give the same camps, whoever cast them and in whatever order.

**These are proved of the replies, given the last recount:**
- The front page and the report have just the common ground, in order of support. The report has just the divisions, sharpest first, and has every live statement as either ranked or awaiting votes. No list has a statement twice, and each has its own words and figures.
- A camp's votes on a statement are broken down only once it has judged it. It stands for or against only divisions on which most of its votes say so, and each list has the three that most set it apart, or all if there are fewer.
- The report's `taken_down` has just the statements that are taken down. They aren't in the rest of the report, the front page, the feed or the result, and the list of statements marks them and leaves out their words.
- Publishing saves the front page and the report as they are, and a result with the same camps, common ground and divisions. From then on the replies are what was saved, and before then there's no result.
- The feed is empty unless the consultation is open. It offers other people's live statements that the rider hasn't voted on, as many as fit, and rightly marks and puts first those that their camp hasn't judged.
- Other riders' votes reach a GET's reply only through the recount, whether it's up to date, and what was published from it. That doesn't cover how long the reply takes.

The two quotas of statements are checked at each change, but aren't proved.

**The rest is only tested,** by `stet test --scripts`:
- The search finds good camps, makes a division of the main dispute, and chooses the right camp for a group that falls short and for a rider's feed. An unseen statement doesn't count as a disagreement in those choices.
- Votes survive crashes, and a recount follows every change. So it's only tested that an up-to-date report or a published result counts every accepted vote.
- Sign-in gives the right caller and role, and each route admits the right callers, so that only planners get the report.
- Each route passes on the right caller, consultation and time, and sends the right percentages and JSON, including the result's title, times and totals.
- Fair requests are accepted, and refusals come in the right order. The right texts count as times, and the right characters as ones that show.
- The lists are complete and in order, a tie goes to the older statement, and the feed offers nothing twice. Screening and takedowns are undone separately.
- No route shows whose ballot is whose or who wrote a statement, and no error or repeated post has words that are taken down.
- An earlier release's data is mended and recounted as the server starts, apart from published results.
