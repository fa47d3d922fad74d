# Common Ground on Bus Routes

An HTTP service for consulting riders on a route change. Riders post short statements, and agree, disagree or pass on each other's. The service finds camps of riders who vote alike, ranks each statement by its support in the camp that likes it least, and gives the front page to the statements that every camp supports.

## Running it

    stet build
    PLANNER_NAME=lead PLANNER_PASSWORD='a long password' tmp/main

That adds the lead planner on the first start. `HOST` and `PORT` default to 127.0.0.1 and 8080, and the data is saved in the folder `DATA`, or else in data/. In another shell:

    api=127.0.0.1:8080
    field() { python3 -c "import json, sys; print(json.load(sys.stdin)['$1'])"; }
    enter() { curl -s $api/$1 -d name=$2 -d 'password=a long password' | field token; }
    call() { token=$1; shift; curl -s -H "Authorization: Bearer $token" "$@"; }
    lead=$(enter login lead); ann=$(enter join ann); bo=$(enter join bo)

    route=$api/consultations/$(call $lead $api/consultations --json '{"title":"Route 12"}' | field id)
    id=$(call $ann $route/statements --json '{"text":"Every stop needs a shelter"}' | field id)
    call $bo $route/next
    call $bo -X PUT $route/statements/$id/vote --json '{"vote":"agree"}'
    call $lead $route/report
    curl -s $route

There are no camps, and so no common ground, until ten riders have voted.

## Routes

`…` stands for `/consultations/:id`. The two lists take `limit` (up to 200) and `from`, which is the last page's `next`. An error is `{"error": code, "message": text}`.

| Route | Who | What it does |
|-|-|-|
| `POST /join`, `POST /login` | Anyone | Takes `name` and `password`, and returns a bearer `token` |
| `POST /logout` | Signed in | Ends the session |
| `PUT`, `DELETE /planners/:name` | Lead planner | Appoints or dismisses a planner |
| `GET /consultations` | Anyone | Lists them, newest first |
| `POST /consultations` | Planner | Opens one with a `title` |
| `GET …` | Anyone | The front page: the `common_ground`, best supported first |
| `GET …/statements` | Anyone | Lists them, oldest first, with duplicates marked |
| `POST …/statements` | Rider | Posts a `text` of up to 280 characters |
| `PUT`, `DELETE …/statements/:id/duplicate` | Planner | Screens it out as a duplicate `of` another, or restores it |
| `GET …/next?limit=10` | Rider | What to vote on, starting with what their camp hasn't judged |
| `PUT …/statements/:id/vote` | Rider | Casts or changes a `vote`: `agree`, `disagree` or `pass` |
| `GET …/my-votes` | Signed in | The caller's own votes |
| `GET …/report` | Planner | The `camps`, `common_ground`, `divisions`, full `ranking`, and what's `awaiting_votes` |
| `GET /healthz` | Anyone | Says that the server is up |

A camp has *judged* a statement once its `quorum` has voted on it: a tenth of the camp, but at least 5 and at most 30. `support_percent` is the share of votes that agree in the least keen camp. A *division* has one camp mostly for and another mostly against, and `gap_percent` is the distance between their support.

Votes are recounted in the background, and `is_up_to_date` is false until the results have caught up. That takes about a second, or up to about ten for a million votes.

## What's proved, and what isn't

Proved, for every input:
- Once ten riders have voted, the camps' tallies add up to exactly the votes on their ballots. So an unseen statement is never counted as a disagreement.
- The same ballots, in any order, give the same camps.
- No saved camp has fewer than ten riders, and the report's line for a camp breaks down no fewer than five votes.
- Given the camps' tallies, a statement is common ground only if every camp has judged it and most of each camp's votes agree. With two or more camps, every such statement is.
- The ranking and the common ground are in order of support in the least keen camp, and every division has a camp on each side.
- Given a rider's camp, what it hasn't judged is put before what it has.
- No route changes another rider's vote.

Checked at every change, as the server runs: only planners open consultations or screen out statements, nobody alters a statement's words, and the quotas hold.

Only tested: that the camps found are good ones, which is a search and can miss a faint split; placing a rider in a camp; the order of the divisions; turning stored votes into ballots, and results into replies; who may call each route; that replies don't show who voted; and that votes and recounts survive crashes.

NOTES.md has the rules, and the choices that were made where SPEC.md is silent.
