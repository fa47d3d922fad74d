// Runs generated requests on both the server and a plain model of NOTES.md. The proofs say what can
// never be saved, and this adds that every fair request is accepted, and then counted.
import time
import server/scenarios
import server/scenarios { kill, move_clock, Reply, start, TestClient, wait }
import ./scenes {
  close, log_in, mark_duplicate, open_consultation, post_statement, put_back, send_vote,
  set_closing, sign_up, take_down, texts_at, wait_for_recount, with_server,
}
import ./tally { Vote }

// These are positions. Ten more riders make up a camp, and vote only at the start.
type Member = Int where 0 <= it <= 2
type Pick = Int where 0 <= it <= 3

type Action =
  | vote(Member, Pick, Vote)
  | screen_out(Pick, Pick)
  | restore(Pick)
  | take_down(Pick)
  | put_back(Pick)
  | switch_role(Member)
  | pause
  | crash

type Actions = List<Action> where it.size <= 20

// `schedule` sets a closing time that's an hour away.
type StageAction = close | schedule | skip_two_hours | remove_time | publish
type Steps = List<(StageAction, Action)> where it.size <= 12

type ModelStage = open | scheduled | closed | published

type Model {
  stage: ModelStage = :open,
  is_planner: [Bool; 3] = [false; 3],
  duplicate_of: [Pick?; 4] = [none; 4],
  is_taken_down: [Bool; 4] = [false; 4],
  votes: Map<(Int, Pick), Vote> = Map(),  // by rider and statement
}

fn author_of(statement: Pick) -> Member { statement % 3 }

fn Model.is_live(self, statement: Pick) -> Bool {
  @duplicate_of[statement] is none and not @is_taken_down[statement]
}

// These return the status that the server should send.
fn Model.vote(edit self, member: Member, statement: Pick, vote: Vote) -> Int {
  if @is_planner[member] { return 403 }
  if @stage is :closed | :published { return 409 }
  if author_of(statement) == member { return 403 }
  if not @is_live(statement) { return 409 }
  @votes[(member, statement)] = vote
  204
}

fn Model.screen_out(edit self, statement: Pick, original: Pick) -> Int {
  if @stage is :published or statement == original or not @is_live(original) { return 409 }

  for other in 0..4 {
    if other == statement or @duplicate_of[other] == statement { @duplicate_of[other] = original }
  }

  204
}

fn Model.restore(edit self, statement: Pick) -> Int {
  if @stage is :published { return 409 }
  @duplicate_of[statement] = none
  204
}

fn Model.take_down(edit self, statement: Pick) -> Int {
  if @stage is :published or @duplicate_of.has(statement) { return 409 }
  @is_taken_down[statement] = true
  204
}

fn Model.put_back(edit self, statement: Pick) -> Int {
  if @stage is :published { return 409 }
  @is_taken_down[statement] = false
  204
}

fn Model.set_closing(edit self, stage: ModelStage) -> Int {
  if @stage is :published { return 409 }
  @stage = stage
  204
}

fn Model.publish(edit self) -> Int {
  if @stage is :open | :scheduled { return 409 }
  @stage = :published
  204
}

type Server { lead: TestClient, members: List<TestClient>, path: Text, ids: List<Text> }

fn set_up(edit model: Model) -> Server {
  lead = log_in("lead")
  (path, members) = (open_consultation(lead), List.filled_by(3, at => sign_up("member{at}")))
  ids = List.filled_by(4, at => post_statement(members[author_of(at)], path, "Idea {at}"))
  for number in 3..13 {
    rider = sign_up("rider{number}")
    for (statement, vote) in [(0, Vote.agree), (1 + number % 2, Vote.all[number % 3])] {
      expect send_vote(rider, path, ids[statement], vote.name).status() == 204
      model.votes[(number, statement)] = vote
    }
  }

  // Otherwise the actions would share this recount, and needn't ask for one.
  wait_for_recount(path)
  Server { lead, members, path, ids }
}

fn Server.act(self, edit model: Model, action: Action) {
  match action {
    :vote(member, statement, vote) => {
      expect send_vote(@members[member], @path, @ids[statement], vote.name).status()
        == model.vote(member, statement, vote)
    }
    :screen_out(statement, original) => {
      expect mark_duplicate(@lead, @path, @ids[statement], @ids[original]).status()
        == model.screen_out(statement, original)
    }
    :restore(statement) => {
      expect @lead.delete("{@path}/statements/{@ids[statement]}/duplicate").status()
        == model.restore(statement)
    }
    :take_down(statement) => {
      expect take_down(@lead, @path, @ids[statement]).status() == model.take_down(statement)
    }
    :put_back(statement) => {
      expect put_back(@lead, @path, @ids[statement]).status() == model.put_back(statement)
    }
    :switch_role(member) => {
      route = "/planners/member{member}"
      reply = if model.is_planner[member] { @lead.delete(route) } else { @lead.put(route, "") }
      expect reply.status() == 204
      model.is_planner[member] = not model.is_planner[member]
    }
    :pause => wait(1s)  // This is when a recount starts.
    :crash => {
      kill()
      start([])
    }
  }
}

fn Server.change_stage(self, edit model: Model, action: StageAction) {
  match action {
    :close => {
      expect set_closing(@lead, @path, "2020-01-01T00:00:00Z").status()
        == model.set_closing(:closed)
    }
    :schedule => {
      expect set_closing(@lead, @path, time.format(Clock.now() + 1h)).status()
        == model.set_closing(:scheduled)
    }
    :skip_two_hours => {
      move_clock(2h)
      if model.stage is :scheduled { model.stage = :closed }
    }
    :remove_time => {
      expect @lead.delete("{@path}/closing").status() == model.set_closing(:open)
    }
    :publish => {
      wait_for_recount(@path)
      expect @lead.post("{@path}/publish", "").status() == model.publish()
    }
  }

  expect @lead.get(@path).text_at("stage")
    == if model.stage is :scheduled { "open" } else { model.stage.name }
}

fn Server.expect_stored(self, model: Model) {
  listed = @lead.get("{@path}/statements")
  for statement, original in model.duplicate_of {
    expect listed.json_at("statements.{statement}").contains("duplicate_of")
      == (original is not none)
    if original is some(at) {
      expect listed.text_at("statements.{statement}.duplicate_of") == @ids[at]
    }
  }

  var taken_down = List<Text>()
  for statement, is_taken_down in model.is_taken_down {
    expect listed.json_at("statements.{statement}").contains("taken_down") == is_taken_down
    expect listed.contains("Idea {statement}") == not is_taken_down
    if is_taken_down { taken_down.push("Idea {statement}") }
  }

  expect texts_at(@lead.get("{@path}/report"), "taken_down") == taken_down

  for member, client in @members {
    own = client.get("{@path}/my-votes")
    for statement, id in @ids {
      if model.votes.get((member, statement)) is some(vote) {
        expect own.text_at("votes.{id}") == vote.name
      } else {
        expect not own.contains(id)
      }
    }
  }
}

// Returns the paths of the report's lines for a statement.
fn lines_for(report: Reply, id: Str) -> List<Text> {
  ["ranking", "awaiting_votes"]
    .flat_map(list => List.filled_by(report.int_at("{list}.size"), at => "{list}.{at}"))
    .filter(line => report.text_at("{line}.id") == id)
}

// Thirteen riders are too few for two camps, so the model needn't search for any.
fn Server.expect_counted(self, model: Model) {
  wait_for_recount(@path)
  report = @lead.get("{@path}/report")
  counted = model.votes.keys().filter(key => model.is_live(key.1))
  riders = Set.of(counted.map(key => key.0)).size
  expect report.int_at("camps.size") == if riders < 10 { 0 } else { 1 }
  if riders >= 10 { expect report.int_at("camps.0.riders") == riders }

  for statement, id in @ids {
    lines = lines_for(report, id)
    is_live = model.is_live(statement)
    expect lines.size == if is_live { 1 } else { 0 }
    if not is_live or riders < 10 { continue }

    votes = counted.filter(key => key.1 == statement).map(key => model.votes[key])
    expect report.int_at("{lines[0]}.camps.0.votes") == votes.size
    if votes.size < 5 { continue }
    for vote in Vote.all {
      expect report.int_at("{lines[0]}.camps.0.tally.{vote.name}")
        == votes.count(each => each == vote)
    }
  }
}

test "the server agrees with a plain model of the votes, duplicates and takedowns" (
  actions: Actions,
) with scenarios {
  with_server(() => {
    var model = Model {}
    server = set_up(edit model)
    for action in actions {
      server.act(edit model, action)
      if action is :crash { server.expect_stored(model) }
    }

    server.expect_stored(model)
    server.expect_counted(model)
  })
}

test "the server agrees with a plain model of the stages, and publishes every vote" (steps: Steps)
    with scenarios {
  with_server(() => {
    var model = Model {}
    server = set_up(edit model)
    for (stage_action, action) in steps {
      server.change_stage(edit model, stage_action)
      server.act(edit model, action)
    }

    for action in [StageAction.close, :publish] { server.change_stage(edit model, action) }
    server.expect_stored(model)
    server.expect_counted(model)
  })
}
