// These call the server directly, as anyone could, and play the sample series.
import tasks
import server/scenarios { kill, start }
import ../share/rights { scope }
import ./catalog
import ./helpers {
  answer_call, change_status, joined, make_moves, new_mentor, new_trainee, open_sample, seen_script,
  story_for,
}
import ./main { play }
import ./studio

with scenarios

test "a trainee meets the offers one at a time, and can't answer once they run out" {
  play(() => {
    id = open_sample(new_mentor())
    ann = new_trainee("ann", id)
    for met in 1..=10 {
      expect story_for(ann, id).offers.size == met and story_for(ann, id).lessons.is_empty()
      make_moves(ann, id, [:decline])
    }

    expect story_for(ann, id).lessons.size == 10
    expect make_moves(ann, id, [:accept]) fails e
      and e.message == "This career is over. There are no more offers."
  })
}

test "a refusal names the contract and the exact overlap, and changes nothing" {
  play(() => {
    id = open_sample(new_mentor())
    ann = new_trainee("ann", id)
    make_moves(ann, id, [:accept, :accept, :accept, :decline, :accept])
    before = story_for(ann, id)
    expect make_moves(ann, id, [:accept]) fails e
      and e.message
        == "You can't sign that. Contract 3 with Marigold Tea Company already has exclusive rights to “Tulip Season” for packaging in Asia, years 4–7."
    expect make_moves(ann, id, [:counter(scope([:asia], [:packaging], 7, 7))]) fails e
      and e.message.ends_with("for packaging in Asia, year 7.")
    expect make_moves(ann, id, [:counter(scope([:asia], [:packaging], 8, 10))]) fails e
      and e.message == "A counter has to leave out a region, a use or a year, and can't add any."
    expect story_for(ann, id) == before
  })
}

test "a refusal names every contract that's in the way, and whether it's exclusive" {
  play(() => {
    id = open_sample(new_mentor())
    ann = new_trainee("ann", id)
    make_moves(ann, id, [:decline, :accept, :decline, :decline, :accept, :decline])
    sentences: List<Text> = [
      "You can't sign that.",
      "Contract 2 with Tidewater Magazine already has non-exclusive rights to “The Long Swim” for advertising in Europe, years 5–6.",
      "Contract 5 with Stockpile Images already has non-exclusive rights to “The Long Swim” for advertising in Europe and Africa, years 5–7.",
    ]
    expect make_moves(ann, id, [:accept]) fails e and e.message == sentences.join(" ")
  })
}

test "one trainee's deals don't bind another, and beginning again undoes nothing" {
  play(() => {
    id = open_sample(new_mentor())
    for trainee in [new_trainee("ann", id), new_trainee("bo", id)] {
      make_moves(trainee, id, [:accept])
      trainee.send(Server.careers.begin(id))
      expect story_for(trainee, id).career.income() == 2_400
    }
  })
}

test "nobody begins a draft, a closed series or their own, but a career outlasts a closing" {
  play(() => {
    (mia, bo) = (new_mentor(), joined("bo"))
    id = open_sample(mia)
    expect mia.send(Server.careers.begin(id)) fails e and e.kind is :forbidden
    expect story_for(bo, id) fails e and e.kind is :not_found
    change_status(mia, id, :draft)
    expect bo.send(Server.careers.begin(id)) fails e and e.kind is :not_found

    change_status(mia, id, :open)
    ann = new_trainee("ann", id)
    change_status(mia, id, :closed)
    expect bo.send(Server.careers.begin(id)) fails e
      and e.message == "This series has been closed to new trainees."
    expect change_status(mia, id, :draft) fails e and e.message.starts_with("A trainee has begun")
    expect ann.send(Server.catalog.list()).size == 1
    make_moves(ann, id, [:accept])
  })
}

// ## Between people, and when things break

test "of several answers to one offer at once, just one counts" {
  play(() => {
    id = open_sample(new_mentor())
    ann = new_trainee("ann", id)
    moves: [Move] = [:accept, :decline, :accept, :counter(scope([:asia], [:books], 1, 1))]
    answers = moves.map(move => answer_call(ann, id, move))
    simulate(only: [], () => {
      replies = tasks.map_index(answers.size, i => ann.post_call(answers[i]))
      expect replies.count(reply => reply.status() == 200) == 1
      expect replies.count(reply => reply.contains("already answered that")) == 3
    })

    place = story_for(ann, id).career.place()
    expect place.settled + place.counters == 1
  })
}

test "a series can't both be begun and go back to being a draft" {
  play(() => {
    (mia, ann) = (new_mentor(), joined("ann"))
    id = open_sample(mia)
    racers = [
      (ann, Server.careers.begin(id)),
      (copy mia, Server.studio.set_status(seen_script(mia, id), :draft)),
    ]
    simulate(only: [], () => {
      replies = tasks.map_index(2, i => racers[i].0.post_call(racers[i].1))
      expect replies.count(reply => reply.status() == 200) == 1
      expect replies.all(reply => reply.status() < 500)
    })
  })
}

test "a deal is signed once and stays signed, even if the server crashes or its disk fails" {
  play(() => {
    id = open_sample(new_mentor())
    ann = new_trainee("ann", id)
    (same_call, accepting) =
      (ann.with_header("idempotency-key", "first"), answer_call(ann, id, :accept))
    _ = simulate(() => same_call.post_call(accepting))
    same_call.send(accepting)
    kill()
    start([])
    career = story_for(ann, id).career
    expect career.turns.size == 1 and career.income() == 2_400
  })
}
