import ./caller { MadePress }
import ./menu { Choice, PhoneKey }
import ./receiver { Fate }

// The blocks start at 0, 10, 20, 30, 50 and 80, and the question ends at 120.
const crop = Question {
  id: 1,
  name: "Crop",
  blocks: [
    Block { id: 1, kind: :phrase, rule: :ignored, length: 10 },
    Block { id: 2, kind: :phrase, rule: :remembered, length: 10 },
    Block { id: 3, kind: :silence, rule: :ignored, length: 10 },
    Block { id: 4, kind: :phrase, rule: :counted, length: 20 },
    Block { id: 5, kind: :window, rule: :counted, length: 30 },
    Block { id: 6, kind: :warning, rule: :ignored, length: 40 },
  ],
  choices: [
    Choice { phone_key: :one, meaning: "Maize", next: 7 },
    Choice { phone_key: :two, meaning: "Beans" },
  ],
  otherwise: 9,
}

fn play(
  presses: [(PhoneKey, Int)],
  delay: Delay = 0,
  limit: CallLimit? = none,
) -> (Turn, List<Fate>) {
  var outcomes = presses.map(((phone_key, heard)) => Outcome {
    press: MadePress { id: 0, phone_key, heard, place: 0 },
  })

  var hearings = Hearings()
  turn = play_turn(edit outcomes, edit hearings, [], delay, 0, crop, 0, limit)
  (turn, outcomes.map(outcome => outcome.fate))
}

test "with no press, every block plays and the call goes on" {
  (turn, _) = play([])
  expect turn.clips.map(clip => clip.end) == [10, 20, 30, 50, 80, 120] and turn.next() == 9
}

test "an interruption cuts the phrase and skips the window, but not the warning" {
  (turn, fates) = play([(:one, 35)])
  expect turn.clips.map(clip => clip.played()) == [10, 10, 10, 5, 0, 40]
  expect fates == [:used(0)] and turn.next() == 7
}

test "a remembered press outlasts a silence, and the oldest is used first" {
  (turn, fates) = play([(:two, 12), (:one, 15), (:one, 25)])
  expect turn.answer?.at == 30 and turn.answer?.choice.meaning == "Beans" and turn.next() is none
  expect fates == [:used(0), :remembered, :ignored(0, :during_silence)]
}

test "each press that isn't used has its reason" {
  (_, fates) = play([(:one, 9), (:star, 60), (:one, 80), (:one, 120)])
  expect fates == [
    :ignored(0, :during_phrase), :ignored(0, :not_a_choice), :ignored(0, :during_warning),
    :on_the_line,
  ]
}

test "of two presses at the same moment, only the first answers" {
  expect play([(:one, 60), (:two, 60)]).1 == [:used(0), :ignored(0, :during_warning)]
}

test "line delay makes a press miss a window that the caller was still hearing" {
  expect play([(:one, 73)], delay: 3).1 == [:used(0)]
  expect play([(:one, 74)], delay: 3).1 == [:ignored(0, :during_warning)]
}

test "a question that starts fresh drops what was remembered" {
  var outcomes: List<Outcome> = [
    Outcome { press: MadePress { id: 0, phone_key: :one, heard: 0, place: 0 }, fate: :remembered },
  ]
  var hearings = Hearings()
  turn = play_turn(
    edit outcomes,
    edit hearings,
    [],
    0,
    3,
    Question { ..crop, starts_fresh: true },
    10,
    none,
  )
  expect turn.answer is none and outcomes[0].fate == :ignored(3, :forgotten)
}

test "the limit cuts any clip but a warning, and skips the rest but for warnings" {
  for (limit, played) in [
    (15, [10, 5, 0, 0, 0, 40]), (20, [10, 10, 0, 0, 0, 40]), (25, [10, 10, 5, 0, 0, 40]),
    (60, [10, 10, 10, 20, 10, 40]), (81, [10, 10, 10, 20, 30, 40]),
  ] {
    (turn, _) = play([], limit: limit)
    expect turn.clips.map(clip => clip.played()) == played and turn.overruns(limit)
  }

  expect not play([], limit: 120).0.overruns(120)
}

test "no press is taken at the limit, and a warning past it treats presses as it always does" {
  expect play([(:one, 59)], limit: 60).1 == [:used(0)]
  expect play([(:one, 60), (:one, 100)], limit: 60).1
    == [:ignored(0, :during_warning), :on_the_line]
  expect play([(:one, 12)], limit: 30).1 == [:remembered]
}
