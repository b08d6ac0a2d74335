import ../helpers { crop, phrase, weed_line, window }
import ./cue { ClipCue }

fn clip(question_id: Int, block_id: Int, nth: Int) -> Cue {
  :clip(ClipCue { question_id, block_id, nth })
}

test "a new press takes the last clip to begin, unless its question is less than a second old" {
  (heard, cue, wait) = each(
    (0, Cue.start, 0),
    (9, Cue.start, 9),
    (10, clip(crop, phrase, 1), 10),
    (40, clip(crop, phrase, 1), 40),
    (41, clip(crop, window, 1), 1),
    (74, clip(crop, window, 1), 34),
    (79, clip(crop, window, 1), 39),
    (80, clip(crop, phrase, 2), 10),
    (18_000, clip(crop, window, 3), 17_820),
  )
  line = weed_line([])
  var caller = copy line.callers[0]
  add_press(edit caller, line.menu, 1, :one, heard)
  expect caller.presses == [Press { id: 1, phone_key: :one, cue, wait }]
}
