import server/scenarios
import ./helpers { judged_show }
import ./main { play }
import ./state { PenStatus }

// What Open, Start reasons and Close each say to a pen, or "" if they move it on.
fn answers(status: PenStatus, is_spoken: Bool, is_sealed: Bool) -> List<Text> {
  (show, jude) = judged_show()
  List.filled_by(3, button => {
    pen = show.added_pen(is_spoken: is_spoken)
    if is_sealed { pen.seal(jude) }
    if status is not :waiting { pen.open() }
    if is_spoken and status is :hearing | :closed { pen.start_reasons() }
    if status is :closed { pen.close() }
    _ = match button {
      0 => pen.open()
      1 => pen.start_reasons()
      else => pen.close()
    } catch e {
      return e.message.replace("Pen {button + 1} ", "")
    }

    ""
  })
}

test "at every stage, each button moves a pen on or says why it can't" with scenarios {
  (already_open, unopened) = ("is already open.", "hasn't been opened.")
  (unspoken, hearing) = ("has no spoken reasons.", "is already hearing reasons.")
  too_soon = "has spoken reasons, so start those before you close it."
  unsealed = "until the judge has sealed its order."
  closed = "has closed, so it can't be changed."

  // The stage, whether it has spoken reasons and whether it's sealed, and then the three answers.
  cases: List<(PenStatus, Bool, Bool, List<Text>)> = [
    (:waiting, false, false, ["", unspoken, unopened]),
    (:waiting, false, true, ["", unspoken, unopened]),
    (:waiting, true, false, ["", unopened, unopened]),
    (:waiting, true, true, ["", unopened, unopened]),
    (:open, false, false, [already_open, unspoken, "can't close {unsealed}"]),
    (:open, false, true, [already_open, unspoken, ""]),
    (:open, true, false, [already_open, "can't start reasons {unsealed}", too_soon]),
    (:open, true, true, [already_open, "", too_soon]),
    (:hearing, true, true, [hearing, hearing, ""]),
    (:closed, false, true, [closed, closed, closed]),
    (:closed, true, true, [closed, closed, closed]),
  ]

  (status, is_spoken, is_sealed, expected) = cases[each(0..cases.size)]
  play(() => { expect answers(status, is_spoken, is_sealed) == expected })
}
