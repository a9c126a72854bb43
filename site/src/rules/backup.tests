import ./helpers { correct, form, noon, overdue_desk, queue, set_deadline, three_stations }
import ./message { Answer, Form }
import ./station { Station }
import ./urgency { Urgency }

type Few = Size where it < 3

type Step =
  | write
  | discard(Bool)
  | release
  | reword(Few)
  | address(List<Few>)
  | rank(Urgency)
  | need_by(Few?)
  | cancel
  | read(Few)
  | read_from_paper(Few)
  | reply(Few, Answer)
  | call(Few)
  | give_up(Few)
  | queue_again(Few)

// Fails if the desk refuses the step.
fn take_step(edit desk: Desk, number: Int, step: Step) {
  seen = copy (desk.message(number) else return)
  match step {
    :write => _ = desk.draft(seen.form(), noon)
    :discard(is_discarded) => desk.set_discarded(number, is_discarded)
    :release => desk.release(number, noon + 1m)
    :reword(n) => correct(edit desk, number, "{n} tents")
    :address(to) => if not to.is_empty() {
      desk.revise(number, seen, Form { ..seen.form(), to: to.map(id => StationId(id)) }, noon)
    }
    :rank(urgency) => desk.revise(number, seen, Form { ..seen.form(), urgency }, noon)
    :need_by(hours) => set_deadline(edit desk, number, hours.map(it => noon - 1h * it))
    :cancel => desk.cancel(number, noon)
    :read(id) => desk.send(number, id, seen.due_to(id) else return, noon)
    :read_from_paper(id) => desk.record_replaced(number, id, 0, noon)
    :reply(id, answer) =>
      desk.answer(number, id, seen.last_read_to(id)?.content else return, answer, noon)
    :call(id) => {
      desk.open_contact(id, noon)
      desk.sign_off(noon)
    }
    :give_up(id) => desk.give_up(number, id, seen, noon)
    :queue_again(id) => desk.queue_again(number, id, seen, noon)
  }
}

// #1 is overdue and has been read to Alder, and #2 is a draft.
fn desk_to_back_up() -> Desk {
  var desk = overdue_desk()
  desk.send(1, 0, :wording(0), noon)
  _ = desk.draft(form("Ten cots", [2]), noon)
  desk
}

// This knows nothing of a message's parts, so it covers any that's added later.
test "an older backup names just the messages that have changed since" (steps: List<(Few, Step)>) {
  var desk = desk_to_back_up(), backups = List<Desk>()
  for (place, step) in steps {
    backups.push(desk)
    take_step(edit desk, place + 1, step) catch _ { continue }
    numbers = List.filled_by(desk.messages.size, i => i + 1)
    for backup in backups {
      expect forgotten_by(desk, backup) == numbers.filter(n => desk.message(n) != backup.message(n))
    }
  }
}

test "a newer backup names a message only if the desk can't tell that it's newer" {
  (number, step, is_named) = each<(Int, Step, Bool)>(
    (1, :read(1), false),
    (1, :call(0), false),
    (1, :reword(2), false),
    (1, :cancel, false),
    (1, :write, false),
    (2, :release, false),
    (1, :reply(0, :acknowledged), true),
    (1, :give_up(1), true),
    (1, :rank(:emergency), true),
    (1, :address([0, 1, 2]), true),
    (1, :need_by(none), true),
    (2, :reword(2), true),
    (2, :discard(true), true),
  )

  desk = desk_to_back_up()
  var backup = copy desk
  take_step(edit backup, number, step)
  expect backup != desk
  expect forgotten_by(desk, backup) == if is_named { [number] } else { [] }
}

test "a backup that has another call sign in a station's place names that station's messages" {
  var desk = three_stations()
  for id in 0..2 { queue(edit desk, "Ten tents", [id]) }
  var backup = copy desk
  backup.change_station(0, desk.stations[0], Station { ..desk.stations[0], pace: 30 })
  backup.change_station(1, desk.stations[1], Station { ..desk.stations[1], call_sign: "Plover" })
  expect forgotten_by(desk, backup) == [2]
}
