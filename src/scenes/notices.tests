// The mail that tells the case desk of each flag.
import server/scenarios {
  TestClient, becomes_true, checkpoint, consistently, day, kill, last_as_reply, set_peer, start,
  wait,
}
import ./helpers {
  Car, is_flagged, mailed_flags, message_ids, new_car, terms, to_desk, waiting_flags, with_car,
}

with scenarios

test "the case desk gets one mail for a flag, which names the visit" {
  with_car((car, _) => {
    since = checkpoint()
    car.raise_flag()
    expect becomes_true(5s, () => car.page().contains("notified_at"))
    expect is_flagged(car.log("leak", "07-01", "07-02"))
    expect consistently(1m, () => since.outgoing_calls("MAIL").size == 1)

    notice = last_as_reply(since.outgoing_calls(to_desk))
    expect notice.header("subject") == "Vehicle {car.vin} is flagged for buyback"
    expect notice.contains("Days out of service: 30, against a threshold of 30.")
    expect notice.contains("was visit 1.") and notice.contains("Out: 2026-05-30")
  })
}

test "a flag that new terms raise is mailed too" {
  with_car((car, olga) => {
    since = checkpoint()
    expect not is_flagged(car.log("leak", "07-01", "07-02"))
    expect olga.put("/programs/1", terms(attempts: 1)).status() == 200
    expect becomes_true(5s, () => since.outgoing_calls(to_desk).size == 1)
    expect last_as_reply(since.outgoing_calls(to_desk))
      .contains("Repair attempts for one defect: 1,")
  })
}

test "a notice outlasts a relay that's down or refuses it, and a week with the server off" {
  with_car((car, _) => {
    set_peer("smtp", each(:down, :status(550)))
    car.raise_flag()
    wait(1m)
    kill()
    wait(day * 7)
    start([])
    wait(1m)
    expect not car.page().contains("notified_at")

    set_peer("smtp", :ok)
    since = checkpoint()
    expect becomes_true(30m, () => since.outgoing_calls(to_desk).size == 1)
    expect becomes_true(5s, () => car.page().contains("notified_at"))
  })
}

fn void_and_reverse(car: Car, officer: TestClient) {
  expect car.void(1).status() == 200
  expect car.by(officer).reverse_flag(1).status() == 204
}

test "a second flag after a reversal gets a mail of its own, and the reversal gets none" {
  with_car((car, olga) => {
    since = checkpoint()
    car.raise_flag()
    expect becomes_true(5s, () => waiting_flags() == 0)
    void_and_reverse(car, olga)
    expect consistently(10s, () => mailed_flags(since) == [1])

    expect is_flagged(car.log("brakes", "07-01", "07-31"))
    expect becomes_true(5s, () => waiting_flags() == 0)
    expect consistently(10s, () => mailed_flags(since) == [1, 2])

    // A mailbox would hide the second if they had the same id.
    mails = since.outgoing_calls(to_desk)
    expect mails[0].header("message-id") != mails[1].header("message-id")
    expect mails[1].contains("was visit 2.") and mails[1].contains("Days out of service: 31,")
  })
}

test "a flag that's reversed before its mail goes is still mailed, as it was raised" {
  with_car((car, olga) => {
    set_peer("smtp", :down)
    car.raise_flag()
    expect car.correct(1, "wipers", "06-01", "06-01").status() == 200
    void_and_reverse(car, olga)
    is_flagged_again = each(false, true)
    if is_flagged_again { car.raise_flag() }
    wait(10s)

    since = checkpoint()
    set_peer("smtp", :ok)
    expect becomes_true(1m, () => waiting_flags() == 0)
    expect mailed_flags(since) == if is_flagged_again { [1, 2] } else { [1] }
    expect since.outgoing_calls(to_desk)
      .all(call => call.contains("Defect: leak") and call.contains("Out: 2026-05-30"))
  })
}

test "a reversal while its flag's mail is on the way loses neither" {
  with_car((car, olga) => {
    since = checkpoint()
    set_peer("smtp", :slow(5s))
    car.raise_flag()
    wait(2s)
    void_and_reverse(car, olga)
    expect waiting_flags() == 1

    expect becomes_true(1m, () => waiting_flags() == 0)
    expect mailed_flags(since) == [1] and not is_flagged(car.page())
  })
}

// This relay can't tell one mail from another, so it refuses all but those that come while the
// refused ones wait for their next try. test/picky_relay.py has one that can.
test "mails that keep being refused hold up no others, and go once the relay takes them" {
  set_time_limit(120s)
  with_car((car, _) => {
    // The server tries eight at once, so ten could fill every place.
    (status, stuck) = each((451, 1), (550, 10))
    set_peer("smtp", :status(status))
    for number in 1..=stuck { new_car(car.client, 1 + number).raise_flag() }
    wait(1s)

    for number in stuck + 1..=stuck + 2 {
      set_peer("smtp", :status(status))
      refusing = checkpoint()
      wait(11m, jumps: 22)  // Tries are at most ten minutes apart.
      expect refusing.outgoing_calls("RCPT").size >= stuck and waiting_flags() == stuck

      set_peer("smtp", :ok)
      since = checkpoint()
      new_car(car.client, 1 + number).raise_flag()
      expect becomes_true(5s, () => mailed_flags(since) == [number])
      expect becomes_true(5s, () => waiting_flags() == stuck)
    }

    since = checkpoint()
    wait(11m, jumps: 22)
    expect mailed_flags(since) == List.filled_by(stuck, at => at + 1) and waiting_flags() == 0
  })
}

test "whatever fails, a flag is only marked as sent once the case desk has its mail" {
  with_car((car, _) => {
    since = checkpoint()
    retrying = car.retrying()
    simulate(() => {
      _ = retrying.log("leak", "05-01", "05-30")
      wait(1s)
    })

    retrying.raise_flag()
    expect becomes_true(15m, () => waiting_flags() == 0)
    expect car.page().int_at("flags.size") == 1 and not mailed_flags(since).is_empty()
  })
}

test "a mail that the relay doesn't confirm has the same id at its next try, even after a restart" {
  with_car((car, _) => {
    since = checkpoint()
    set_peer("smtp", :slow(5s))
    car.raise_flag()
    expect becomes_true(1m, () => message_ids(since).size == 1)
    kill()
    set_peer("smtp", :ok)
    start([])
    expect becomes_true(30m, () => waiting_flags() == 0)

    ids = message_ids(since)
    expect ids == [ids[0], ids[0]]
  })
}
