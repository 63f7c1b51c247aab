// The server against a plain model, on generated histories and on some that are chosen to be near a
// threshold.
import server/scenarios
import ../model { Delivery }
import ../samples { Defect, Stay }
import ../totals
import ./model_driver { CarAt, FewDays, Step, play }

with scenarios

type Steps = List<Step> where it.size <= 12
type Stays = List<Stay> where it.size <= 5

// Logs the stays, and then voids those that are void. One that's refused takes no place.
fn logging(at: CarAt, stays: Stays) -> List<Step> {
  var steps = stays.map(stay => Step.log(at, stay))
  var accepted = model.Car {}
  for stay in stays {
    if accepted.repeated_by(stay) is not none or not accepted.still_open_with(stay).is_empty() {
      continue
    }

    nth = accepted.visits.size
    accepted.save(model.Logged { id: nth, stay: Stay { ..stay, is_void: false } }, "logged")
    if stay.is_void { steps.push(:void(at, nth)) }
  }

  steps
}

test "the page, the list and the export agree with a plain model" (
  first: Stays,
  second: Stays,
  steps: Steps,
) {
  play(logging(0, first) + logging(1, second) + steps)
}

// Brings the first car to the line by new terms alone. The second has a standing flag throughout,
// which mustn't hide the first from the recount.
fn closing_in(
  stays: Stays,
  months: model.Months,
  rule: totals.Rule,
  was_reversed: Bool,
) -> List<Step> {
  var steps: List<Step> = [
    :log(1, kept_stay(:leak, 0, 9)),
    :terms_at(1, 1, :days_out_of_service),
    :terms_out_of_reach,
  ]
  steps.append(logging(0, stays))
  if was_reversed {
    steps.append([:terms_at(0, 1, rule), :terms_above(0, 1), :reverse_last_flag(0)])
  }

  steps + [:terms_above(0, months), :terms_at(0, months, rule)]
}

test "new terms flag a vehicle that only just reaches them" (
  stays: Stays,
  months: model.Months,
  rule: totals.Rule,
  was_reversed: Bool,
) {
  play(closing_in(stays, months, rule, was_reversed))
}

test "a vehicle that's left in the shop is flagged when the model's is" (
  stays: Stays,
  open: Stay,
  delivery: Delivery,
  days: FewDays,
) {
  var steps: List<Step> = [:terms_out_of_reach, :move(0, 1, delivery)]
  steps.append([:log(0, Stay { ..open, outcome: :in_shop })])
  steps.append(stays.map(stay => Step.log(0, stay)))
  play(steps + [:terms_above(0, 2), :days_pass(1), :days_pass(days)])
}

// `twin` begins on the same day as one of the stays, so that some renames would make a repeat.
test "defects that are merged are counted, flagged or refused as the model's are" (
  stays: Stays,
  twin: Stay,
  to: Defect,
) {
  day_in = stays.first()?.day_in else twin.day_in
  var steps: List<Step> = [:terms_out_of_reach]
  steps.append(logging(0, stays))
  steps.append([:log(0, Stay { ..twin, day_in }), :terms_above(0, 2)])
  play(steps + Defect.all.map(from => Step.rename(0, from, to)))
}

fn kept_stay(defect: Defect, day_in: samples.NearJanuary, nights: samples.Nights) -> Stay {
  Stay { defect, day_in, nights, is_void: false }
}

test "new terms see past overlaps, void visits and a reversed flag" {
  stays: Stays = each(
    [kept_stay(:leak, 3, 0), kept_stay(:leak, 5, 0)],
    [kept_stay(:leak, 3, 0), kept_stay(:leak, 3, 0)],
    [kept_stay(:leak, 3, 1), kept_stay(:leak, 4, 0)],
    [kept_stay(:leak, -1, 5)],
    [kept_stay(:leak, 3, 4), kept_stay(:leak, 4, 3), kept_stay(:brakes, 7, 2)],
    [
      kept_stay(:leak, -2, 4),
      Stay { ..kept_stay(:leak, 9, 9), is_void: true },
      kept_stay(:leak, 30, 3),
    ],
  )
  play(closing_in(stays, 1, each(totals.Rule.all), each(false, true)))
}

test "a window that grows over a visit raises a flag, with the thresholds unchanged" {
  stays: Stays = each(
    [kept_stay(:leak, 1, 0), kept_stay(:leak, 2, 0), kept_stay(:leak, 31, 0)],
    [kept_stay(:leak, 0, 9), kept_stay(:brakes, 22, 9)],
  )
  play(logging(0, stays) + [:set_terms(1, 1, 3, 20), :set_terms(1, 2, 3, 20)])
}
