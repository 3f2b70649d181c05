import ./dimensions { Dimensions }
import ./fixtures { approve, fully_approved, hour, hours, of_length, sample_plan, start }

const survey = 0
const permit = 1
const escort = 2
const notice = 3

fn leg_at(leg: Size, entry: Int) -> Passage { Passage { leg, period: hours(entry, entry + 2) } }

fn may_drive(trip: Journey, passage: Passage) -> Bool { wait_to_drive(trip, passage) == 0s }

test "paperwork has to be in force from entering a leg until leaving it" {
  trip = fully_approved()
  expect may_drive(trip, leg_at(3, 3)) and may_drive(trip, leg_at(3, 10))
  expect not may_drive(trip, leg_at(3, 2)) and not may_drive(trip, leg_at(3, 11))
  expect latest_flaw(trip, notice, leg_at(3, 2)) == :not_started(hour(3))
  expect latest_flaw(trip, escort, leg_at(3, 11)) == :expired(hour(12))
  expect latest_flaw(start(sample_plan()), survey, leg_at(0, 0)) == :never_approved
}

test "a permit doesn't cover a bigger trailer, but still covers the old one" {
  var trip = fully_approved()
  stated = of_length(80)
  bigger = each(
    Dimensions { ..stated, length: 80.001 },
    Dimensions { ..stated, width: 4.001 },
    Dimensions { ..stated, height: 4.001 },
    Dimensions { ..stated, weight: 60.001 },
  )
  trip.record(hour(0), :trailer(bigger))
  expect latest_flaw(trip, permit, leg_at(0, 0)) == :too_small
  expect not may_drive(trip, leg_at(0, 0))

  trip.record(hour(0), :trailer(stated))
  expect may_drive(trip, leg_at(0, 0))
}

test "roadworks close their leg, and undo its survey and all that rests on it" {
  var trip = fully_approved()
  trip.record(hour(0), :roadworks("c", hours(4, 6)))
  expect may_drive(trip, leg_at(2, 2))
  expect not may_drive(trip, leg_at(2, 3))
  expect latest_flaw(trip, survey, leg_at(2, 6)) == :road_changed
  expect latest_flaw(trip, permit, leg_at(2, 6)) == :lost_prerequisite(survey)
  expect latest_flaw(trip, escort, leg_at(2, 6)) == :lost_prerequisite(permit)
  expect may_drive(trip, leg_at(1, 6)) and may_drive(trip, leg_at(3, 6))
}

test "a new survey doesn't revive a permit that was granted on the old one" {
  var trip = fully_approved()
  trip.record(hour(6), :roadworks("a", hours(4, 6)))
  approve(edit trip, "survey")
  expect latest_flaw(trip, survey, leg_at(0, 6)) is none
  expect latest_flaw(trip, permit, leg_at(0, 6)) == :lost_prerequisite(survey)

  approve(edit trip, "permit")
  expect may_drive(trip, leg_at(0, 6))
}

test "renewing early takes nothing away" {
  var trip = fully_approved()
  approve(edit trip, "survey")
  approve(edit trip, "escort", from: 30)
  expect may_drive(trip, leg_at(2, 0)) and may_drive(trip, leg_at(2, 30))
  expect not may_drive(trip, leg_at(2, 20))
}

test "an approval that's logged before its prerequisite doesn't count" {
  var trip = start(sample_plan())
  approve(edit trip, "permit survey")
  expect latest_flaw(trip, permit, leg_at(0, 0)) == :lost_prerequisite(survey)
}

test "a backdated permit rests on a survey that's old enough, whichever survey was logged first" {
  var trip = start(sample_plan())
  trip.advance(hour(9))
  for date in each([4, 8], [8, 4]) { approve(edit trip, "survey", from: date) }
  approve(edit trip, "permit", from: 3)
  expect latest_flaw(trip, permit, leg_at(0, 9)) == :lost_prerequisite(survey)
  expect not may_drive(trip, leg_at(0, 9))

  approve(edit trip, "permit", from: 4)
  expect may_drive(trip, leg_at(0, 9))
}
