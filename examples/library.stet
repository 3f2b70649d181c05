// The library with no files or text: README.md's example.
import /src/dimensions { Dimensions }
import /src/journey { Journey, Terms }
import /src/outlook { Outlook }
import /src/plan { Plan, Requirement }
import /src/route { Leg, Place, Route }

test "a longer trailer needs a new permit" {
  places = [Place { name: "port", bay: 100 }, Place { name: "site", bay: 100 }]
  road = Route(places, [Leg { name: "a1", drive: 2h }])
  permit = Requirement { kind: :permit, name: "permit", legs: ["a1"], lifetime: 48h, lead: 24h }
  size = Dimensions { length: 72, width: 4.2, height: 4.6, weight: 58 }
  now = Clock.now()

  var trip = Journey(Plan(road, [permit]), now, size)
  trip.record(now, :approve("permit", Terms { dimensions: size }))
  expect road.places[Outlook(trip).stop].name == "site"
  expect Outlook(trip).latest_departure(trip) == now + 46h

  trip.record(now + 1h, :trailer(Dimensions { ..size, length: 78 }))
  expect road.places[Outlook(trip).stop].name == "port"
  expect Outlook(trip).renewals[0].flaw == :too_small
}
