// These tests import the library by name, so they see only what another project would.
import dance_entries { Leave, Request, Rules, Standby, Team, amend, pick_substitutes }
import json
import time { Date }

const rules_file: Str = embed "../example/rules.json"
const team_file: Str = embed "../example/team.json"

test "another project can work out the cost of an injury" {
  request = Request {
    submitted: Date { year: 2027, month: 1, day: 8 },
    changes: [:leave(Leave { dancer: "Ava" })],
  }

  amendment = amend(json.decode<Rules>(rules_file), json.decode<Team>(team_file), request)
  expect amendment.team_adjustment == -25 and amendment.families["Lee"] == -45
}

test "another project can have substitutes picked" {
  request = Request {
    submitted: Date { year: 2027, month: 1, day: 8 },
    changes: [:leave(Leave { dancer: "Ava" })],
  }

  rules = json.decode<Rules>(rules_file)
  team = json.decode<Team>(team_file)
  substitution = pick_substitutes(rules, team, request, [Standby { dancer: "Zoe" }])
  expect substitution.picks["Storm"].names() == ["Zoe"]
  expect substitution.amendment == amend(rules, team, substitution.request)
}

test "another project can have the leaver pay the change fee" {
  request = Request {
    submitted: Date { year: 2027, month: 1, day: 20 },
    changes: [:leave(Leave { dancer: "Bea", routine: "Tides" })],
    leavers_pay_change_fee: true,
  }

  amendment = amend(json.decode<Rules>(rules_file), json.decode<Team>(team_file), request)
  expect amendment.families["Okafor"] == -27.50 and amendment.families["Novak"] == 0
}
