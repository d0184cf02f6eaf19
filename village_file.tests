// This runs from 22:00 to 02:00.
const sample = """
  \{"start_hour": 22, "inverter_w": 900, "solar_wh": [1, 2, 3, 4], "carry_over_wh": 300,
   "battery": \{"capacity_wh": 1000, "charge_wh": 500, "reserve_wh": 200,
     "charge_loss_percent": 5, "discharge_loss_percent": 10, "standing_loss_w": 2},
   "basic": [\{"watts": 20, "from": 18, "to": 23}],
   "meters": [
     \{"name": "Clinic", "kind": "clinic",
      "essential": [\{"watts": 50}, \{"watts": 7, "from": 23, "to": 1}]},
     \{"name": "Mill", "kind": "shop", "days_cut": 3,
      "extra": [\{"watts": 30, "from": 20, "to": 0}],
      "jobs": [\{"name": "maize", "watts": 800, "hours": 2, "from": 0, "to": 6}]}]}
  """

test "spans by the clock become a figure for each hour" {
  battery = Battery {
    capacity_wh: 1000,
    charge_wh: 500,
    reserve_wh: 200,
    charge_loss_percent: 5,
    discharge_loss_percent: 10,
    standing_loss_w: 2,
  }

  maize = Job { name: "maize", watts: 800, hours: 2, may_run: [false, false, true, true] }
  village = Village {
    supply: Supply { battery, inverter_w: 900, solar_wh: [1, 2, 3, 4] },
    basic_wh: [20, 0, 0, 0],
    carry_over_wh: 300,
    meters: [
      Meter {
        name: "Clinic",
        kind: :clinic,
        essential_wh: [50, 57, 57, 50],
        extra_wh: [0, 0, 0, 0],
      },
      Meter {
        name: "Mill",
        kind: :shop,
        days_cut: 3,
        essential_wh: [0, 0, 0, 0],
        extra_wh: [30, 30, 0, 0],
        jobs: [maize],
      },
    ],
  }

  expect load(sample) == Loaded { start_hour: 22, village }
}

test "spans repeat on the next day" {
  longer = sample.replace("[1, 2, 3, 4]", "[0{", 0".repeat(25)}]")
  basic = load(longer).village.basic_wh
  expect basic[19..] == [0, 20, 20, 20, 20, 20, 0]
}

// Why the sample is refused after one change.
fn refusal(original: Str, changed: Str) -> Text {
  _ = load(sample.replace(original, changed)) catch e { return "{e}" }
  "accepted"
}

test "a mistake is refused, with where and why" {
  expect refusal(`"essential"`, `"esential"`)
    == `"meters[0]": line 7: esential isn't allowed here. Did you mean essential?`
  expect refusal(`"discharge_loss_percent": 10,`, "")
    == `"battery.discharge_loss_percent": is needed`
  expect refusal(`: 10,`, `: 100,`) == `"battery.discharge_loss_percent": must be 0 to 99`
  expect refusal(`"charge_wh": 500`, `"charge_wh": 1001`)
    == `"battery": has more charge than capacity`
  expect refusal(`"reserve_wh": 200`, `"reserve_wh": 1001`)
    == `"battery": has a reserve above its capacity`
  expect refusal("[1, 2, 3, 4]", "[]") == `"solar_wh": needs at least one hour`
  expect refusal("[1, 2, 3, 4]", "[1, -2]") == `"solar_wh[1]": must be 0 to 1000000000`
  expect refusal(`"days_cut": 3`, `"days_cut": 8`) == `"meters[1].days_cut": must be 0 to 7`
  expect refusal(`"to": 23`, `"to": 18`) == `"basic[0]": from and to must differ`
  expect refusal(`"to": 6`, `"to": 0`) == `"meters[1].jobs[0]": from and to must differ`
  expect refusal(`"hours": 2`, `"hours": 0`) == `"meters[1].jobs[0].hours": must be at least 1`
  expect refusal(`"Mill"`, `" "`) == `"meters[1].name": can't be blank`
  expect refusal(`"Mill"`, `"clinic"`) == `two meters are named clinic`
  expect refusal(`"watts": 50`, `"watts": 1000000000`)
    == `the uses of Clinic add up to more than 1,000,000,000 W`
}

test "every span by the clock covers the hours from its start up to its end" {
  from = each(0..24)
  to = each(0..=24)
  if from == to { return }

  // The plan begins at 22:00, and lasts two days.
  var covered = List.filled(48, false), time = from
  loop {
    covered[(time + 2) % 24] = true
    covered[(time + 2) % 24 + 24] = true
    time += 1
    if time % 24 == to % 24 { break }
  }

  span = "\"from\": {from}, \"to\": {to}"
  village = load(
    sample
      .replace("[1, 2, 3, 4]", "[0{", 0".repeat(47)}]")
      .replace(`"from": 0, "to": 6`, "JOB")
      .replace(`"from": 18, "to": 23`, span)
      .replace("JOB", span)
  ).village
  expect village.basic_wh.map(wh => wh == 20) == covered
  expect village.meters[1].jobs[0].may_run == covered
}
