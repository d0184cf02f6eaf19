import ./src/helpers { ideal_battery }
import ./src/jobs { Job }
import ./src/supply { Supply }
import ./src/village { DaysCut, Kind }

const nothing: List<Wh> = [0, 0, 0]

// An evening, a dark dawn and a sunny noon.
fn village(spare_wh: Wh, meters: List<Meter>, basic_wh: List<Wh> = nothing) -> Village {
  battery = ideal_battery(2000, 200 + spare_wh)
  Village { supply: Supply { battery, inverter_w: 1000, solar_wh: [0, 0, 800] }, basic_wh, meters }
}

fn needing(kind: Kind, essential_wh: List<Wh>) -> Meter {
  Meter { name: kind.name, kind, essential_wh, extra_wh: nothing }
}

fn wanting(kind: Kind, extra_wh: List<Wh>, days_cut: DaysCut = 0) -> Meter {
  Meter { name: kind.name, kind, days_cut, essential_wh: nothing, extra_wh }
}

// Each meter's allowances, hour by hour.
fn allowed(village: Village) -> List<List<Int>> {
  rows = plan(village).allowances
  List.filled_by(village.meters.size, meter => rows.map(row => Int(row[meter].total())))
}

test "the evening's extras leave enough for the clinic at dawn" {
  meters = [wanting(:shop, [500, 0, 0]), needing(:clinic, [100, 300, 100])]
  expect allowed(village(500, meters)) == [[100, 0, 0], [100, 300, 100]]
}

test "when essentials don't fit, the clinic's dawn comes before a shop's evening" {
  meters = [needing(:shop, [300, 0, 300]), needing(:clinic, [0, 300, 0])]
  expect allowed(village(400, meters)) == [[100, 0, 300], [0, 300, 0]]
}

test "a clinic's extras are as optional as anyone's" {
  meters = [wanting(:clinic, [300, 0, 0]), needing(:shop, [0, 300, 0])]
  expect allowed(village(300, meters)) == [[0, 0, 0], [0, 300, 0]]
}

test "every home gets the basic allowance without asking, before any extra" {
  meters = [
    wanting(:shop, [500, 0, 0], days_cut: 7),
    wanting(:home, nothing),
    wanting(:home, nothing),
  ]
  expect allowed(village(250, meters, basic_wh: [50, 50, 0]))
    == [[50, 0, 0], [50, 50, 0], [50, 50, 0]]
}

test "a basic allowance gives way to essentials, equally for every home and hour" {
  meters = [
    needing(:shop, [0, 200, 0]),
    wanting(:home, nothing, days_cut: 7),
    wanting(:home, nothing),
  ]
  expect allowed(village(280, meters, basic_wh: [50, 50, 0]))
    == [[0, 200, 0], [20, 20, 0], [20, 20, 0]]
}

test "each day cut earns one more share of the extras" {
  meters = [wanting(:home, [500, 0, 0]), wanting(:home, [500, 0, 0], days_cut: 2)]
  expect allowed(village(400, meters)) == [[100, 0, 0], [300, 0, 0]]
}

test "only essentials may use the carry-over" {
  carrying = Village { ..village(0, [wanting(:shop, [0, 0, 800])]), carry_over_wh: 900 }
  expect allowed(carrying) == [[0, 0, 100]]
  expect allowed(Village { ..carrying, meters: [needing(:shop, [0, 0, 800])] }) == [[0, 0, 800]]
}

test "a village with no meters just charges its battery" {
  expect plan(village(0, [])).flows.map(flow => flow.closing) == [200, 200, 1000]
}

// A shop with a job of one hour. `window` has a # for each hour in which it may run.
fn milling(watts: Wh, window: Str, days_cut: DaysCut = 0) -> Meter {
  job = Job { name: "mill", watts, hours: 1, may_run: window.bytes.map(mark => mark == '#') }
  Meter { ..wanting(:shop, nothing, days_cut), jobs: [job] }
}

test "a job moves into the sun, and comes before extras" {
  meters = [wanting(:home, [0, 0, 800]), milling(700, "###")]
  expect allowed(village(0, meters)) == [[0, 0, 100], [0, 0, 700]]
}

test "a job waits for essentials and basic allowances, and extras get what it can't use" {
  meters = [milling(700, "###"), needing(:shop, [0, 0, 60]), wanting(:home, [0, 0, 500])]
  expect allowed(village(0, meters, basic_wh: [0, 0, 41])) == [[0, 0, 0], [0, 0, 60], [0, 0, 541]]
}

test "a job with no sun only gets what the extras leave" {
  meters = [milling(300, "##.", days_cut: 7), wanting(:home, [200, 0, 0])]
  expect allowed(village(499, meters)) == [[0, 0, 0], [200, 0, 0]]
  expect allowed(village(500, meters)) == [[300, 0, 0], [200, 0, 0]]
}

test "when only one job fits, it's that of whoever was cut most" {
  meters = [milling(700, "..#"), milling(700, "###", days_cut: 1)]
  expect allowed(village(0, meters)) == [[0, 0, 0], [0, 0, 700]]
}

test "a job that could run at any time leaves room for one that can't" {
  meters = [milling(700, "###"), milling(700, "..#")]
  expect allowed(village(700, meters)) == [[700, 0, 0], [0, 0, 700]]
}
