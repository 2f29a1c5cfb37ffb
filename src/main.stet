// relief run --plan FILE --data FOLDER
// relief resolve ORDER ACCEPTED --data FOLDER
//
// Reads supply requests from standard input, orders what's uncovered from the warehouses, and
// prints what becomes of each request.
import cli
import io
import json { Json }
import settings
import system
import web
import ./journal { Journal }
import ./plan { InvalidPlan, OrderLimit, Plan, Quantities }
import ./worker

// Merges relief teams' supply requests, and orders what's uncovered from warehouses.
type Command =
  | run(Run)  // read requests from standard input, and print what becomes of them
  // record an answer that a warehouse gave some other way
  | resolve(order: Text, accepted: Int, Resolve)

data Run {
  plan: cli.File,           // the places, items, kits, periods and warehouses
  data: cli.File,           // where the journal is kept
  hold: Duration = 5s,      // how long to gather requests before merging them
  retry: Positive = 30s,    // how long to leave a warehouse that's busy or short
  timeout: Positive = 10s,  // how long to wait for a warehouse's answer
}

data Resolve {
  data: cli.File,  // where the journal is kept
}

type Positive = Duration where it > 0s, "has to be more than 0"

Command is cli.Cli
Resolve is cli.Cli { data as "--data FOLDER" }

Run is cli.Cli {
  plan as "--plan FILE"
  data as "--data FOLDER"
  hold as "--hold DURATION"
  retry as "--retry DURATION"
  timeout as "--timeout DURATION"
}

data PlanFile is Json {
  places: List<Text>,
  items: List<Text>,
  kits: Map<Text, Quantities> = Map(),
  periods: Map<Text, Moment>,
  warehouses: Map<Text, system.Setting>,
  // These are decoded one by one, since `read_json`'s message may leave out the warehouse's name.
  order_limits: Map<Text, json.RawJson> = Map(),
}

fn PlanFile.checked_limits(self) -> Map<Text, OrderLimit> {
  var limits = Map<Text, OrderLimit>()
  for name, value in @order_limits {
    if not @warehouses.has(name) {
      fail InvalidPlan { reason: "there's an order limit for an unknown warehouse, '{name}'" }
    }

    limits[name] = json.decode_strict<OrderLimit>(value.text()) catch _ {
      fail InvalidPlan {
        reason: "the order limit for '{name}' has to be a whole number from 1 to 10^12",
      }
    }
  }

  limits
}

fn load_setup(options: Run) -> worker.Setup {
  file = settings.load(() => {
    :run(given) = cli.given<Command>() else panic("only `run` loads the plan")
    settings.read_json<PlanFile>(given.plan.path())
  })

  if file.warehouses.is_empty() { fail InvalidPlan { reason: "it has no warehouses" } }

  var warehouses = Map<Text, web.Client>()
  for name, address in file.warehouses {
    url = settings.parse_url(address)
      else fail InvalidPlan { reason: "the warehouse '{name}' needs an http or https URL" }
    warehouses[name] = web.Client { site: web.site(url), timeout: options.timeout }
  }

  plan = Plan.new(file.places, file.items, file.kits, file.periods, file.checked_limits())
  worker.Setup { plan, warehouses, hold: options.hold, retry: options.retry }
}

fn run(options: Run) -> u8 {
  setup = load_setup(options) catch e { return io.report(2, "relief: bad plan: {e}") }
  journal = Journal.open(options.data.path()) catch e { return io.report(1, "relief: {e}") }
  setup.check_fits(journal.ledger, Clock.now()) catch e {
    return io.report(2, "relief: bad plan: {e}")
  }

  worker.run(setup, journal) catch e { return io.report(1, "relief: {e}") }
  0
}

// The next run tells the teams, and orders what wasn't accepted.
fn resolve(order_id: Str, accepted: Int, options: Resolve) {
  var journal = Journal.open_existing(options.data.path())
  journal.record(:answered(order_id, accepted))
  journal.save()
}

fn main() -> u8 {
  command = cli.read<Command>("relief") catch e { return cli.report(e) }
  match command {
    :run(options) => run(options)
    :resolve(order_id, accepted, options) => {
      resolve(order_id, accepted, options) catch e { return io.report(1, "relief: {e}") }
      0
    }
  }
}
