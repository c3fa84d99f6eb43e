// Fills the built server's memory with each kind of record, in drawn amounts and orders. With a
// restart on the way it has to hold about as much as without, and once it's full it has to answer
// after a crash. Set SEED to draw other workloads.
import exec
import io
import net
import random
import tasks
import unix
import ./harness {
  Client, Crews, date, first_port, folder, kill, memory_limit, registrations, start_server,
}

type Growth = surveys | crews | corrections | names | stations

// Crews follow one route on every round, or a new one on each. Neither is the order of the
// stations in a snapshot.
type Order = one_route | new_routes

// Rounds of commands, each of which adds one kind of record for every station on the route.
type Workload {
  mostly: Growth,
  order: Order,
  rng: random.Rng,
  route: List<Int>,
  station_count: Int = 0,
  day: Int = 0,
  crew: Int = 0,
  potential: Int = 0,  // of the reading that's corrected
  renames: Int = 0,
}

fn Workload.new(mostly: Growth, order: Order, seed: Int) -> Workload {
  var rng = random.new(seed), route = List.filled_by(rng.between(1000, 4000), i => i)
  rng.shuffle(edit route)
  Workload { mostly, order, rng, route }
}

// Returns a station's name once it has been renamed that many times.
fn name_after(station: Int, renames: Int) -> Text {
  if renames == 0 { "TS-{station}" } else { "TS-{station}/{renames}" }
}

fn Workload.next_round(edit self) -> List<Text> {
  if @station_count == 0 {
    @station_count = @route.size
    return registrations(0, @route.size)
  }

  if @order is :new_routes { @rng.shuffle(edit @route) }
  names = @route.map(station => name_after(station, @renames))
  if @day == 0 {
    @day = 1
    return names.map(each => "FILE {each} {date(0)} N CSE 0")
  }

  var growth = if @rng.chance(0.9) { @mostly } else { Growth.all[@rng.below(Growth.all.size)] }
  if growth is :stations and @station_count + @route.size > 100_000 { growth = :surveys }
  match growth {
    :surveys => {
      @day += 1
      names.map(each => "FILE {each} {date(@day)} N CSE -900")
    }
    :crews => {
      @crew += 1
      names.map(each => "FILE {each} {date(1)} C{@crew} CSE -900")
    }
    :corrections => {
      @potential += 1
      names.map(each => "CORRECT {each} {date(0)} N CSE {@potential - 1} CSE {@potential} KIM slip")
    }
    :names => {
      @renames += 1
      @route.map(
        station => "RENAME {name_after(station, @renames - 1)} {name_after(station, @renames)}"
      )
    }
    :stations => {
      @station_count += @route.size
      registrations(@station_count - @route.size, @station_count)
    }
  }
}

// Sends rounds until `count` commands have been confirmed or one has no room, and returns how many
// were confirmed.
fn send_rounds(port: net.Port, edit workload: Workload, count: Int = Int.max_value()) -> Int {
  var crews = Crews(port), total = 0
  while total < count {
    round = workload.next_round()
    confirmed = crews.send(round)
    total += confirmed
    if confirmed < round.size { break }
  }

  total
}

fn start(port: net.Port) -> exec.Child { start_server(port, memory_limit("24M")) }

// Removes the records too.
fn check_after_a_crash(port: net.Port, take full: exec.Child) {
  kill(full)
  server = start(port)
  var client = Client(port)
  client.check("DEFICIENT 100000000 100000000", "OK 0")
  kill(server)
  for file in io.list_names(folder(port)) { io.remove("{folder(port)}/{file}") }
}

fn check_room(port: net.Port, drawn: Workload, ending: unix.SignalKind) {
  var workload = copy drawn, server = start(port)
  without = send_rounds(port, edit workload)
  check_after_a_crash(port, server)

  workload = drawn
  server = start(port)
  before = send_rounds(port, edit workload, without * 8 / 10)
  _ = exec.stop(server, ending, 60s)
  server = start(port)
  total = before + send_rounds(port, edit workload)

  Console.print("{drawn.mostly.name}, {drawn.order.name}: {without}, or {total} with a restart")

  // It may hold more, since a restart wins back up to 1.5 MB of holes, whatever the limit.
  if total < without - without / 10 { panic("a restart took room") }
  check_after_a_crash(port, server)
}

fn main() {
  port = first_port()
  seed = Env.get("SEED")?.to_int() else 0
  _ = tasks.map_index(Order.all.size, i => {
    var rng = random.stream(seed, i)
    for growth in Growth.all {
      workload = Workload(growth, Order.all[i], rng.below(1 << 32))
      check_room(port + net.Port(i), workload, if rng.chance(0.5) { :kill } else { :term })
    }
  })
}
