import ./rehearsal { rehearse }
import ./samples { Sample, dual_stack, move, parent_zone, retire, set_lifetime, update_parent }
import ./small_worlds { Brief, SmallWorld }

// The sample's record has a lifetime of 600 seconds, and its slowest server is 30 behind.
fn lifetime_changes(sample: Sample, lifetimes: Lifetimes) -> List<(Int, Int)> {
  draft(sample.scenario(), lifetimes).histories[0].changes().filter_map(change => {
    if change.update is :set_lifetime(lifetime) { (change.at, Int(lifetime)) } else { none }
  })
}

fn retirements(sample: Sample, lifetimes: Lifetimes) -> List<Int?> {
  draft(sample.scenario(), lifetimes).retired_at
}

test "a lifetime is shortened just in time, and restored when the old address goes" {
  sample = Sample { timetable: [move(1000, "192.0.2.2")] }
  expect lifetime_changes(sample, :shortened_to(60)) == [(460, 60), (1090, 600)]
  expect retirements(sample, :shortened_to(60)) == [1090, none]

  a_second_later = Sample { timetable: [set_lifetime(461, 60), move(1000, "192.0.2.2")] }
  expect retirements(a_second_later, :as_timetabled) == [1091, none]
  expect retirements(a_second_later, :unshortened) == [1630, none]
}

test "a move that comes too soon waits for the long copies" {
  sample = Sample { timetable: [move(100, "192.0.2.2")] }
  expect lifetime_changes(sample, :shortened_to(60)) == [(0, 60), (630, 600)]
  expect retirements(sample, :shortened_to(60)) == [630, none]
}

test "moves that are close together share one short spell" {
  timetable = [move(1000, "192.0.2.2"), move(1630, "192.0.2.3"), move(5000, "192.0.2.4")]
  expect lifetime_changes(Sample { timetable }, :shortened_to(60))
    == [(460, 60), (1720, 600), (4460, 60), (5090, 600)]
}

test "a lifetime is left alone if shortening it wouldn't help" {
  sample = Sample { timetable: [move(1000, "192.0.2.2")] }
  expect lifetime_changes(sample, :shortened_to(3600)).is_empty()

  groups = `{"name": "a", "resolvers": 1, "lookups_per_hour": 0, "min_lifetime": 700}`
  expect lifetime_changes(Sample { ..sample, groups }, :shortened_to(60)).is_empty()
  expect retirements(Sample { ..sample, groups }, :shortened_to(60)) == [1730, none]
}

fn with_a_second_record(address: Str, timetable: List<Text>) -> Sample {
  records = """
    \{"name": "ns.xx", "address": "192.0.2.1", "lifetime": 600},
    \{"name": "www.xx", "address": "{address}", "lifetime": 600}
    """
  Sample { records, timetable }
}

test "a lifetime is left alone if the old address stays in service" {
  sample = with_a_second_record("192.0.2.1", [move(1000, "192.0.2.2")])
  expect lifetime_changes(sample, :shortened_to(60)).is_empty()
}

test "a lifetime is left alone for a move in the first second, when it's too late to help" {
  sample = Sample { timetable: [move(0, "192.0.2.2")] }
  expect lifetime_changes(sample, :shortened_to(60)).is_empty()
}

test "a lifetime is shortened later, or not at all, if another record holds the address up" {
  (at, changes) = each((1200, [(660, 60), (1290, 600)].list()), (1540, []))
  moves = [move(1000, "192.0.2.2"), move(at, "192.0.2.2", "www.xx")]
  sample = with_a_second_record("192.0.2.1", moves)
  expect lifetime_changes(sample, :shortened_to(60)) == changes
  expect retirements(sample, :shortened_to(60)) == [at + 90, none]
}

test "a lifetime is shortened later, or not at all, if the parent's copies hold the address up" {
  (delay, changes, retirement) = each(
    (0, [(460, 60), (1090, 600)].list(), 1090),
    (250, [(670, 60), (1300, 600)], 1300),
    (579, [(999, 60), (1629, 600)], 1629),
    (580, [], 1630),
    (900, [], 1950),
  )

  sample = Sample { parent: parent_zone(50, delay), timetable: [move(1000, "192.0.2.2")] }
  expect lifetime_changes(sample, :shortened_to(60)) == changes
  expect retirements(sample, :shortened_to(60)) == [retirement, none]
}

// The old address could go 630 seconds after the move, or 90 if it's cut to 60.
test "a retirement goes to the next multiple, even if the one before is nearer" {
  (moved_at, retirement) = each((970, 1600), (971, 1700), (1019, 1700), (1020, 1700), (1070, 1700))
  sample = Sample { round_to: 100, timetable: [move(moved_at, "192.0.2.2")] }
  expect retirements(sample, each(:unshortened, :as_timetabled)) == [retirement, none]
}

// With the retirement at 1200, the last second for the shortening is 570.
test "a lifetime is shortened at the last multiple in time, and restored at the rounded retirement" {
  sample = Sample { round_to: 100, timetable: [move(1020, "192.0.2.2")] }
  expect lifetime_changes(sample, :shortened_to(60)) == [(500, 60), (1200, 600)]
  expect retirements(sample, :shortened_to(60)) == [1200, none]
}

test "a lifetime isn't shortened before the start, or before the record takes the address" {
  at_once = Sample { round_to: 100, timetable: [move(110, "192.0.2.2")] }
  expect lifetime_changes(at_once, :shortened_to(60)) == [(0, 60), (700, 600)]

  // The first address is on time, and the last second for the other's shortening is 570.
  (arrival, shortened_at) = each((499, 500), (501, 501), (570, 570))
  timetable = [move(arrival, "192.0.2.2"), move(1020, "192.0.2.3"), retire(2000, "192.0.2.1")]
  expect lifetime_changes(Sample { round_to: 100, timetable }, :shortened_to(60))
    == [(shortened_at, 60), (1200, 600)]
}

test "our own steps, an added update and a lasting lifetime aren't rounded" {
  sample = Sample {
    round_to: 100,
    parent: parent_zone(0, 0),
    timetable: [set_lifetime(333, 90), move(1020, "192.0.2.2"), set_lifetime(1777, 900)],
  }

  expect lifetime_changes(sample, :as_timetabled) == [(333, 90), (1777, 900)]
  expect lifetime_changes(sample, :shortened_to(60)) == [(500, 60), (1200, 600), (1777, 900)]
  expect draft(sample.scenario(), :shortened_to(60)).parent is some(parent)
    and parent.histories[0]?.changes() == [Change { at: 1020, update: :move(1) }]
}

test "a lifetime is left alone if the rounded retirement would be the same" {
  (moved_at, is_cut) = each((1370, false), (1371, true), (1910, true), (1911, false))
  sample = Sample { round_to: 1000, timetable: [move(moved_at, "192.0.2.2")] }
  expect lifetime_changes(sample, :shortened_to(60)).is_empty() != is_cut
}

test "being on time goes by the rounded retirement" {
  (wanted, retirement) = each((1630, 1100), (1699, 1100), (1700, 1700))
  sample = Sample {
    round_to: 100,
    timetable: [move(1000, "192.0.2.2"), retire(wanted, "192.0.2.1")],
  }

  expect retirements(sample, :shortened_to(60)) == [retirement, none]
}

test "a record that doesn't move keeps its timetabled lifetimes" {
  sample = Sample { timetable: [set_lifetime(5, 90)] }
  expect lifetime_changes(sample, each(:unshortened, :shortened_to(60))) == [(5, 90)]
}

test "a record that stays isn't cut for the move of its name's other record" {
  restoring: List<Text> = each([set_lifetime(2000, 600)], [])
  timetable = [set_lifetime(500, 90), move(1000, "2001:db8::2")] + restoring
  sample = Sample { records: dual_stack, timetable }
  expect lifetime_changes(sample, each(:unshortened, :shortened_to(60))).is_empty()
}

test "a record that stays takes a lasting lifetime in its own second, before the move or after" {
  (at, lifetime, changes) =
    each((700, 900, [(700, 900)].list()), (1000, 60, []), (1001, 60, [(1001, 60)]))

  timetable = [set_lifetime(500, 90), set_lifetime(at, lifetime), move(1000, "2001:db8::2")]
  sample = Sample { records: dual_stack, timetable }
  expect lifetime_changes(sample, each(:unshortened, :shortened_to(60))) == changes
}

test "a record that has moved isn't cut for the later move of its name's other record" {
  timetable = [move(100, "192.0.2.2"), set_lifetime(500, 90), move(1000, "2001:db8::2")]
  expect lifetime_changes(Sample { records: dual_stack, timetable }, :unshortened).is_empty()
}

test "a lifetime lasts if it's longer or follows its name's last move, and waits for no other's" {
  (at, lifetime, changes) =
    each((500, 900, [(500, 900)].list()), (1000, 60, []), (1001, 60, [(1001, 60)]))

  timetable = [move(100, "192.0.2.2"), set_lifetime(at, lifetime), move(1000, "2001:db8::2")]
  expect lifetime_changes(Sample { records: dual_stack, timetable }, :unshortened) == changes
}

test "a lasting lifetime that's the short one just carries on" {
  sample = Sample { timetable: [move(1000, "192.0.2.2"), set_lifetime(1001, 60)] }
  expect lifetime_changes(sample, :unshortened) == [(1001, 60)]
  expect lifetime_changes(sample, :shortened_to(60)) == [(460, 60)]
}

test "a step that changes nothing neither makes a lifetime last nor puts it off" {
  prepared = [set_lifetime(500, 90), move(1000, "192.0.2.2"), set_lifetime(2000, 90)]
  expect lifetime_changes(Sample { timetable: prepared }, :unshortened).is_empty()

  lowered = [move(1000, "192.0.2.2"), set_lifetime(1500, 90), move(2000, "192.0.2.2")]
  expect lifetime_changes(Sample { timetable: lowered }, :unshortened) == [(1500, 90)]
}

test "a missing update is added in the second of the last move that changes anything" {
  moves = [move(100, "192.0.2.2"), move(300, "192.0.2.3"), move(400, "192.0.2.3")]
  sample = Sample { parent: parent_zone(60, 5), timetable: moves[..] + [update_parent(200)] }
  timetable = draft(sample.scenario(), each(:unshortened, :as_timetabled, :shortened_to(60)))
  expect timetable.parent is some(parent)
    and parent.histories[0]?.changes()
      == [Change { at: 200, update: :move(1) }, Change { at: 300, update: :move(2) }]
}

test "a draft keeps our updates, and adds just those that the parent lacks" (
  drawn: SmallWorld,
  short: Brief,
) {
  world = drawn.named_each_way()
  scenario = world.sample().scenario()
  timetable = draft(scenario, each(:unshortened, :as_timetabled, :shortened_to(short)))
  var sample = world.sample()
  for record in 0..2 {
    if world.sent_by(record, 30) is some(sent) and sent != world.address_at(record, 30) {
      last_move = world.move_times(record).last() else panic("it has moved")
      sample.timetable.push(update_parent(last_move, world.name(record), world.type(record)))
    }
  }

  expect timetable.parent == sample.scenario().timetable.parent
}

test "a draft keeps every move, and sends no visitor to a retired address" (
  drawn: SmallWorld,
  short: Brief,
) {
  world = drawn.named_each_way()
  scenario = world.sample().scenario()
  timetable = draft(scenario, each(:unshortened, :as_timetabled, :shortened_to(short)))
  for record, history in scenario.timetable.histories {
    for now in -1..80 {
      expect timetable.histories[record].answer_at(now).address == history.answer_at(now).address
    }
  }

  expect rehearse(scenario, timetable, 90).seen.sent_to_retired == 0
}

// For each address, how long after "not shortened" it's retired, in place of the world's own plan.
type Margin = Int where -2 <= it <= 2
type Margins = [Margin?; 8]

// Few of a world's own retirements are on time, and fewer are within a second of it.
fn SmallWorld.with_margins(self, margins: Margins) -> Scenario {
  scenario = @sample().scenario()
  var timetable = copy scenario.timetable
  for address, retired_at in draft(scenario, :unshortened).retired_at {
    if retired_at is some(at) and margins[address] is some(margin) {
      timetable.retired_at[address] = max(at + margin, 0)
    }
  }

  Scenario { ..scenario, timetable }
}

// Returns the addresses that the scenario retires, and that this draft retires no later.
fn on_time_in(timetable: Timetable, scenario: Scenario) -> List<Int> {
  List.filled_by(scenario.addresses.size, address => address).filter(address => {
    wanted = scenario.timetable.retired_at[address] else return false
    timetable.retired_at[address] is some(at) and at <= wanted
  })
}

test "an address stays on time, or else goes as early as if it were shortened at the start" (
  drawn: SmallWorld,
  margins: Margins,
  short: Brief,
) {
  world = drawn.named_each_way()
  scenario = world.with_margins(margins)
  cut_from_start = scenario.timetable.histories.map(history => {
    moves = history.changes().filter(change => change.update is :move(_))
    lifetime = min(short, history.first().lifetime)
    History(history.first(), moves + [Change { at: 0, update: :set_lifetime(lifetime) }])
  })

  on_time = on_time_in(draft(scenario, :unshortened), scenario)
  shortened = draft(scenario, :shortened_to(short))
  released = scenario.released_by(shortened.parent)
  soonest = earliest_retirements(cut_from_start, scenario.spread(), released)
  for address, retired_at in shortened.retired_at {
    if on_time.has(address) {
      expect on_time_in(shortened, scenario).has(address)
    } else {
      expect retired_at == soonest[address].map(at => world.next_round(at))
    }
  }
}

// Every second of a surge has to be paid for by an earlier retirement, and one that's wanted.
test "no shortening could wait for the next round second without putting off an address that isn't on time" (
  drawn: SmallWorld,
  margins: Margins,
  short: Brief,
) {
  world = drawn.named_each_way()
  scenario = world.with_margins(margins)
  on_time = on_time_in(draft(scenario, :unshortened), scenario)
  timetable = draft(scenario, :shortened_to(short))
  for record, history in timetable.histories {
    last_move = world.move_times(record).last() else continue
    for index, change in history.changes() {
      if change.update != :set_lifetime(short) { continue }

      // The lasting lifetime may happen to be the short one.
      if change.at >= last_move and world.lasting(record).0 == short { continue }

      var changes = history.changes(), histories = copy timetable.histories
      changes[index].at = world.next_round(change.at + 1)
      histories[record] = History(history.first(), changes)
      var later = earliest_retirements(
        histories,
        scenario.spread(),
        scenario.released_by(timetable.parent),
      ).map(each => each.map(at => world.next_round(at)))
      for address in on_time { later[address] = timetable.retired_at[address] }
      expect later != timetable.retired_at
    }
  }
}

test "a draft retires each address in the first round second after its last copy from anywhere" (
  drawn: SmallWorld,
  short: Brief,
) {
  world = drawn.named_each_way()
  scenario = world.sample().scenario()
  timetable = draft(scenario, each(:unshortened, :as_timetabled, :shortened_to(short)))
  var sources = List<(History, Int)>()
  for server in world.servers {
    sources += timetable.histories.map(history => (history, Int(server.delay)))
  }

  if world.parent is some(zone) and timetable.parent is some(parent) {
    sources += parent.held().map(sent => (sent, Int(zone.delay)))
  }

  var expected: List<Int?> = List.filled(scenario.addresses.size, 0)
  for (history, delay) in sources {
    for asked_at in -1..60 {
      answer = history.served_at(asked_at, delay)
      gone_at = world.next_round(asked_at + world.longest_kept(answer.lifetime) + 1)
      expected[answer.address] = expected[answer.address].map(at => max(at, gone_at))
    }
  }

  for history in scenario.timetable.histories { expected[history.latest.address] = none }
  expect timetable.retired_at == expected
}

test "a draft's lifetimes are as README.md and NOTES.md say, second by second" (
  drawn: SmallWorld,
  margins: Margins,
  short: Brief,
) {
  world = drawn.named_each_way()
  scenario = world.with_margins(margins)
  slowest = max(world.servers[0].delay, world.servers[1].delay)
  (unshortened, shortened) = (draft(scenario, :unshortened), draft(scenario, :shortened_to(short)))
  on_time = on_time_in(unshortened, scenario)
  expect draft(scenario, :as_timetabled).histories == scenario.timetable.histories
  for record, usual in world.lifetimes {
    moves = world.move_times(record)
    if world.name_move_times(record).is_empty() {
      expect unshortened.histories[record] == scenario.timetable.histories[record]
      expect shortened.histories[record] == scenario.timetable.histories[record]
      continue
    }

    // It's short once a long copy from before the next round second would outlast an address that
    // isn't on time, until that has gone.
    long_use = world.longest_kept(usual)
    seconds = List.filled_by(100, second => second)
    short_seconds = seconds.filter(now => seconds[..now + 1].any(second => {
      address = scenario.timetable.histories[record].answer_at(second).address
      at = shortened.retired_at[address] else return false
      next_move = moves.first_where(moved_at => moved_at > second) else return false
      last_copy = min(world.next_round(second + 1), next_move) - 1
      not on_time.has(address) and now < at <= last_copy + slowest + long_use
    }))

    (lasting, set_at) = world.lasting(record)
    for now in -1..100 {
      is_due = now >= set_at and moves.all(at => at <= now)
      expect unshortened.histories[record].answer_at(now).lifetime
        == if is_due { lasting } else { usual }

      is_lasting = is_due and short_seconds.all(second => second < now)
      expect shortened.histories[record].answer_at(now).lifetime
        == if is_lasting { lasting } else if short_seconds.has(now) { short } else { usual }
    }

    // Nothing but its steps tells it from another draft, or it could be compared twice.
    for history in [unshortened.histories[record], shortened.histories[record]] {
      expect History(history.first(), history.changes()) == history
    }
  }
}
