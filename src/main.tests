// These tests run the real main on a simulated machine.
import server/scenarios { CommandResult, run_command }

with scenarios

const quiet = """
  \{"seconds": 2, "points": ["a", "b"], "tablets": [
    \{"name": "ann", "demand_kbps": 1200, "signals_dbm": \{"a": -50}, "closes_at_ms": 1500},
    \{"name": "far", "demand_kbps": 1200, "signals_dbm": \{"a": -90}},
    \{"name": "idle", "demand_kbps": 0, "signals_dbm": \{"b": -60}}
  ]}
  """

fn with_tool(scene: fn()) {
  scenarios.run(main, autostart: false, files: [("quiet.json", quiet)], scene)
}

test "the report shows who was served, and who wasn't" {
  expected = """
    3 tablets and 2 points for 2 s, with seed 1.
    Packets delivered: 50 of 150 (33.3%).
    Handovers: none.

    TABLETS
    Tablet  Point  dBm  kbit/s  Packets  Served  Mean delay  Worst delay  Copies dropped
    ann     a      -50    1200    50/50  100.0%        3 ms         3 ms               0
    far     -        -    1200    0/100    0.0%           -       990 ms               0
    idle    b      -60       0      0/0       -           -            -               0

    HANDOVERS
    None.

    LEARNED
    None.

    POINTS
    Point  Tablets  Peak load  Final load  Airtime used  Reboots
    a            1         3%          0%          0.7%        0
    b            1         0%          0%          0.0%        0

    LOAD OVER TIME
    Point  0.2 s  0.4 s  0.6 s  0.8 s  1.0 s  1.2 s  1.4 s  1.6 s  1.8 s  2.0 s
    a         0%     0%     0%     0%     0%     3%     3%     0%     0%     0%
    b         0%     0%     0%     0%     0%     0%     0%     0%     0%     0%

    """

  with_tool(() => {
    expect run_command("quiet.json") == CommandResult { stdout: expected }
    expect run_command("--seed 9", input: quiet).stdout == expected.replace("seed 1", "seed 9")
  })
}

test "each kind of failure has its exit code" {
  with_tool(() => {
    expect run_command("", input: quiet.replace(`"b": `, `"c": `))
      == CommandResult { exit_code: 1, stderr: "tablets: there's no point named \"c\"\n" }
    expect run_command("x")
      == CommandResult { exit_code: 2, stderr: "tablets: \"x\": no such file or folder\n" }
    expect run_command("quiet.json --seed x").exit_code == 2
  })
}

// Each tablet costs 28.5% at a. The old one is asked first, as it would cost the least at b.
const crowded = """
  \{"seconds": 2, "points": ["a", "b"], "tablets": [
    \{"name": "old", "demand_kbps": 12000, "signals_dbm": \{"a": -50, "b": -60},
     "when_invited": "refuses"},
    \{"name": "new", "demand_kbps": 12000, "signals_dbm": \{"a": -50, "b": -66}}
  ], "events": [\{"type": "reboot", "at_ms": 1400, "point": "b", "for_ms": 900}]}
  """

test "the report shows each handover, and what the points have learned" {
  expected = """
    HANDOVERS
       Time  Tablet  From  Invited to  dBm  Busier load  Outcome                  Joined  Took  Forwarded
    1.104 s  old     a     b           -60   57% -> 29%  refused                  -          -          -
    1.204 s  new     a     b           -66   57% -> 33%  moved                    b       2 ms          6
    1.809 s  new     b     -             -            -  lost point, reconnected  a       2 ms          0

    LEARNED
    Point  Tablet  Refusals  Left alone until
    a      old            1            11.1 s

    """

  with_tool(() => {
    output = run_command("", input: crowded).stdout
    expect output.contains("Handovers: 1 moved; 1 refused; 1 lost point, reconnected.\n")
    expect output.contains(expected)
    expect run_command("--no-invitations", input: crowded).stdout.contains("Handovers: none.")
  })
}

const cases: [(Str, Str)] = embed "cases/"

// A run of the command, with its exact answer. A file in cases/ has a section for each field that
// isn't empty or 0, under a heading such as `--- input`. A blank line separates the sections.
data Case {
  arguments: Str = "",
  files: List<(Str, [u8])> = [],
  input: Str = "",
  expected: CommandResult = CommandResult {},
}

fn Case.parse(text: Str) -> Case {
  var case = Case {}
  for section in text.trim_prefix("--- ").split_text("\n--- ") {
    (heading, some(body)) = section.cut('\n') else panic("a heading has a line to itself")
    match heading.words().list() {
      ["arguments"] => case.arguments = body.trim()
      ["file", name] => case.files.push((name, body.bytes))
      ["input"] => case.input = body
      ["exit", "code"] => case.expected.exit_code = body.trim().to_int() else panic("it's a number")
      ["output"] => case.expected.stdout = body
      ["error"] => case.expected.stderr = body
      else => panic("a case has no section named {heading}")
    }
  }

  case
}

fn check_case(name: Str) {
  (_, text) = cases.first_where(((path, _)) => path == "{name}.txt")
    else panic("there's no case named {name}")

  case = Case.parse(text)
  scenarios.run(main, autostart: false, files: case.files, () => {
    expect run_command(case.arguments, input: case.input) == case.expected
  })
}

const this_file: Str = embed "main.tests"

test "every file in cases/ has a test below" {
  (path, _) = each(cases)
  expect this_file.contains(`check_case("` + path.trim_suffix(".txt") + `")`)
}

test "tablets leave a point that stays unplugged, even those that refuse invitations" {
  check_case("outages/long-unplug")
}

test "tablets wait out a short outage" { check_case("outages/short-unplug") }

test "unplugs that touch are one outage, and the point is back as soon as its wire is" {
  check_case("outages/touching-unplugs")
}

test "nobody joins a point that starts without its wire" {
  check_case("outages/start-without-wire")
}

test "nobody is invited to a neighbor that it would overload" {
  check_case("limit/overloaded-neighbor")
}

test "a move may fill a neighbor to exactly 100%" { check_case("limit/exactly-full") }

test "a move may not fill a neighbor to a hair over 100%" { check_case("limit/a-hair-over-full") }

test "a weak tablet that's been agreed to still counts toward the limit of 100%" {
  check_case("limit/agreed-weak-tablet-counts")
}

test "a slow wire delays a lesson, but takes nothing from it" { check_case("wire/slow-wire") }

test "a wire of 101 ms allows no invitations" { check_case("wire/too-slow-for-invitations") }

test "a scenario can be read from a file, and --seed chooses the faults of its bad network" {
  check_case("wire/seed-on-a-bad-network")
}

test "the points of a channel share its airtime, with no invitations too" {
  check_case("channels/shared-airtime")
}

test "a channel counts a tablet once, as it leaves one of its points for another" {
  check_case("channels/counted-once")
}

test "a point can't be on two channels" { check_case("channels/point-listed-twice") }

test "nobody is invited to an idle point whose channel has no room" {
  check_case("channels/idle-point-on-full-channel")
}

test "two points of a channel don't promise the same room" {
  check_case("channels/room-promised-once")
}

test "a tablet is moved to another channel, and not to an idle point on its own" {
  check_case("channels/idle-point-on-own-channel")
}

test "a channel's load can call for a move that no point's would, and the first point makes it" {
  check_case("channels/first-point-moves")
}

test "a tablet moves within a full channel, but only if it would cost less" {
  check_case("channels/move-within-channel")
}

test "channels are reported in the order listed, and their points take turns in the scenario's" {
  check_case("channels/listed-out-of-order")
}

test "tablets that walk next door follow, though their old point is under half full" {
  check_case("weak/walk-next-door")
}

test "with no invitations, weak tablets stay where they are" { check_case("weak/no-invitations") }

test "a tablet is weak below -75 dBm, and needs a neighbor at -75 or better" {
  check_case("weak/threshold")
}

test "a weak tablet moves within a quiet channel, to the point where it costs least" {
  check_case("weak/move-within-channel")
}

test "a weak tablet that refuses or ignores an invitation stays, and gets the usual pause" {
  check_case("weak/refusals")
}

test "a tablet is weak only while its lesson is running" { check_case("weak/only-while-running") }

test "tablets that fell back on a distant point come home after a reboot" {
  check_case("weak/home-after-reboot")
}

test "a weak tablet whose move fails goes back, and is invited to the next best point" {
  check_case("weak/failed-move")
}

test "a weak tablet that ignores its invitation doesn't hold up an overloaded class" {
  check_case("weak/busy-class-not-held-up")
}

test "tablets that swap rooms stay on weak signals, as no one move would lower the busier load" {
  check_case("weak/swapped-rooms")
}

test "a quiet channel's invitation stands after a busy channel's tablet got there first" {
  check_case("weak/invitation-stands")
}

test "after a power cut, each class goes back to its own point" { check_case("search/power-cut") }

test "a tablet doesn't wait for its own point if another is on the air" {
  check_case("search/another-point-on-air")
}

test "a point that's back just before its tablet gives up on it counts as untried" {
  check_case("search/own-point-untried")
}

test "a point that's back before the tablet chooses is found, and a later one is missed" {
  check_case("search/late-point-missed")
}

test "tablets that walk into range join the nearest point, whichever beacon comes first" {
  check_case("search/walk-into-range")
}

test "a second power cut, just as the tablets choose, leaves them in the wrong rooms" {
  check_case("search/second-power-cut")
}

test "a row counts the packets that follow a tablet after it has moved again" {
  check_case("report/forwarded-after-second-move")
}

test "a row counts the packets forwarded for a tablet that's still searching" {
  check_case("report/forwarded-while-searching")
}

test "a move ends at a third point if both of its own go down" {
  check_case("report/move-ends-elsewhere")
}
