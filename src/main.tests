// These tests run the real main on a simulated machine.
import server/scenarios { CommandResult, run_command }

with scenarios

const quiet = """
  \{"seconds": 2, "points": ["a", "b"], "tablets": [
    \{"name": "ann", "demand_kbps": 1200, "signals_dbm": \{"a": -50}, "closes_at_ms": 1500},
    \{"name": "far", "demand_kbps": 1200, "signals_dbm": \{"a": -90}},
    \{"name": "idle", "demand_kbps": 0, "signals_dbm": \{"b": -60}}
  ]}
  """

fn with_tool(scene: fn()) {
  scenarios.run(main, autostart: false, files: [("quiet.json", quiet)], scene)
}

test "the report shows who was served, and who wasn't" {
  expected = """
    3 tablets and 2 points for 2 s, with seed 1.
    Packets delivered: 50 of 150 (33.3%).
    Handovers: none.

    TABLETS
    Tablet  Point  dBm  kbit/s  Packets  Served  Mean delay  Worst delay  Copies dropped
    ann     a      -50    1200    50/50  100.0%        3 ms         3 ms               0
    far     -        -    1200    0/100    0.0%           -       990 ms               0
    idle    b      -60       0      0/0       -           -            -               0

    HANDOVERS
    None.

    LEARNED
    None.

    POINTS
    Point  Tablets  Peak load  Final load  Airtime used  Reboots
    a            1         3%          0%          0.7%        0
    b            1         0%          0%          0.0%        0

    LOAD OVER TIME
    Point  0.2 s  0.4 s  0.6 s  0.8 s  1.0 s  1.2 s  1.4 s  1.6 s  1.8 s  2.0 s
    a         0%     0%     0%     0%     0%     3%     3%     0%     0%     0%
    b         0%     0%     0%     0%     0%     0%     0%     0%     0%     0%

    """

  with_tool(() => {
    expect run_command("quiet.json") == CommandResult { stdout: expected }
    expect run_command("--seed 9", input: quiet).stdout == expected.replace("seed 1", "seed 9")
  })
}

test "each kind of failure has its exit code" {
  with_tool(() => {
    expect run_command("", input: quiet.replace(`"b": `, `"c": `))
      == CommandResult { exit_code: 1, stderr: "tablets: there's no point named \"c\"\n" }
    expect run_command("x")
      == CommandResult { exit_code: 2, stderr: "tablets: \"x\": no such file or folder\n" }
    expect run_command("quiet.json --seed x").exit_code == 2
  })
}

// Each tablet costs 28.5% at a. The old one is asked first, as it would cost the least at b.
const crowded = """
  \{"seconds": 2, "points": ["a", "b"], "tablets": [
    \{"name": "old", "demand_kbps": 12000, "signals_dbm": \{"a": -50, "b": -60},
     "when_invited": "refuses"},
    \{"name": "new", "demand_kbps": 12000, "signals_dbm": \{"a": -50, "b": -66}}
  ], "events": [\{"type": "reboot", "at_ms": 1400, "point": "b", "for_ms": 900}]}
  """

test "the report shows each handover, and what the points have learned" {
  expected = """
    HANDOVERS
       Time  Tablet  From  Invited to  dBm  Busier load  Outcome                  Joined  Took  Forwarded
    1.104 s  old     a     b           -60   57% -> 29%  refused                  -          -          -
    1.204 s  new     a     b           -66   57% -> 33%  moved                    b       2 ms          6
    1.809 s  new     b     -             -            -  lost point, reconnected  a       2 ms          0

    LEARNED
    Point  Tablet  Refusals  Left alone until
    a      old            1            11.1 s

    """

  with_tool(() => {
    output = run_command("", input: crowded).stdout
    expect output.contains("Handovers: 1 moved; 1 refused; 1 lost point, reconnected.\n")
    expect output.contains(expected)
    expect run_command("--no-invitations", input: crowded).stdout.contains("Handovers: none.")
  })
}

fn check_output(input: Str, expected: Str, options: Str = "") {
  with_tool(() => {
    expect run_command(options, input: input) == CommandResult { stdout: expected }
  })
}

test "after a power cut, each class goes back to its own point" with scenarios {
  input = """
    \{"seconds": 10, "points": ["a", "b", "c"],
     "tablets": [
       \{"name": "x", "count": 2, "demand_kbps": 500,
        "signals_dbm": \{"a": -55, "b": -80, "c": -82}},
       \{"name": "y", "count": 2, "demand_kbps": 500,
        "signals_dbm": \{"b": -55, "c": -80, "a": -82}},
       \{"name": "z", "count": 2, "demand_kbps": 500,
        "signals_dbm": \{"c": -55, "a": -80, "b": -82}}
     ],
     "events": [
       \{"type": "reboot", "at_ms": 5000, "point": "a", "for_ms": 2000},
       \{"type": "reboot", "at_ms": 5000, "point": "b", "for_ms": 2000},
       \{"type": "reboot", "at_ms": 5000, "point": "c", "for_ms": 2000}
     ]}
    """

  expected = """
    6 tablets and 3 points for 10 s, with seed 1.
    Packets delivered: 2244 of 2250 (99.7%).
    Handovers: 6 lost point, reconnected.

    TABLETS
    Tablet  Point  dBm  kbit/s  Packets  Served  Mean delay  Worst delay  Copies dropped
    x-1     a      -55     500  374/375   99.7%      319 ms      2348 ms               0
    x-2     a      -55     500  374/375   99.7%      319 ms      2348 ms               0
    y-1     b      -55     500  374/375   99.7%      319 ms      2348 ms               0
    y-2     b      -55     500  374/375   99.7%      319 ms      2348 ms               0
    z-1     c      -55     500  374/375   99.7%      319 ms      2348 ms               0
    z-2     c      -55     500  374/375   99.7%      319 ms      2348 ms               0

    HANDOVERS
       Time  Tablet  From  Invited to  dBm  Busier load  Outcome                  Joined     Took  Forwarded
    5.480 s  x-1     a     -             -            -  lost point, reconnected  a       1772 ms          0
    5.480 s  x-2     a     -             -            -  lost point, reconnected  a       1772 ms          0
    5.480 s  y-1     b     -             -            -  lost point, reconnected  b       1772 ms          0
    5.480 s  y-2     b     -             -            -  lost point, reconnected  b       1772 ms          0
    5.480 s  z-1     c     -             -            -  lost point, reconnected  c       1772 ms          0
    5.480 s  z-2     c     -             -            -  lost point, reconnected  c       1772 ms          0

    LEARNED
    None.

    POINTS
    Point  Tablets  Peak load  Final load  Airtime used  Reboots
    a            2         2%          2%          2.1%        1
    b            2         2%          2%          2.1%        1
    c            2         2%          2%          2.1%        1

    LOAD OVER TIME
    Point  1.0 s  2.0 s  3.0 s  4.0 s  5.0 s  6.0 s  7.0 s  8.0 s  9.0 s  10.0 s
    a         0%     2%     2%     2%     2%     0%     0%     2%     2%      2%
    b         0%     2%     2%     2%     2%     0%     0%     2%     2%      2%
    c         0%     2%     2%     2%     2%     0%     0%     2%     2%      2%

    """

  check_output(input, expected)
}

test "a tablet doesn't wait for its own point if another is on the air" with scenarios {
  input = """
    \{"seconds": 10, "points": ["a", "b", "hall"],
     "tablets": [
       \{"name": "x", "demand_kbps": 500, "signals_dbm": \{"a": -55, "b": -80, "hall": -82}},
       \{"name": "y", "demand_kbps": 500, "signals_dbm": \{"b": -55, "a": -80, "hall": -82}}
     ],
     "events": [
       \{"type": "reboot", "at_ms": 5000, "point": "a", "for_ms": 600},
       \{"type": "reboot", "at_ms": 5000, "point": "b", "for_ms": 600}
     ]}
    """

  expected = """
    2 tablets and 3 points for 10 s, with seed 1.
    Packets delivered: 748 of 750 (99.7%).
    Handovers: 2 moved; 2 lost point, reconnected.

    TABLETS
    Tablet  Point  dBm  kbit/s  Packets  Served  Mean delay  Worst delay  Copies dropped
    x       a      -55     500  374/375   99.7%       25 ms       579 ms               0
    y       b      -55     500  374/375   99.7%       25 ms       581 ms               0

    HANDOVERS
       Time  Tablet  From  Invited to  dBm  Busier load  Outcome                  Joined  Took  Forwarded
    5.480 s  x       a     -             -            -  lost point, reconnected  hall    2 ms          0
    5.480 s  y       b     -             -            -  lost point, reconnected  hall    2 ms          0
    5.704 s  x       hall  a           -55    16% -> 8%  moved                    a       2 ms          1
    5.804 s  y       hall  b           -55     8% -> 1%  moved                    b       2 ms          0

    LEARNED
    None.

    POINTS
    Point  Tablets  Peak load  Final load  Airtime used  Reboots
    a            1         1%          1%          0.9%        1
    b            1         1%          1%          0.9%        1
    hall         0        16%          0%          1.2%        0

    LOAD OVER TIME
    Point  1.0 s  2.0 s  3.0 s  4.0 s  5.0 s  6.0 s  7.0 s  8.0 s  9.0 s  10.0 s
    a         0%     1%     1%     1%     1%     1%     1%     1%     1%      1%
    b         0%     1%     1%     1%     1%     1%     1%     1%     1%      1%
    hall      0%     0%     0%     0%     0%     0%     0%     0%     0%      0%

    """

  check_output(input, expected)
}

test "a point that's back just before its tablet gives up on it counts as untried" with scenarios {
  input = """
    \{"seconds": 10, "points": ["a", "b"],
     "tablets": [
       \{"name": "x", "demand_kbps": 500, "signals_dbm": \{"a": -55, "b": -80}},
       \{"name": "y", "demand_kbps": 500, "signals_dbm": \{"b": -55, "a": -80}}
     ],
     "events": [
       \{"type": "reboot", "at_ms": 5000, "point": "a", "for_ms": 462},
       \{"type": "reboot", "at_ms": 5000, "point": "b", "for_ms": 462}
     ]}
    """

  expected = """
    2 tablets and 2 points for 10 s, with seed 1.
    Packets delivered: 748 of 750 (99.7%).
    Handovers: 2 lost point, reconnected.

    TABLETS
    Tablet  Point  dBm  kbit/s  Packets  Served  Mean delay  Worst delay  Copies dropped
    x       a      -55     500  374/375   99.7%       22 ms       578 ms               0
    y       b      -55     500  374/375   99.7%       22 ms       578 ms               0

    HANDOVERS
       Time  Tablet  From  Invited to  dBm  Busier load  Outcome                  Joined  Took  Forwarded
    5.480 s  x       a     -             -            -  lost point, reconnected  a       2 ms          0
    5.480 s  y       b     -             -            -  lost point, reconnected  b       2 ms          0

    LEARNED
    None.

    POINTS
    Point  Tablets  Peak load  Final load  Airtime used  Reboots
    a            1         1%          1%          1.0%        1
    b            1         1%          1%          1.0%        1

    LOAD OVER TIME
    Point  1.0 s  2.0 s  3.0 s  4.0 s  5.0 s  6.0 s  7.0 s  8.0 s  9.0 s  10.0 s
    a         0%     1%     1%     1%     1%     1%     1%     1%     1%      1%
    b         0%     1%     1%     1%     1%     1%     1%     1%     1%      1%

    """

  check_output(input, expected)
}

test "a point that's back before the tablet chooses is found, and a later one is missed"
    with scenarios {
  input = """
    \{"seconds": 10, "points": ["a", "b", "c"],
     "tablets": [
       \{"name": "x", "demand_kbps": 500, "signals_dbm": \{"a": -55, "b": -70}},
       \{"name": "y", "demand_kbps": 500, "signals_dbm": \{"c": -55, "b": -70}}
     ],
     "events": [
       \{"type": "reboot", "at_ms": 5000, "point": "a", "for_ms": 2200},
       \{"type": "reboot", "at_ms": 5000, "point": "b", "for_ms": 2000},
       \{"type": "reboot", "at_ms": 5000, "point": "c", "for_ms": 2300}
     ]}
    """

  expected = """
    2 tablets and 3 points for 10 s, with seed 1.
    Packets delivered: 748 of 750 (99.7%).
    Handovers: 2 lost point, reconnected.

    TABLETS
    Tablet  Point  dBm  kbit/s  Packets  Served  Mean delay  Worst delay  Copies dropped
    x       a      -55     500  374/375   99.7%      316 ms      2348 ms               0
    y       b      -70     500  374/375   99.7%      317 ms      2348 ms               0

    HANDOVERS
       Time  Tablet  From  Invited to  dBm  Busier load  Outcome                  Joined     Took  Forwarded
    5.480 s  x       a     -             -            -  lost point, reconnected  a       1772 ms          0
    5.480 s  y       c     -             -            -  lost point, reconnected  b       1772 ms          0

    LEARNED
    None.

    POINTS
    Point  Tablets  Peak load  Final load  Airtime used  Reboots
    a            1         1%          1%          1.0%        1
    b            1         2%          2%          0.8%        1
    c            0         1%          0%          0.4%        1

    LOAD OVER TIME
    Point  1.0 s  2.0 s  3.0 s  4.0 s  5.0 s  6.0 s  7.0 s  8.0 s  9.0 s  10.0 s
    a         0%     1%     1%     1%     1%     0%     0%     1%     1%      1%
    b         0%     0%     0%     0%     0%     0%     0%     2%     2%      2%
    c         0%     1%     1%     1%     1%     0%     0%     0%     0%      0%

    """

  check_output(input, expected)
}

test "tablets that walk into range join the nearest point, whichever beacon comes first"
    with scenarios {
  input = """
    \{"seconds": 15, "points": ["near", "far"],
     "tablets": [
       \{"name": "x", "count": 3, "demand_kbps": 500, "signals_dbm": \{}, "opens_at_ms": 11000}
     ],
     "events": [
       \{"type": "reboot", "at_ms": 1000, "point": "far", "for_ms": 1050},
       \{"type": "walk", "at_ms": 10020, "tablet": "x", "signals_dbm": \{"near": -50, "far": -81}}
     ]}
    """

  expected = """
    3 tablets and 2 points for 15 s, with seed 1.
    Packets delivered: 498 of 498 (100.0%).
    Handovers: none.

    TABLETS
    Tablet  Point  dBm  kbit/s  Packets  Served  Mean delay  Worst delay  Copies dropped
    x-1     near   -50     500  166/166  100.0%        3 ms         3 ms               0
    x-2     near   -50     500  166/166  100.0%        3 ms         3 ms               0
    x-3     near   -50     500  166/166  100.0%        3 ms         3 ms               0

    HANDOVERS
    None.

    LEARNED
    None.

    POINTS
    Point  Tablets  Peak load  Final load  Airtime used  Reboots
    near         3         4%          4%          0.9%        0
    far          0         0%          0%          0.0%        1

    LOAD OVER TIME
    Point  1.5 s  3.0 s  4.5 s  6.0 s  7.5 s  9.0 s  10.5 s  12.0 s  13.5 s  15.0 s
    near      0%     0%     0%     0%     0%     0%      0%      4%      4%      4%
    far       0%     0%     0%     0%     0%     0%      0%      0%      0%      0%

    """

  check_output(input, expected, "--no-invitations")
}

test "a row counts the packets that follow a tablet after it has moved again" with scenarios {
  input = """
    \{"seconds": 3, "points": ["a", "b", "c"],
     "tablets": [
       \{"name": "t", "demand_kbps": 12000, "signals_dbm": \{"a": -50}}
     ],
     "events": [
       \{"type": "walk", "at_ms": 1050, "tablet": "t", "signals_dbm": \{"a": -81, "b": -60}},
       \{"type": "unplug", "at_ms": 1205, "point": "a", "for_ms": 500},
       \{"type": "walk", "at_ms": 1550, "tablet": "t", "signals_dbm": \{"b": -81, "c": -60}}
     ]}
    """

  expected = """
    1 tablet and 3 points for 3 s, with seed 1.
    Packets delivered: 1996 of 2000 (99.8%).
    Handovers: 2 moved.

    TABLETS
    Tablet  Point  dBm  kbit/s    Packets  Served  Mean delay  Worst delay  Copies dropped
    t       c      -60   12000  1996/2000   99.8%       12 ms       159 ms               0

    HANDOVERS
       Time  Tablet  From  Invited to  dBm  Busier load  Outcome  Joined  Took  Forwarded
    1.204 s  t       a     b           -60  195% -> 29%  moved    b       2 ms         51
    1.704 s  t       b     c           -60  195% -> 29%  moved    c       2 ms         50

    LEARNED
    None.

    POINTS
    Point  Tablets  Peak load  Final load  Airtime used  Reboots
    a            0       195%          0%         21.0%        0
    b            0       195%          0%          7.4%        0
    c            1        29%         29%         12.7%        0

    LOAD OVER TIME
    Point  0.3 s  0.6 s  0.9 s  1.2 s  1.5 s  1.8 s  2.1 s  2.4 s  2.7 s  3.0 s
    a         0%     0%     0%   195%   195%     0%     0%     0%     0%     0%
    b         0%     0%     0%     0%    29%     0%     0%     0%     0%     0%
    c         0%     0%     0%     0%     0%    29%    29%    29%    29%    29%

    """

  check_output(input, expected)
}

const cases: [(Str, Str)] = embed "cases/"

// A run of the command, with its exact answer. A file in cases/ has a section for each field that
// isn't empty or 0, under a heading such as `--- input`. A blank line separates the sections.
data Case {
  arguments: Str = "",
  files: List<(Str, [u8])> = [],
  input: Str = "",
  expected: CommandResult = CommandResult {},
}

fn Case.parse(text: Str) -> Case {
  var case = Case {}
  for section in text.trim_prefix("--- ").split_text("\n--- ") {
    (heading, some(body)) = section.cut('\n') else panic("a heading has a line to itself")
    match heading.words().list() {
      ["arguments"] => case.arguments = body.trim()
      ["file", name] => case.files.push((name, body.bytes))
      ["input"] => case.input = body
      ["exit", "code"] => case.expected.exit_code = body.trim().to_int() else panic("it's a number")
      ["output"] => case.expected.stdout = body
      ["error"] => case.expected.stderr = body
      else => panic("a case has no section named {heading}")
    }
  }

  case
}

fn check_case(name: Str) {
  (_, text) = cases.first_where(((path, _)) => path == "{name}.txt")
    else panic("there's no case named {name}")

  case = Case.parse(text)
  scenarios.run(main, autostart: false, files: case.files, () => {
    expect run_command(case.arguments, input: case.input) == case.expected
  })
}

const this_file: Str = embed "main.tests"

test "every file in cases/ has a test below" {
  (path, _) = each(cases)
  expect this_file.contains(`check_case("` + path.trim_suffix(".txt") + `")`)
}

test "tablets leave a point that stays unplugged, even those that refuse invitations" {
  check_case("outages/long-unplug")
}

test "tablets wait out a short outage" { check_case("outages/short-unplug") }

test "unplugs that touch are one outage, and the point is back as soon as its wire is" {
  check_case("outages/touching-unplugs")
}

test "nobody joins a point that starts without its wire" {
  check_case("outages/start-without-wire")
}

test "nobody is invited to a neighbor that it would overload" {
  check_case("limit/overloaded-neighbor")
}

test "a move may fill a neighbor to exactly 100%" { check_case("limit/exactly-full") }

test "a move may not fill a neighbor to a hair over 100%" { check_case("limit/a-hair-over-full") }

test "a weak tablet that's been agreed to still counts toward the limit of 100%" {
  check_case("limit/agreed-weak-tablet-counts")
}

test "a slow wire delays a lesson, but takes nothing from it" { check_case("wire/slow-wire") }

test "the points of a channel share its airtime, with no invitations too" {
  check_case("channels/shared-airtime")
}

test "a channel counts a tablet once, as it leaves one of its points for another" {
  check_case("channels/counted-once")
}

test "a point can't be on two channels" { check_case("channels/point-listed-twice") }

test "nobody is invited to an idle point whose channel has no room" {
  check_case("channels/idle-point-on-full-channel")
}

test "two points of a channel don't promise the same room" {
  check_case("channels/room-promised-once")
}

test "a tablet is moved to another channel, and not to an idle point on its own" {
  check_case("channels/idle-point-on-own-channel")
}

test "a channel's load can call for a move that no point's would, and the first point makes it" {
  check_case("channels/first-point-moves")
}

test "a tablet moves within a full channel, but only if it would cost less" {
  check_case("channels/move-within-channel")
}

test "tablets that walk next door follow, though their old point is under half full" {
  check_case("weak/walk-next-door")
}

test "with no invitations, weak tablets stay where they are" { check_case("weak/no-invitations") }

test "a tablet is weak below -75 dBm, and needs a neighbor at -75 or better" {
  check_case("weak/threshold")
}

test "a weak tablet moves within a quiet channel, to the point where it costs least" {
  check_case("weak/move-within-channel")
}

test "a weak tablet that refuses or ignores an invitation stays, and gets the usual pause" {
  check_case("weak/refusals")
}

test "a tablet is weak only while its lesson is running" { check_case("weak/only-while-running") }

test "tablets that fell back on a distant point come home after a reboot" {
  check_case("weak/home-after-reboot")
}

test "a weak tablet whose move fails goes back, and is invited to the next best point" {
  check_case("weak/failed-move")
}

test "a weak tablet that ignores its invitation doesn't hold up an overloaded class" {
  check_case("weak/busy-class-not-held-up")
}
