// These tests run the real main on a simulated machine.
import random
import server/scenarios { CommandResult, run_command, write_file }
import ./fixtures { home_file, home_json, jump_and_fire, tablet_and_pi }

const one_puff = "ms,breath,turn,nod\n100,80,0,0\n200,0,0,0\n"

fn with_files(scene: fn()) {
  scenarios.run(main, autostart: false, files: [("home", home_json), ("trace", one_puff)], scene)
}

fn refusal(exit_code: u8, message: Str) -> CommandResult {
  CommandResult { exit_code, stderr: "handover: {message}\n" }
}

// What the report says.

test "a puff is delivered" with scenarios {
  with_files(() => {
    result = run_command("home trace --seed 7")
    expect result.exit_code == 0 and result.stderr == ""
    expect result.stdout.contains("\n430  short puff  jump       10     10    40  delivered\n")
  })
}

test "an empty trace has no presses" with scenarios {
  with_files(() => {
    write_file("trace", "ms,breath,turn,nod\n")
    expect run_command("home trace").stdout.contains("0 intended, 0 delivered")
  })
}

test "a puff gets past a dead device, unless the stages are pinned" with scenarios {
  with_files(() => {
    crash =
      `"troubles": [{"from_ms": 0, "fault": {"type": "crash", "device": "tablet"}}], "sensors"`
    write_file("home", home_json.replace(`"sensors"`, crash))
    write_file("trace", "ms,breath,turn,nod\n900,80,0,0\n1000,0,0,0\n")
    expect run_command("home trace").stdout.contains("1 delivered, 0 too late, 0 missed")
    expect run_command("home trace --pinned").stdout.contains("0 delivered, 0 too late, 1 missed")
  })
}

test "a tap that the game had no time to notice is marked" with scenarios {
  with_files(() => {
    fault = `{"type": "loss", "between": ["tablet", "tv"], "percent": 100}`
    outage = `"troubles": [{"from_ms": 1060, "until_ms": 1170, "fault": ` + fault + `}], "sensors"`
    write_file("home", home_json.replace(`"sensors"`, outage).replace("double puff", "double sip"))
    write_file("trace", "ms,breath,turn,nod\n1000,80,0,0\n1040,0,0,0\n1100,80,0,0\n1140,0,0,0\n")
    printed = run_command("home trace").stdout
    expect printed.contains(
      "\n1070  short puff  jump      110     10     0  delivered too briefly\n"
    )
    expect printed.contains("\n1170  short puff  jump       10     10    40  delivered\n")
    expect printed.contains(" 2 intended, 2 delivered (1 too briefly), 0 too late")
  })
}

test "a hold that's meant to the end is cut short only if the trace goes on after it"
    with scenarios {
  (last_row, count) = each((1250, "1 delivered, "), (1251, "1 delivered (1 cut short), "))
  with_files(() => {
    crash =
      `"troubles": [{"from_ms": 1000, "fault": {"type": "crash", "device": "chair"}}], "sensors"`
    write_file("home", home_json.replace(`"sensors"`, crash))
    write_file("trace", "ms,breath,turn,nod\n0,0,-80,0\n{last_row},0,-80,0\n")
    expect run_command("home trace").stdout.contains(count)
    expect run_command("home trace --pinned").stdout.contains(count)
  })
}

// Which files are accepted.

test "a bad file is named, with the reason" with scenarios {
  with_files(() => {
    expect run_command("home gone") == refusal(2, `"gone": no such file or folder`)
    write_file("bad", "ms,breath,turn,nod\n9,0,0,0\n8,0,0,0\n")
    expect run_command("home bad") == refusal(1, "bad: times must rise, but 8 comes after 9")
    write_file("bad", home_json.replace(`"console": "tv"`, `"console": "box"`))
    expect run_command("bad trace") == refusal(1, "bad: there's no device named box")
    write_file(
      "bad",
      home_json.replace(`"recognition_ms": 2,`, "").replace(`"recognition_ms": 3,`, ""),
    )
    expect run_command("bad trace") == refusal(
      1,
      "bad: no route from the sensors to the console has devices that can run all three stages",
    )
  })
}

test "a trace whose times go back is refused" with scenarios {
  with_files(() => {
    write_file("home", home_file([tablet_and_pi, jump_and_fire]))
    write_file("trace", "ms,breath,turn,nod\n500,80,0,0\n400,0,0,0\n")
    expect run_command("home trace")
      == refusal(1, "trace: times must rise, but 400 comes after 500")
  })
}

test "a wrong standby or probation_ms is refused, even if the stages are pinned" with scenarios {
  (setting, mistake) = each(
    (`"standby": true, "timing": {"probation_ms": 3600001}`, "probation_ms"),
    (`"timing": {"probation_ms": -1}`, "probation_ms"),
    (`"standby": "yes"`, "standby"),
    (`"standby": false, "timing": {"probation_ms": 3600000}`, ""),
  )
  command = each("home trace", "home trace --pinned")
  with_files(() => {
    write_file("home", home_json.replace(`"sensors"`, setting + `, "sensors"`))
    result = run_command(command)
    expect result.exit_code == if mistake == "" { 0 } else { 1 }
    expect result.stderr.contains(mistake) and (result.stdout == "") == (mistake != "")
  })
}

test "a wrong hold_ms is refused, even if the stages are pinned" with scenarios {
  value = each("0", "65536", "-1", "1.5", `"1500"`, "true", "1", "65535")
  command = each("home trace", "home trace --pinned")
  with_files(() => {
    write_file("home", home_json.replace(`"jump",`, `"jump", "hold_ms": ` + value + ","))
    result = run_command(command)
    is_wrong = value != "1" and value != "65535"
    expect result.exit_code == if is_wrong { 1 } else { 0 }
    expect result.stderr.contains("hold_ms") == is_wrong and (result.stdout == "") == is_wrong
    expect result.stderr.contains("must be 1 to 65535") == ["0", "65536", "-1"].has(value)
  })
}

// The tablet slows down while fire is held, so the stages move to the pi by choice, and back.
fn write_brief_slowdown(timing: Str, sample_ms: Int = 10) {
  profile = jump_and_fire.replace(`"bindings"`, "\"sample_ms\": {sample_ms}, \"bindings\"")
  fault = `{"type": "slow", "device": "tablet", "times": 3}`
  troubles = `"troubles": [{"from_ms": 2000, "until_ms": 4000, "fault": ` + fault + `}]`
  write_file("home", home_file([tablet_and_pi, profile, "\"timing\": \{{timing}}", troubles]))
  write_file("trace", "ms,breath,turn,nod\n0,0,0,0\n1000,-70,0,0\n6000,0,0,0\n")
}

test "settings that leave no time for a move are refused" with scenarios {
  (timing, setting, least_ms) = each(
    (`"resend_ms": 30`, "resend_ms", 60),
    (`"resend_ms": 59`, "resend_ms", 60),
    (`"silence_ms": 59`, "silence_ms", 60),
    (`"heartbeat_ms": 300, "suspect_ms": 900`, "resend_ms", 620),
    (`"heartbeat_ms": 300, "suspect_ms": 900, "resend_ms": 620`, "silence_ms", 620),
  )
  command = each("home trace", "home trace --pinned")
  with_files(() => {
    write_brief_slowdown(timing)
    expect run_command(command)
      == refusal(1, "home: {setting} must be at least {least_ms}, to allow for a move")
  })
}

test "the least settings that are accepted keep a hold through a move" with scenarios {
  with_files(() => {
    write_brief_slowdown(`"resend_ms": 60, "silence_ms": 60`)
    expect run_command("home trace").stdout == """
      Stages
        ms  stage        from    to      estimate  state
         0  smoothing    -       tablet
         0  recognition  -       tablet
         0  mapping      -       tablet
      2060  smoothing    tablet  pi      16 -> 13  carried
      2060  recognition  tablet  pi      16 -> 13  carried
      2060  mapping      tablet  pi      16 -> 13  carried, with fire held
      4040  smoothing    pi      tablet  13 -> 10  carried
      4040  recognition  pi      tablet  13 -> 10  carried
      4040  mapping      pi      tablet  13 -> 10  carried, with fire held

      Presses
        ms  gesture   button  delay  meant  held  result
      1410  long sip  fire       10   4610  4610  delivered

      Presses:  1 intended, 1 delivered, 0 too late, 0 missed, 0 unintended
      Delay:    median 10 ms, 95th percentile 10 ms, worst 10 ms
      Messages: 4680 sent, 0 lost

      """
  })
}

test "any settings that are accepted keep a hold through a move over quick links" with scenarios {
  var rng = random.new(each(0..150))
  heartbeat_ms = rng.between(5, 300)
  sample_ms = rng.between(10, 40)
  round_ms = heartbeat_ms + sample_ms
  timing = """
    "heartbeat_ms": {heartbeat_ms}, "suspect_ms": {6 * heartbeat_ms},
    "resend_ms": {rng.between(1, 4 * round_ms)}, "silence_ms": {rng.between(1, 4 * round_ms)}
    """
  with_files(() => {
    write_brief_slowdown(timing, sample_ms)
    result = run_command("home trace")
    if result.exit_code == 1 { return }
    expect result.stdout.contains("13  carried, with fire held\n")
    expect result.stdout.contains("  delivered\n")
  })
}

// Where the stages go if no route is perfect.

test "a lossy link with no way round stays in use, and watching it takes no messages"
    with scenarios {
  with_files(() => {
    write_file(
      "trace",
      "ms,breath,turn,nod\n0,0,0,0\n300,80,0,0\n420,0,0,0\n4500,-70,0,0\n5500,0,0,0\n7000,80,0,0\n7120,0,0,0\n",
    )
    one_route = """
      "devices": [
        \{"name": "chair"},
        \{"name": "pi", "smoothing_ms": 1, "recognition_ms": 1, "mapping_ms": 1},
        \{"name": "adapter"}
      ],
      "links": [
        \{"between": ["chair", "pi"], "delay_ms": 4, "loss_percent": 75},
        \{"between": ["pi", "adapter"], "delay_ms": 2}
      ],
      "sensors": "chair",
      "console": "adapter"
      """
    write_file("home", home_file([one_route, jump_and_fire]))
    expect run_command("home trace").stdout == """
      Stages
      ms  stage        from  to  estimate  state
       0  smoothing    -     pi
       0  recognition  -     pi
       0  mapping      -     pi

      Presses
        ms  gesture     button  delay  meant  held  result
       450  short puff  jump      339     10     -  too late, discarded
      4910  long sip    fire       54    610   631  delivered
      7150  short puff  jump       65     10    40  delivered

      Presses:  3 intended, 2 delivered, 1 too late, 0 missed, 0 unintended
      Delay:    median 54 ms, 95th percentile 65 ms, worst 65 ms
      Messages: 3293 sent, 1208 lost

      """
  })
}

// With a recognition_ms of 5, the pi has exactly sample_ms of work. The server has time to spare,
// but is far away. If there is a tablet, it is the best of all until it dies.
fn write_full_pi(recognition_ms: Int, server_ms: Int, has_tablet: Bool = false) {
  tablet = `{"name": "tablet", "smoothing_ms": 1, "recognition_ms": 1, "mapping_ms": 1},`
  links = `{"between": ["chair", "tablet"], "delay_ms": 4}, {"between": ["tablet", "adapter"], "delay_ms": 3},`
  crash = `{"from_ms": 600, "fault": {"type": "crash", "device": "tablet"}}`
  write_file(
    "trace",
    "ms,breath,turn,nod\n0,0,0,0\n300,80,0,0\n420,0,0,0\n1500,-70,0,0\n2500,0,0,0\n",
  )
  write_file(
    "home",
    """
      \{
        "devices": [
          \{"name": "chair"},
          \{"name": "pi", "smoothing_ms": 3, "recognition_ms": {recognition_ms}, "mapping_ms": 2},
          \{"name": "server", "smoothing_ms": 1, "recognition_ms": 1, "mapping_ms": 1},
          {if has_tablet { tablet } else { "" }}
          \{"name": "adapter"}
        ],
        "links": [
          \{"between": ["chair", "pi"], "delay_ms": 4},
          \{"between": ["pi", "adapter"], "delay_ms": 2},
          {if has_tablet { links } else { "" }}
          \{"between": ["chair", "server"], "delay_ms": {server_ms}},
          \{"between": ["server", "adapter"], "delay_ms": {server_ms}}
        ],
        "sensors": "chair",
        "console": "adapter",
        {jump_and_fire},
        "troubles": [{if has_tablet { crash } else { "" }}]
      }
      """,
  )
}

test "the stages start on a device that just keeps up, if the other route is too late"
    with scenarios {
  with_files(() => {
    write_full_pi(recognition_ms: 5, server_ms: 80)
    expect run_command("home trace").stdout == """
      Stages
      ms  stage        from  to  estimate  state
       0  smoothing    -     pi
       0  recognition  -     pi
       0  mapping      -     pi

      Presses
        ms  gesture     button  delay  meant  held  result
       450  short puff  jump       16     10    40  delivered
      1910  long sip    fire       16    610   610  delivered

      Presses:  2 intended, 2 delivered, 0 too late, 0 missed, 0 unintended
      Delay:    median 16 ms, 95th percentile 16 ms, worst 16 ms
      Messages: 2360 sent, 0 lost

      """
  })
}

test "a rescue goes to a device that just keeps up, and the report calls it overloaded"
    with scenarios {
  with_files(() => {
    write_full_pi(recognition_ms: 5, server_ms: 80, has_tablet: true)
    expect run_command("home trace").stdout == """
      Stages
       ms  stage        from    to      estimate              state
        0  smoothing    -       tablet
        0  recognition  -       tablet
        0  mapping      -       tablet
      780  smoothing    tablet  pi      broken -> overloaded  restarted
      780  recognition  tablet  pi      broken -> overloaded  restarted
      780  mapping      tablet  pi      broken -> overloaded  restarted

      Presses
        ms  gesture     button  delay  meant  held  result
       450  short puff  jump       10     10    40  delivered
      1910  long sip    fire       16    610   610  delivered

      Presses:  2 intended, 2 delivered, 0 too late, 0 missed, 0 unintended
      Delay:    median 10 ms, 95th percentile 16 ms, worst 16 ms
      Messages: 2792 sent, 0 lost

      """
  })
}

test "a route that's in time with idle devices comes before a device that just keeps up"
    with scenarios {
  with_files(() => {
    write_full_pi(recognition_ms: 5, server_ms: 70)
    expect run_command("home trace").stdout == """
      Stages
      ms  stage        from  to      estimate  state
       0  smoothing    -     server
       0  recognition  -     server
       0  mapping      -     server

      Presses
        ms  gesture     button  delay  meant  held  result
       450  short puff  jump      143     10    40  delivered
      1910  long sip    fire      143    610   610  delivered

      Presses:  2 intended, 2 delivered, 0 too late, 0 missed, 0 unintended
      Delay:    median 143 ms, 95th percentile 143 ms, worst 143 ms
      Messages: 2330 sent, 0 lost

      """
  })
}

test "a late route comes before a device that can't keep up" with scenarios {
  with_files(() => {
    write_full_pi(recognition_ms: 6, server_ms: 80)
    expect run_command("home trace").stdout == """
      Stages
      ms  stage        from  to      estimate  state
       0  smoothing    -     server
       0  recognition  -     server
       0  mapping      -     server

      Presses
        ms  gesture     button  delay  meant  held  result
       450  short puff  jump      163     10     -  too late, discarded
      1910  long sip    fire      163    610     -  too late, discarded

      Presses:  2 intended, 0 delivered, 2 too late, 0 missed, 0 unintended
      Messages: 2353 sent, 0 lost

      """
  })
}
