// The polar file that --polar prints, and its warning.
import random
import server/scenarios { CommandResult }
import ./boatyard
import ./command { comma_list, output, run, run_with_file }
import ./curve
import ./fleet
import ./page

test "--polar prints the router's file, and nothing else" with scenarios {
  set_time_limit(120s)
  (options, stdout): (Str, Text) = each(
    (
      "--polar --winds 8,16 --angles 20,45,90",
      "TWA\\TWS\t8\t16\n20\t0.00\t0.00\n45\t6.82\t8.13\n90\t8.11\t9.71\n",
    ),
    (
      "--winds 12.5,8,60,8.0 --angles 150,52,100,52 --polar",
      "TWA\\TWS\t8\t12.5\t60\n52\t7.26\t8.17\t0.00\n100\t8.05\t9.46\t0.00\n150\t6.21\t8.04\t0.00\n",
    ),
    (
      "--polar --winds 18 --angles 45,110,140 --without Runner --max-heel 15",
      "TWA\\TWS\t18\n45\t8.19\n110\t11.30\n140\t9.82\n",
    ),
    (
      "--polar --winds 10",
      "TWA\\TWS\t10\n35\t6.52\n40\t7.07\n45\t7.47\n52\t7.80\n60\t8.05\n70\t8.31\n80\t8.58\n"
        + "90\t8.70\n100\t8.65\n110\t8.57\n120\t8.49\n130\t8.18\n140\t7.75\n150\t7.19\n"
        + "160\t6.42\n170\t5.75\n180\t5.48\n",
    ),
    ("--polar --winds 45,0 --angles 180,0", "TWA\\TWS\t0\t45\n0\t0.00\t0.00\n180\t0.00\t11.14\n"),
    ("--polar --winds=-0,0.0,0 --angles 90", "TWA\\TWS\t0\n90\t0.00\n"),
  )
  expect run_with_file(fleet.petrel_json, "boat.json {options}")
    == CommandResult { exit_code: 0, stdout }
}

test "an unsolved cell's 0.00 comes with a warning, which stays out of the file" with scenarios {
  boat = fleet.plain_up_to(4.0)
  expect run(boat, "--polar --winds 12,10 --angles 180,110,0") == CommandResult {
    exit_code: 0,
    stdout: "TWA\\TWS\t10\t12\n0\t0.00\t0.00\n110\t2.78\t0.00\n180\t2.05\t2.76\n",
    stderr: """
      sailspeed: these cells are unsolved, but your router will read their 0.00 as unsailable:
        12 kn, 110°: she would outrun the resistance table

      """,
  }
}

test "with a sail that stalls, a higher heel limit gives the same polar file" with scenarios {
  options = "--winds 24 --angles 55,60 --max-heel {each(30, 35, 40)}"
  expect run(fleet.staller(), "{options} --polar")
    == CommandResult { exit_code: 0, stdout: "TWA\\TWS\t24\n55\t8.85\n60\t9.20\n" }
}

test "a boat that's sailed flat has her best upright speeds in her polar file" with scenarios {
  set_time_limit(120s)
  expect run(fleet.flat(), "--polar --winds 28 --angles 105,115,134")
    == CommandResult { exit_code: 0, stdout: "TWA\\TWS\t28\n105\t14.30\n115\t14.74\n134\t16.97\n" }
}

test "a measured resistance table is read as it stands" with scenarios {
  set_time_limit(120s)
  var boat = fleet.petrel()
  boat.hull.resistance = List.filled_by(241, at => {
    (speed, scatter) = (F64(at) / 10.0, if at % 2 == 0 { 1.01 } else { 0.99 })
    (speed, (scatter * curve.at(boat.hull.resistance, speed)).round())
  })

  stdout = "TWA\\TWS\t10\n45\t7.49\n90\t8.71\n120\t8.50\n150\t7.18\n"
  expect run(boat, "--polar --winds 10 --angles 45,90,120,150")
    == CommandResult { exit_code: 0, stdout }
}

// The file and the warning that go with a page, whose winds and angles rise with no repeats.
fn retyped(printed: Str, winds: [F64]) -> CommandResult {
  var stdout = ""
  for row in page.section(printed, "BOAT SPEED") {
    fields: List<Text> = row.map(field => match field[..] {
      "Angle" => "TWA\\TWS"
      "unsolved" | "unsailable" => "0.00"
      else => "{field.trim_suffix(" kn").trim_suffix("°")}"
    })

    stdout += fields.join("\t") + "\n"
  }

  var gaps = ""
  for wind in winds {
    for row in page.section(printed, "IN {wind} KNOTS") {
      reason = row[7].strip_prefix("unsolved: ") else continue
      gaps += "  {wind} kn, {row[0]}: {reason}\n"
    }
  }

  if gaps.is_empty() { return CommandResult { exit_code: 0, stdout } }
  heading = "these cells are unsolved, but your router will read their 0.00 as unsailable:"
  CommandResult { exit_code: 0, stdout, stderr: "sailspeed: {heading}\n{gaps}" }
}

// Lists the items in any order, with one of them twice.
fn jumbled<T: Shown + Copy>(edit rng: random.Rng, items: [T]) -> Text {
  var texts = items.map(item => "{item}")
  texts.push(texts[rng.below(texts.size)])
  rng.shuffle(edit texts)
  texts.join(",")
}

test "a drawn boat's polar file is her BOAT SPEED table, retyped" (seed: u64) with scenarios {
  set_time_limit(240s)
  var rng = random.new(seed)
  var written = boatyard.draw_boat(edit rng)

  // She outruns a short table, which leaves cells unsolved.
  if rng.chance(0.5) { written = fleet.with_table_up_to(written, 6.0) }

  var boat = copy written
  restrictions = command.draw_restrictions(edit rng, edit boat)
  var winds = List.filled_by(2, _ => boatyard.draw_wind(edit rng, boat)).sorted()
  winds.dedup()
  angles = rng.sample(List.filled_by(181, angle => Int(angle)), rng.between(1, 181)).sorted()

  in_order = "--winds {comma_list(winds)} --angles {comma_list(angles)}"
  any_order = "--winds {jumbled(edit rng, winds)} --angles {jumbled(edit rng, angles)}"
  printed = output(written, "{restrictions} {in_order} --details")
  expect run(written, "{restrictions} {any_order} --polar") == retyped(printed, winds)
}
