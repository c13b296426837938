import random
import ./records { Age, Hours, PartCount }
import ./samples { spellings }

fn failed(age: Age, parts: PartCount = 1) -> Record { Record { age, ending: :failed, parts } }

fn survived(age: Age, parts: PartCount = 1) -> Record { Record { age, ending: :survived, parts } }

fn ranged(since: Hours, age: Age, parts: PartCount = 1) -> Record {
  Record { age, ending: :failed, parts, since }
}

// A record's first field.
fn ages_of(record: Record, dash: Str = "-") -> Text {
  if record.since is some(since) { "{since}{dash}{record.age}" } else { "{record.age}" }
}

fn only(take records: List<Record>) -> Reading { Reading { records } }

fn faults(text: Str) -> List<(Size, Fault)> {
  read_records(text).problems.map(problem => (problem.line, problem.fault))
}

test "a plain age is a failure, and a + marks a survivor" {
  expect read_records("12.5\n300+\n1e3 +\n400+ x7\n500+ S 2")
    == only([failed(12.5), survived(300), survived(1000), survived(400, 7), survived(500, 2)])
}

test "a + in the wrong place isn't taken for a number's sign, which would leave a failure" {
  expect faults("+120\n500+") == [(1, :stray_plus)]
  expect faults("+120 F\n120 F +3\n120 F x+3")
    == [(1, :stray_plus), (2, :stray_plus), (3, :stray_plus)]
  expect read_records("1.2E+03 F\n1.2E+03+\n+120 S")
    == only([failed(1200), survived(1200), survived(120)])
}

test "words, counts, headings, comments and blank lines" {
  text =
    "\u{feff}Hours,Result,Parts\r\n# Rack 2\r\n\r\n40,Failed,3\r\n\"90\";\"OK\";12 # unplugged\r7 f"
  expect read_records(text) == only([failed(40, 3), survived(90, 12), failed(7)])
  expect read_records("") == only([]) and read_records("hours") == only([])
}

test "a line of nothing but separators and quotes is blank" {
  expect read_records(",,\n\t,\nHours;State\n\"\";\"\"\n120;F\n \t # Rack 2") == only([failed(120)])
}

test "a separator inside quotes still parts a line's fields" {
  expect read_records(`120 "F;3"`) == only([failed(120, 3)])
}

test "a spreadsheet's thousands commas are read, but a decimal comma isn't guessed at" {
  expect read_records("1,200.5\tF\n20,000+\t1,500")
    == only([failed(1200.5), survived(20_000, 1500)])
  expect read_records("20,000+\t\n1,200\t") == only([survived(20_000), failed(1200)])
  expect read_records("20,000+\t# Rack 2") == only([survived(20_000)])
  expect faults("12,5\tF\n0,125\tF\n1,200 F")
    == [(1, :not_an_age), (2, :not_an_age), (3, :unknown_ending)]
}

test "a comma between digits is refused beside semicolons, and other commas still part cells" {
  expect faults("Hours;Event;Parts\n20,0;1;\n1,500;F") == [(2, :decimal_comma), (3, :decimal_comma)]
  expect read_records("Hours,Event,Parts\n20,0,1 # a;b\n120,F;3\n500+\t\tx1,500;")
    == only([survived(20), failed(120, 3), survived(500, 1500)])
}

test "1 and 0 are read only where 1 surely means a failure" {
  expect faults("5 1\n9 0") == [(1, :unclear_digit), (2, :unclear_digit)]
  expect read_records("time,event\n5,1\n9,0") == only([failed(5), survived(9)])
  expect faults("time,censored\n5,1\n9,0") == [(2, :unclear_digit), (3, :unclear_digit)]
  expect faults("time,not failed\n5,1") == [(2, :unclear_digit)]
  expect faults("hours,failed,survived\n1000,1,40") == [(2, :column_order)]
  expect faults("hours,failed,censored\n1000,,1") == [(2, :unclear_digit)]
  expect faults("hours,censored,failed\n1000,1") == [(2, :unclear_digit)]
  expect faults("hours,failed\n1000+,1") == [(2, :failed_survivor)]
  expect faults(`Hours " Failure " N` + "\n5 1 2\n9 0 40") == [(2, :readout), (3, :readout)]
  expect read_records(`Hours " Event " N` + "\n5 1 2\n9 0 40")
    == only([failed(5, 2), survived(9, 40)])
}

test "a number of parts is read under each of its titles, however that's written" {
  title = each("Parts", "COUNT", " qty ", `" Quantity"`, "'Number'", "“Number of Parts”", "N\u{a0}")
  gap = each("\t", ",", ";")
  expect read_records("Hours{gap}State{gap}{title}\n120 F 3\n500,S,40 # Rack 2")
    == only([failed(120, 3), survived(500, 40)])
  expect read_records("Hours{gap}{title}\t# Rack 2\n500+ 40\t") == only([survived(500, 40)])
}

test "a number is refused under any other title, or under none" {
  heading = each(
    "Hours,State,Part number",
    "Hours,State,Number in state",
    "Hours\tState\tNumber, serial",
    `hours state "number failed"`,
    "Hours,State,,Count",
    "Hours,State",
    "Rack two",
  )

  expect faults("{heading}\n120,F,3\n120,F,85.5\n120,F,125,3\n500,S")
    == [(2, :column_order), (3, :column_order), (4, :column_order)]
}

test "a number's column is found past a blank cell, a detached + and quotes" {
  expect faults("Hours,State,Count,Serial\n120,F,,4712") == [(2, :column_order)]
  expect faults("Hours,Serial,Count\n1000 +,4712") == [(2, :column_order)]
  expect read_records("Hours,Count\n1000 +,40") == only([survived(1000, 40)])
  expect read_records(`"Time, h",State,Count` + "\n1000+,,40") == only([survived(1000, 40)])
  expect read_records(`"Hours,State,Count"` + "\n" + `"120,F,3"`) == only([failed(120, 3)])
}

test "numbers of parts aren't taken for ages" {
  expect faults("Qty,State\n3,F") == [(2, :column_order)]
  expect faults("Count,State,Hours\n3,F,") == [(2, :column_order)]
  expect read_records("Number of hours\n120") == only([failed(120)])
}

test "another unit counts only as a whole word, and only in the age's title" {
  expect faults("Days,State\n5,F\n40,S") == [(2, :not_hours), (3, :not_hours)]
  expect faults("Seconds\n360000000") == [(2, :not_hours)]
  expect faults("Time, days;State\n5;F") == [(2, :not_hours)]
  expect faults("Days\tState\n\t5\tF") == [(2, :not_hours)]
  for heading in [
    "Time,State after a week",
    "Secondary life (h),State",
    "hours state day",
    "# Days",
  ] {
    expect read_records("{heading}\n5,F") == only([failed(5)])
  }
}

test "where failures are marked, a blank isn't taken for one" {
  expect faults("10\tF\n500\t\n") == [(2, :missing_ending)]
  expect faults("10 1\n500") == [(1, :unclear_digit), (2, :missing_ending)]
  expect faults("hours failed\n10 1\n500") == [(3, :missing_ending)]
  expect read_records("10\n500 S") == only([failed(10), survived(500)])
}

test "plain ages under a heading about survivors aren't taken for failures" {
  expect faults("Still working at\n500") == [(2, :missing_ending)]
  expect faults("hours\tcensored\n500\t") == [(2, :missing_ending)]
  expect read_records("Running hours\n500") == only([failed(500)])
}

test "a column of survivors' ages isn't taken for failures, whichever word is its title" {
  gap = each(",", "\t", ";")
  for word in survived_words {
    expect faults("Failed{gap}{word}\n120{gap}\n{gap}500")
      == [(2, :missing_ending), (3, :missing_ending)]
    expect faults("{word.upper_ascii()}{gap}F\n500{gap}") == [(2, :missing_ending)]
    expect faults("{word}\n500") == [(2, :missing_ending)]
  }

  for heading in [
    "Running time (h)",
    "Hours running",
    "Running time (h){gap}Notes",
    "Part's age (h)",
  ] {
    expect read_records("{heading}\n500") == only([failed(500)])
  }
}

test "each bad line is reported by its number" {
  expect faults("5 F\n\nsoon F\n0 F\n-3 S\n1e30 S\n7 maybe\n8+ F\n9 S 0\n9 S 2.5\n9 S 2 2") == [
    (3, :not_an_age),
    (4, :age_range),
    (5, :age_range),
    (6, :age_range),
    (7, :unknown_ending),
    (8, :failed_survivor),
    (9, :not_a_count),
    (10, :not_a_count),
    (11, :extra_fields),
  ]
}

test "a line with several faults gets the message of the first that's checked" {
  for (heading, line, fault) in [
    ("Days;State", "1,5;F #N/A", Fault.stray_hash),
    ("Days;State", "1,5;F", :decimal_comma),
    ("Days,State", "soon,F", :not_hours),
    ("Qty,State", "soon,F", :column_order),
    ("Hours,Failed,Parts", "0,1,231", :age_range),
    ("Hours,Failed,Parts", "0-24,0,231", :readout),
    ("", "24 - 168 S", :not_a_range),
    ("", "24-168 S 0", :unfailed_range),
    ("", "120 maybe 0", :unknown_ending),
    ("", "+120 F 0", :not_a_count),
  ] {
    expect (line, faults("{heading}\n{line}")) == (line, [(2, fault)])
  }
}

test "a first line with a slip in it isn't skipped as a heading" {
  expect faults("l20 F\n300 S") == [(1, :not_an_age)]
}

test "records that are written out read back the same" (records: List<Record>) {
  gap = each(" ", ", ", "\t", ";")
  lines = records.map(it => [ages_of(it), "{it.ending.name}", "{it.parts}"].join(gap))
  expect read_records(lines.join("\n")) == only(records)
}

test "no line with a digit in it goes missing" (texts: List<Text>) {
  var lines = texts.map(text => "7" + text.replace("\n", "").replace("\r", ""))
  refused = faults(lines.join("\n")).map(it => it.0)
  for number in refused { lines[number - 1] = "" }
  expect read_records(lines.join("\n")).records.size + refused.size == lines.size
}

type Written = blank | remark | worded(Record) | with_plus(Age, PartCount) | slip(Age)

// The proofs stop short of the age's digits, and of where a line is cut into fields.
test "a paste gives just the records that were written, or else points out just its slips" (
  lines: List<Written>,
  seed: u32,
) {
  var rng = random.new(seed), text = "", records = List<Record>(), slips = List<Size>()
  for index, line in lines {
    gap = [" ", "\t", ",", " ; "][rng.below(4)]
    match line {
      :blank => text.add(gap)
      :remark => text.add("# 120{gap}S")
      :worded(record) => {
        words = if record.ending == :failed { failed_words } else { survived_words }
        ages = ages_of(record, dash: ["-", "–"][rng.below(2)])
        text.add("{ages}{gap}{words[rng.below(words.size)].upper_ascii()}{gap}{record.parts}")
        records.push(record)
      }
      :with_plus(age, parts) => {
        text.add("\"{age}+\"{gap}x{parts} # F")
        records.push(survived(age, parts))
      }
      :slip(age) => {
        text.add(["{age}{gap}F{gap}S", "{age}+{gap}F", "+{age}{gap}F", "{age}s"][rng.below(4)])
        slips.push(index + 1)
      }
    }

    text.add(["\n", "\r\n", "\r"][rng.below(3)])
  }

  expect faults(text).map(it => it.0) == slips
  expect read_records(text).records == if slips.is_empty() { records } else { [] }
}

test "survivors in a column of their own, or with a blank under Failed, aren't failures" {
  expect faults("Failed,Alive\n120,\n,5000") == [(2, :missing_ending), (3, :missing_ending)]
  expect faults("120\t\n\t5000") == [(1, :missing_ending), (2, :missing_ending)]
  expect faults("Hours,Failed\n1000,\n1000,") == [(2, :missing_ending), (3, :missing_ending)]
  expect faults("Hours without failure\n1000") == [(2, :missing_ending)]
}

test "a first part that has no age isn't skipped as a heading" {
  for line in ["DOA,F", ",F", "N/A\tFailed", "DOA"] {
    expect faults("{line}\n120 F\n500 S").map(it => it.0) == [1]
  }
}

test "minutes that are abbreviated aren't taken for hours, and nor are cycles" {
  expect faults("Time (min),State\n90,F") == [(2, :not_hours)]
  expect faults("Cycles,State\n90,F") == [(2, :not_hours)]
}

test "a line with a # is pointed out, unless a space or the line's end comes next" (rest: Text) {
  before = each("", " ", "Hours", "500 S ", "500,S,", "500+\t")
  after = each("", " ", "\t", ",", ";", "\"", "#", "N/A", "7", "\u{a0}")
  tail = if after.is_empty() { "" } else { rest.replace("\n", "").replace("\r", "") }
  for (above, below, number) in [("", "\r\n120 F", 1), ("120 F\n", "", 2)] {
    text = "{above}{before}#{after}{tail}{below}"
    if after is "" | " " {
      expect read_records(text) == read_records("{above}{before}{below}")
    } else {
      expect faults(text).map(it => it.0) == [number]
    }
  }
}

test "wherever a remark stands, and whatever it says, an age alone isn't a failure" (
  age: Age,
  words: Text,
) {
  remark = each("#", "# " + words.replace("\n", "").replace("\r", ""))
  expect faults("{remark}\n{age}\n500+") == [(2, :missing_ending)]
  expect faults("{age} {remark}\n500+") == [(1, :missing_ending)]
  expect faults("{age}\n500+ {remark}") == [(1, :missing_ending)]
  expect faults("{age}\r500+\r{remark}\r") == [(1, :missing_ending)]
  expect faults("Hours {remark}\n{age}") == [(2, :missing_ending)]
}

test "a title with no word for hours has to be just Time or Age" {
  for heading in ["Time,State", `" AGE ";State`, "Time State", "age"] {
    expect read_records("{heading}\n120 F") == only([failed(120)])
  }

  for heading in [
    "Running time",
    "Part's age",
    "Secondary life,State",
    "Time to failure,State",
    "Unit,Time",
  ] {
    expect faults("# Rack 2\n{heading}\n120 F") == [(2, :unheaded_ages)]
  }

  expect faults("Hours,Serial\n120+\n,4712+") == [(1, :unheaded_ages)]
}

test "between tabs or semicolons, a comma never cuts a number in two" {
  gap = each("\t", ";")
  title = each("Failed", "Event", "Parts")
  cells = ["", "0", "1", "20", "20+", "F", "20,0", "20,1", "0,5", "1,1", "1,500", "0,500"]
  for heading in ["", ["Hours", title, "Parts"].join(gap)] {
    for line in spellings(cells.map(cell => cell + gap), 3) {
      reading = read_records("{heading}\n{line}")
      expect not reading.problems.is_empty()
        or reading == read_records("{heading}\n{line.replace("1,500", "1500").replace(",", ".")}")
    }
  }
}

test "a range is two ages joined by a hyphen or an en dash, and mixes with single ages" {
  expect read_records("24-168 F 2\n0-24.5 F\n24–168,failed\n100 F\n1000+")
    == only([ranged(24, 168, 2), ranged(0, 24.5), ranged(24, 168), failed(100), survived(1000)])
}

test "an exponent's hyphen makes no range" {
  expect read_records("1e-3 F\n1E-3-5e-3 F\n1.2E+02–1.2E+03 F")
    == only([failed(0.001), ranged(0.001, 0.005), ranged(120, 1200)])
}

test "a range is refused unless it's two ages in order, and is marked as failed" {
  for (line, fault) in [
    ("168-24 F", Fault.range_order),
    ("24-24 F", :range_order),
    ("24.0001-24.0004 F", :range_order),
    ("24-168 S", :unfailed_range),
    ("24-168+", :unfailed_range),
    ("24-168 +", :unfailed_range),
    ("24-168+ F", :unfailed_range),
    ("24-168", :unfailed_range),
    ("24-168 2", :unknown_ending),
    ("24 - 168 F", :not_a_range),
    ("24 -168 F", :unknown_ending),
    ("24- 168 F", :not_a_range),
    ("24- F", :not_a_range),
    ("–24 F", :not_an_age),
    ("rack-2 F", :not_an_age),
    ("2027-01-09 F", :not_a_range),
    ("1–2–3 F", :not_a_range),
    ("24-+168 F", :stray_plus),
    ("-24 F", :age_range),
    ("-0.0001-24 F", :age_range),
    ("24--168 F", :age_range),
    ("0 F", :age_range),
    ("0-0 F", :age_range),
    ("0-100000001 F", :age_range),
    ("nan-24 F", :not_an_age),
  ] {
    expect (line, faults(line)) == (line, [(1, fault)])
  }
}

test "a range is under the same rules for headings, commas and counts as an age is" {
  expect faults("Days,State\n1-7,F") == [(2, :not_hours)]
  expect faults("Serial,State\n1-7,F") == [(1, :unheaded_ages)]
  expect faults("Hours,State,Serial\n1-7,F,9") == [(2, :column_order)]
  expect faults("Hours,Failed,Parts\n0-24,1,231") == [(2, :readout)]
  expect faults("Hours,Failed\n0-24,0") == [(2, :unfailed_range)]
  expect faults("0-24,1") == [(1, :unclear_digit)]
  expect faults("0-24 F\n500") == [(2, :missing_ending)]
  expect read_records("Hours,Failed\n0-24,1\n1000,0") == only([ranged(0, 24), survived(1000)])

  expect read_records("1,000-1,500\tF\n999.5–1,000.5\tF\t1,200")
    == only([ranged(1000, 1500), ranged(999.5, 1000.5, 1200)])
  expect faults("0-1,5\tF\n0,5-24\tF\n0-1,500;F\n0-1,500 F")
    == [(1, :not_a_range), (2, :not_an_age), (3, :decimal_comma), (4, :unknown_ending)]
}
