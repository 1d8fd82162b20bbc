import ./plan_text
import ./samples { mill_road_with }

fn report_on(piece: Str, replacement: Str) -> Text {
  source = plan_text.parse(mill_road_with(piece, replacement))
  var text = ""
  _ = audit.run(source.junction, violation => text.add(violation_text("f", source, violation)))
  text.trim_end()
}

expect report_on("stage cross side", "stage cross side\nstage spare turn south") == """
  f: line 20: stage spare: south and turn are green together
    the conflict at line 12 forbids that
  """

expect report_on("clearance 7 back 5", "clearance 3 back 5") == """
  f: line 15: conflict walk turn: the clearance after walk is shorter than its flashing
    it's 3 s, and the movement at line 8 has 4 s
  """

expect report_on("cycle 60", "cycle 62")
  == "f: line 25: plan day: its greens and clearances add up to 60 s, but its cycle is 62 s"

expect report_on("sat-sun", "sat")
  == "f: line 2: junction Mill Road / High Street: sun 00:00-24:00 has no plan"

expect report_on("07:00-09:30", "07:00-09:45") == """
  f: line 38: schedule workday, period 09:30-22:00 (day): mon-fri 09:30-09:45 is scheduled more than once
    it's also in schedule workday, period 07:00-09:45 (peak) at line 37
  """

expect report_on("clearance 8 green 8", "clearance 6 green 10") == """
  f: line 23: plan night, step 2 (cross): the clearance is 2 s too short
    side gets green at second 30, 6 s after walk lost it
    the conflict at line 14 needs 8 s
  """

expect report_on("clearance 7 green 10", "clearance 6 green 11") == """
  f: line 31: plan peak, step 1 (arrow): the clearance is 1 s too short across the end of the cycle
    turn gets green at second 6, 6 s after walk lost it in plan peak
    the conflict at line 15 needs 7 s
  """
