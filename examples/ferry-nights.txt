junction Ferry Lane
movement road traffic amber 3
movement walk pedestrian flashing 4
conflict road walk clearance 5 back 6
stage road road
stage walk walk
plan day cycle 30
  step road clearance 6 green 13
  step walk clearance 5 green 6
plan night cycle 24
  step road clearance 6 green 8
  step walk clearance 5 green 5
schedule weekdays mon-fri
  period 07:00-22:00 day
schedule weeknights sun-thu
  period 22:00-07:00 night
schedule weekends sat-sun
  period 09:00-22:00 day
schedule weekend-nights fri-sat
  period 22:00-09:00 night
