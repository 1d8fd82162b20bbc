junction Ferry Lane
movement road traffic amber 3
movement walk pedestrian flashing 4
conflict road walk clearance 5 back 6
stage road road
stage walk walk
plan day cycle 30
  step road clearance 6 green 13
  step walk clearance 2 green 9
schedule daily mon-sun
  period 00:00-24:00 day
