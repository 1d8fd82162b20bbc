junction Station Approach
movement road traffic amber 3
movement buses traffic amber 3
movement walk pedestrian flashing 4
conflict road buses clearance 5
conflict walk road clearance 9 back 5
conflict walk buses clearance 9 back 5
stage road road
stage buses buses
stage walk walk
plan night cycle 40
  step road clearance 9 green 20
  step walk clearance 5 green 6
plan day cycle 60
  step buses clearance 5 green 10
  step walk clearance 5 green 7
  step road clearance 9 green 24
plan link cycle 30  # Going straight from night to day would cut the crossing's clearance short.
  step road clearance 9 green 21
schedule daily mon-sun
  period 00:00-02:00 night
  period 02:00-03:00 link
  period 03:00-24:00 day
