# Each plan is safe by itself, but the change at 07:00 cuts the crossing's clearance short.
junction Station Approach

movement road traffic amber 3
movement buses traffic amber 3
movement walk pedestrian flashing 4

conflict road buses clearance 5
conflict walk road clearance 9 back 5
conflict walk buses clearance 9 back 5

stage road road
stage buses buses
stage walk walk

plan night cycle 40
  step road clearance 9 green 20
  step walk clearance 5 green 6

plan day cycle 60
  step buses clearance 5 green 10
  step walk clearance 5 green 7
  step road clearance 9 green 24

schedule daily mon-sun
  period 00:00-07:00 night
  period 07:00-24:00 day
