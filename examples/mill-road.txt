# A crossroads with a right-turn arrow and a crossing over the side road.
junction Mill Road / High Street

movement north traffic amber 3
movement south traffic amber 3
movement turn traffic amber 3
movement side traffic amber 3
movement walk pedestrian flashing 4

conflict north side clearance 5 back 6
conflict south side clearance 5 back 6
conflict south turn clearance 4 back 5
conflict turn side clearance 5
conflict walk side clearance 8 back 6
conflict walk turn clearance 7 back 5

stage main north south walk
stage arrow north turn
stage cross side

plan night cycle 40
  step main clearance 6 green 18
  step cross clearance 8 green 8

plan day cycle 60
  step main clearance 6 green 22
  step arrow clearance 7 green 6
  step cross clearance 5 green 14

plan peak cycle 90
  step arrow clearance 7 green 10
  step cross clearance 5 green 20
  step main clearance 6 green 42

schedule workday mon-fri
  period 00:00-07:00 night
  period 07:00-09:30 peak
  period 09:30-22:00 day
  period 22:00-24:00 night

schedule weekend sat-sun
  period 00:00-09:00 night
  period 09:00-24:00 day
