season: 1 Dec 2027 to 31 Mar 2028
rest: 11h

shift early: 07:00-13:00
shift late: 12:00-18:00

lift Chair: 1 early, 1 late

pattern rolling: 2 early, 2 late, 2 off

crew Main: rolling, stagger 2
  Anna: Chair
  Beat: Chair
  Curdin: Chair

# Exceptions go here, like 24 Dec: Anna leave
