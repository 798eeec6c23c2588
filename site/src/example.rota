# Piz Glisch. Change any line and watch the rota.
season: 12 Dec 2026 to 11 Apr 2027
rest: 11h

shift early: 07:00-13:30
shift late: 12:00-18:00
shift night: 17:30-00:30

lift Gondola: 2 early, 2 late
lift Chair: 1 early, 1 late
lift T-bar: 1 late

pattern rolling: 2 early, 2 late, 2 off
pattern weekends: 5 off, 2 late

# Night skiing
every Fri from 8 Jan to 12 Feb: Chair needs 1 night
8 Jan, 22 Jan, 5 Feb: Elio works night
15 Jan, 29 Jan, 12 Feb: Jürg works night
27 Mar: Gondola needs 1 night  # Easter party
27 Mar: Curdin works night

# Leave and closures
24 to 27 Dec: Heidi leave  # Family in Ticino
11 to 17 Jan: Beat leave  # Army service
8 to 14 Feb: Jürg leave
9 Mar: Gondola closed  # Cable inspection
from 29 Mar: T-bar closed

# People, and the lifts that they can run
crew Valley: rolling, stagger 1
  Anna: Gondola, Chair
  Beat: Gondola, T-bar
  Curdin: all
  Daniela: Chair, T-bar
  Elio: Gondola, Chair
  Flurina: all
crew Summit: rolling, stagger 1, offset 3
  Gian: Gondola, Chair
  Heidi: all
  Ines: Chair, T-bar
  Jürg: all
  Ladina: Chair, T-bar
  Marco: all
crew Students: weekends, anchor Mon 14 Dec
  Nina: T-bar

# Last-minute changes
