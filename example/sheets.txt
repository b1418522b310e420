== Maya: truck H1, heavy, 6,000 kg ==

Round 1: load 5,300 kg at 06:00
Arrive  Leave    Unload  Place
        06:30            depot
07:05   07:30  2,200 kg  Amlia
08:00   08:20  1,500 kg  Bhatar
08:45   09:00    900 kg  Chisa
09:40   09:50    700 kg  Gaira
10:20                      via Chisa
11:05                    depot

== Tenzin: truck P1, pickup, 1,000 kg ==

Round 1: load 1,000 kg at 06:00
Arrive  Leave    Unload  Place
        06:30            depot
06:55                      via Amlia
07:25   07:45  1,000 kg  Dhunge
08:15                      via Amlia
08:40                    depot

Round 2: load 1,000 kg at 08:40
Arrive  Leave  Unload  Place
        09:10          depot
09:35                    via Amlia
10:05   10:25  800 kg  Dhunge
10:40   11:00  200 kg  Eklo
11:15                    via Dhunge
11:45                    via Amlia
12:10                  depot

Round 3: load 1,000 kg at 12:10
Arrive  Leave    Unload  Place
        12:40            depot
13:05                      via Amlia
13:35                      via Dhunge
13:50   14:10  1,000 kg  Eklo
14:25                      via Dhunge
14:55                      via Amlia
15:20                    depot

== Unmet needs ==

Village  Priority  Need kg  Unmet kg  Reason
Himal           1      300       300  too far: even a trip of its own is longer than the day
Jyamire         2      450       450  no road: no truck has open links there and back
Eklo            3    2,600     1,400  closed links: a truck has time left, but no open road there and back

== Totals ==

Needed kg      10,450
Delivered kg    8,300
Unmet kg        2,150
Rounds              4
Truck minutes     865
