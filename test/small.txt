Allowances (Wh in the hour that begins at each time)
meter      23h  00h  01h
Clinic     100  100  100
Bello, M.  112    .    .
Mill         .    .  700

Granted of asked (Wh)
meter      days cut  essential  basic      jobs   extra
Clinic            .    300/300      .         .       .
Bello, M.         .          .  20/20         .  92/150
Mill              .          .      .  700/1320       .

Jobs
Mill  rice     10 W for 2 h   not run: its window within this plan is too short
Mill  maize    700 W for 1 h  starts at 01:00 on day 2
Mill  cassava  600 W for 1 h  not run: too little energy or inverter capacity in its hours

Battery (Wh)
hour   opening  + solar  - delivered  - lost  - spilled  = closing
23:00      600        .          212      58          .        330
00:00      330        .          100      30          .        200
01:00      200     1500          800      75          .        825
total      600     1500         1112     163          .        825
