# The last trains of the day on a made-up line. A few of them have been planned badly.
title Sorrel Coast high-speed line, late evening
headway 3m

station   0    Northgate        passing 2
station  38    Alder Vale
station  84.5  Kingsmere        passing 1
station 131    Thornbury Cross  passing 2
station 172    Wexcombe
station 226    Saltmarsh        passing 1
station 268    Port Sorrel      passing 2

# Down trains

train 701 Stopping
  22:20        Northgate
  22:31 22:32  Alder Vale
  22:45 22:54  Kingsmere         # 101 overtakes here, on the passing track.
  23:07 23:09  Thornbury Cross
  23:21 23:22  Wexcombe
  23:37 23:39  Saltmarsh
  23:51        Port Sorrel

train 101 Express
  22:33        Northgate
  23:27        Port Sorrel

train 301 Limited
  22:56        Northgate
  23:25 23:27  Thornbury Cross
  23:58        Port Sorrel

train 703 Stopping
  23:12        Northgate
  23:23 23:24  Alder Vale
  23:37 23:38  Kingsmere
  23:51 23:53  Thornbury Cross
  00:05 00:06  Wexcombe
  00:21 00:23  Saltmarsh
  00:35        Port Sorrel

train 103 Express
  23:33        Northgate
  00:26        Port Sorrel

train 303 Limited
  23:58:30     Northgate
  00:26 00:28  Thornbury Cross
  00:59        Port Sorrel

train 705 Stopping
  00:01        Northgate         # This is 30 seconds too soon, across midnight.
  00:12 00:13  Alder Vale
  00:26 00:27  Kingsmere
  00:40        Thornbury Cross

# Up trains

train 102 Express
  22:24        Port Sorrel
  23:18        Northgate

train 702 Stopping
  22:38        Port Sorrel
  22:50 22:51  Saltmarsh
  23:06 23:13  Wexcombe          # There's no passing track here for 104.
  23:25 23:27  Thornbury Cross
  23:40 23:41  Kingsmere
  23:54 23:55  Alder Vale
  00:06        Northgate

train 104 Express
  22:50        Port Sorrel
  23:44        Northgate

train 302 Limited
  23:24        Port Sorrel
  23:55 23:57  Thornbury Cross
  00:26        Northgate

train 902 Parcels
  23:42        Port Sorrel
  00:25 00:35  Thornbury Cross
  01:15        Northgate

train 106 Express
  00:03        Port Sorrel
  00:57        Northgate

# Is there room for one more?

extra X1
  23:20        Northgate
  23:39 23:41  Kingsmere
  00:20        Port Sorrel
